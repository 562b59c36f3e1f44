# pairsplit

A sequencing machine reads many samples at once, and writes them all into two FASTQ files, R1 and R2. Each pair of reads has a short barcode that says which sample it came from. pairsplit sorts the pairs into two files for each sample. If it's killed, you run the same command again, and it carries on from where its outputs end. It runs on Linux.

## Splitting two files

You give it a sample sheet, the two inputs and a folder for the outputs. Run from the top of this project, these commands build the program, make two samples and two pairs, and split them:

    stet build -o tmp/pairsplit && cd tmp

    printf 'liver AAAA\nlung AACC\n' > samples.txt
    printf '@a 1:N:0:AAAT\nGG\n+\nII\n@b 1:N:0:AAAC\nCC\n+\nII\n' > r1.fastq
    printf '@a 2:N:0:AAAT\nTT\n+\nII\n@b 2:N:0:AAAC\nAA\n+\nII\n' > r2.fastq
    ./pairsplit samples.txt r1.fastq r2.fastq sorted

The last command prints how many pairs each sample got:

    sample	pairs
    liver	1
    lung	0
    unassigned	1

Pair a's barcode, `AAAT`, is one base from liver's, so it goes to `sorted/liver_R1.fastq` and `sorted/liver_R2.fastq`. Pair b's is one base from both samples, so it goes to `unassigned_R1.fastq` and `unassigned_R2.fastq`.

The counts are also saved as `sorted/summary.tsv`. **The split is finished only once the program has saved that file**, so don't send its output there with `>`. The exit code is 0 if the run succeeds, 2 for a wrong command line, and 1 for another failure.

| Option | What it does |
|-|-|
| `-m N` | It lets a barcode differ from its sample's in N places. The default is 1. |
| `--gzip` | It compresses the outputs. |
| `--unknown N` | It lists the N commonest barcodes of the unassigned pairs. The default is none. |
| `--buffer N` | It collects N bytes between writes, which doesn't change the reads that each file gets. The default is 32 MiB. |

## Details

### The sheet and the inputs

The sheet has a name and a barcode on each line, with a comma, a tab or spaces between them. Lines that begin with `#` are skipped. Write two indexes as `ACGT+TTGA`.

The inputs may be plain or gzip, and needn't be of the same kind. One that begins with gzip's two magic bytes is read as gzip, whatever its name. It may have many members, as `cat` and `bgzip` give, and zeros after the last. The inputs and the sheet may be named through links, even ones in the output folder.

A pair's barcode follows the last colon of the second word in R1's header. If that word has no colon, all of it is the barcode, such as the `1` of `@SRR1.1 1 length=150`. If it's an earlier split's mark, which is `split=` and three whole numbers with commas between, the barcode is empty.

A read with a zero byte in any of its lines is malformed. The run names the input and the read, and exits 1. If a gzip input is damaged, every run on it names it, exits 1 and saves no summary.

### The outputs

Each read's header gains a mark, as in `@a 1:N:0:AAAT split=1042,7,361880`. This read belongs to pair 1042 of the input, is the 7th in its output file, and ends at byte 361880 of its input, once that's unpacked. Each read's third line is a bare `+`, whatever followed that in the input.

With `--gzip`, the outputs are `NAME_R1.fastq.gz` and `NAME_R2.fastq.gz`. Each unpacks to just the file that a run without it writes, though its compressed bytes depend on kills and `--buffer`. A folder that was begun with `--gzip` is refused without it, and the reverse. Nothing unpacked is put on the disk.

The folder also gets `job.txt`, which says which inputs, samples and settings it's for, and `.boot-id`, which shows whether the machine has restarted.

### Unknown barcodes

If many pairs are unassigned, run the same command with `--unknown N` to see why. With `--unknown 10`, the example prints this after its summary and an empty line:

    barcode	pairs
    AAAC	1

Barcodes are printed in capitals, and an empty one as `none`. Ties between samples count too. The highest count comes first, and equal ones are in byte order. A barcode with fewer than one in a thousand of the unassigned pairs is left out, so there may be fewer than N lines.

The list isn't saved, and you can ask for it on any run, even of a finished split. It's counted in R1, so it doesn't matter what has happened to the outputs. R1 is read twice for it: once to pick candidates, and once to count them.

### How it resumes

The point to resume from is saved nowhere but in the marks. The file that stops earliest may just be a rare sample's, so recovery counts. If the files' last marks from among the first n pairs say that they hold n reads in all, in R1 and in R2, then none of those pairs is missing. Recovery searches back from the ends for the largest such n, cuts every file there, and reads on from that pair's offsets. The finished files are the same, byte for byte, as those of a run that was never killed.

A torn read is written again even if an editor has since ended the file's last line. If the tear was in a file's first header, the inputs are read up to that read, to tell the file from one of yours.

A gzip output gets a new member with each write, and can only be cut between members, so a kill costs at most the buffer that was being written. If a gzip output was removed or cut short, recovery unpacks all that has to be written again, which can take a while. A gzip input is always unpacked from its start, so the run that finishes checks all of its checksums.

### If something happens to an input

You may link an input, rename it, give it another owner or permissions, or replace it by a `cp -p` copy. A run in progress finishes, a killed one resumes from the same pair, and a finished split prints its summary. The `touch` command isn't harmless in that way, since an input with another modification time counts as another input. A run in progress then fails, and later ones refuse the folder, until the old time is put back.

If bytes that were split have changed, even with the size and time kept, a run in progress fails, an unfinished split starts again from the first pair, and a finished one is refused. To tell, a run hashes the inputs as it reads them, and keeps the hashes in `.boot-id` and at the end in `job.txt`. It reads an input again to compare them only if its inode or its change time (ctime) is new. For a gzip input, all of this is about the compressed file, so its unpacked copy is another input.

### Speed and memory

These runs had 384 samples. Only one output is open at a time.

| Job | Time | Memory |
|-|-|-|
| Ten million pairs (7.3 GB) | about 20 s, and under a second to find where to resume | 83 MB |
| Three million pairs (2.1 GB), plain to plain | 10 s | |
| The same from gzip to gzip, on four cores, into files 8% smaller than `gzip -1` made | 28 s | 79 MB |
| `--unknown` for three million pairs, nearly all unassigned | 2.5 s, or 9 s from gzip | 27 MB |
| The same, if nearly every pair has a barcode of its own | 15 s | |

## Limits

**Samples and reads**
- The barcode comes from R1's header, and not from the bases or a third file.
- A sample whose line begins with `#` is skipped too, and its reads may then go to a sample with a close barcode.
- The inputs can't be pipes.
- The mates' numbers aren't checked, so swapped inputs, or a copy of R1 given as R2, are split without a warning.
- A read may have any length, but one read is held whole in memory, with any blank lines before it.

**gzip inputs**
- Zeros between two members count as damage, so lanes that were padded with zeros can't be joined by `cat`.
- An input that was cut exactly between members can't be told from a whole one, and bgzip's end marker isn't looked for. So two inputs that were cut that way after the same read give a finished split of part of the lane.
- Damage can look like an endless read, so an input that has a read of more than 8 MiB may be unpacked once more, to check it before that read is held.

**Inputs that change**
- An edit is missed if it keeps the size and time and the disk doesn't date it, as can happen through a memory map, or if it was made to keep the hash, which is a CRC-64.
- If another file takes an input's name during a run, it counts as the input if it has the same size and modification time, or if the old one has no name left. The run then fails unless it's the same input. Otherwise the old one counts as renamed, and the run finishes with it. So `sed -i.bak` during a run gives a split of the `.bak` file, and the next run refuses the mended one.
- A run also finishes with the old contents after `sed -i` on an input that's a symbolic link, or after an edit of the sheet.

**The output folder**
- A run that fails, even at its first pair, has claimed the folder. Corrected inputs need a new or emptied one.
- A finished split doesn't look at its outputs, so it prints its summary and exits 0 even if they've been removed or damaged.
- Another program's edit of an output isn't noticed if it keeps the size during a run, or is in the middle of the file between two runs. Nor is another split's file that's copied into the folder. Another lane's `summary.tsv`, with the same samples, makes an unfinished split count as finished.
- A few files of yours can't be told from an output if they take its name. NOTES.md says which.
- An unfinished split that's moved without its hidden `.boot-id`, as by `mv sorted/* new/`, starts from the first pair and doesn't say so.

**Power cuts and failing disks**
- A restart of the machine starts an unfinished split again, since a power cut may have damaged its files anywhere.
- A failed sync also starts it again, but can go unnoticed if a second fault keeps it from being recorded. A run that's still alive then asks you to remove the outputs. The system may also forget a write error before the last sync.

**Splits by earlier versions**
- Earlier versions copied each read's third line. A split that one of them left unfinished is refused, so use a new folder. One that it finished stays as it is, with those third lines, and still prints its summary and list. The list is counted by today's rules, so it's refused if R1 has a zero byte, or if taking marks for empty barcodes changes how many pairs are unassigned.
- The earliest of those versions kept no hashes. A split that one of them worked on may miss an edit that keeps the size, the time and the first 64 KiB. `--unknown` then lists the edited input's barcodes, unless the edit changed how many pairs are unassigned.

## What's proved, and what's only tested

The proofs are about one run, and the calls that it makes to the system. They don't say what the system does with those calls, or that a run ends or succeeds. So **the promise that every pair comes out exactly once, however often the run is killed, is proved in parts, and only tested as a whole.**

A *finished file* below is what src/plan.stet describes: R1's or R2's read of each pair that belongs there, once, in input order, with its mark and a bare `+`. So a sample's two finished files have the same pairs in the same order.

### Proved

- **Matching.** A pair goes to a sample exactly when that sample's barcode is within the allowed mismatches and closer than every other. Any other pair, such as a tie, goes to the unassigned files.
- **Reading.** If the inputs stay as they are, their pairs are read once each and in order, from the start or from after any pair. Reading ends only when both have nothing left but blank lines. No read with a zero byte is accepted, and the parser never asks for the rest of one.
- **Damaged gzip.** An input that stops inside a member is never taken to be whole. A member is accepted only if it's complete and its checksum and length match, and only zeros are skipped outside one.
- **Recovery.** If each plain output is missing or is the beginning of its finished file, cut at any byte, recovery finds the last pair that all of them have reached, and the right place in each output and input. This supposes that the files can be read, and don't change meanwhile. With `--gzip`, it's proved only that the counts in the marks add up where the files are cut.
- **Resuming.** A run trims each output to the point that recovery found, and writes on from there. If it doesn't trust the outputs or the inputs, it starts from the first pair.
- **Writing.** If a run starts from a right point, each write adds to a file just the reads that it should have next, compressed if you asked for that. When the writing ends, no pair is left out, and each sample's count is right.
- **Edited inputs.** Just the order of the steps is proved. The step that records the hashes comes before each write. An input with a new inode or change time counts as unchanged only after every byte that was split has been checked again.
- **Finishing.** The summary is saved only after every output and the folder have been synced, the inputs have passed a last check, and `job.txt` has been saved again.
- **Unknown barcodes.** If R1 stays as it is while it's counted, each barcode in the list has its exact number of unassigned pairs, and at least one in a thousand of them. The list is in order and has at most N barcodes. One that's common enough is left out only if N others come before it. Making the list changes no file, and keeps at most a thousand candidates. It's given only after R1 has passed the check for edits.
- **What's read.** Outside the output folder, a run opens only the sheet and the inputs that you name, and the system's boot id. The limits in package.stet keep its writes inside that folder, but let it read anything, so that links can lead out of it.
- **Other files.** A run starts on the outputs only after it has locked the folder and checked whose files are there. It trims and writes them under their own names. Apart from them, it saves only `job.txt`, `summary.tsv` and `.boot-id`, by way of hidden temporary files, and may add to or remove `.boot-id`. It never replaces a summary, and replaces `job.txt` only after checking it.

### Checked at run time

- What's compressed unpacks to the same reads. Each buffer is unpacked by the program's own decoder before it's written.
- Each output has the expected size before each write and after the syncs, and no cut has left a hole in it.
- The inputs' sizes, times and first 64 KiB are the same when a run finishes the split as at its start.
- The list of unknown barcodes was counted among as many unassigned pairs as the summary has.

### Only tested

Everything else is only tested, even where a proved part relies on it. The tests in src/scenes/ run the whole program on a simulated machine, and compare its files with a plain model's. The scripts in test/ run the built program.

- **The command line.** Passing the options to the proved code, and printing its answers.
- **Matching and reading,** also for the list of unknown barcodes. Reading the sheet, taking the barcode from the header, comparing it index by index, and accepting valid FASTQ.
- **gzip.** Unpacking, working out a member's checksum and length, and naming the input that's damaged. That recovery cuts gzip outputs at the right place, and the last such place, so that a kill costs only one buffer. test/compressed.py compares the program with zlib and gzip.
- **Kills and faults.** That a kill leaves the outputs as recovery supposes, and the decision whether to trust them. The tests try a kill at each file operation, repeated kills, a tear at each byte with an editor's line ending after it, full and failing disks, and power cuts, with plain and gzip outputs.
- **Edited inputs. That an edit is really noticed is only tested,** also for the list. That includes telling which bytes were split, making, saving and comparing their hashes, and then starting again or refusing the folder. So is the promise that a link, a rename or the like costs no work.
- **The folder.** What the checks of whose files are there refuse, such as a sheet with any name or barcode changed, and what a run does when it finds a summary. That two runs at once don't disturb each other, and that an output is written again if something else removes it, cuts it or adds to it.
- **Other files.** That an input or another file of yours is left alone if it takes an output's name, and that trimming and writing an output do nothing to your other files. That links to the sheet and the inputs change no answer, and that nothing is written through a link with an output's name (test/links.py).
- **Costs.** That few files are open (test/kills.py). That without `--unknown` an unchanged plain input is read once, and not from its start to resume (test/touches.py). That memory grows neither with the number of different barcodes (test/unknown.py) nor with an input's zeros (test/zeros.py).
