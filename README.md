# pairsplit

Sorts paired sequencing reads into two FASTQ files for each sample. If it's killed, run the same command again: it finds from the ends of its outputs how far they all got, trims them, and carries on. It runs on Linux, and has one output file open at a time.

## Using it

    stet build -o tmp/pairsplit && cd tmp

    printf 'liver AAAA\nlung AACC\n' > samples.txt
    printf '@a 1:N:0:AAAT\nGG\n+\nII\n@b 1:N:0:AAAC\nCC\n+\nII\n' > r1.fastq
    printf '@a 2:N:0:AAAT\nTT\n+\nII\n@b 2:N:0:AAAC\nAA\n+\nII\n' > r2.fastq
    ./pairsplit samples.txt r1.fastq r2.fastq sorted

Pair a goes to `sorted/liver_R1.fastq` and `liver_R2.fastq`. Pair b is one base from both samples, so it goes to `unassigned_R1.fastq` and `unassigned_R2.fastq`. The count for each sample is printed, and saved as `summary.tsv`. **The split is finished only once the program has saved that file**, so don't send its output there with `>`. The exit code is 0 if the run succeeds, 2 for a wrong command line, and 1 for another failure.

- The sample sheet has a name and a barcode on each line, with a comma, a tab or spaces between them. Lines that begin with `#` are skipped, even a sample's, whose reads may then go to a sample with a close barcode. Write two indexes as `ACGT+TTGA`.
- The inputs are plain or gzip files, and not pipes. They and the sheet may be named through links, even ones in the output folder. A pair's barcode follows the last colon of the second word in R1's header, or is that whole word if it has no colon, such as the `1` of `@SRR1.1 1 length=150`. If that word is an earlier split's mark, which is `split=` and three whole numbers with commas between, the barcode is empty.
- A read with a zero byte in any of its lines is malformed. The run names the input and the read, and exits 1, in its usual memory however many zeros follow.
- Each read is written with a mark at the end of its header (see below), and with a bare `+` as its third line, whatever followed that in the input.
- `-m N` lets a barcode differ from its sample's in N places (1 by default).
- `--buffer N` collects N bytes between writes (32 MiB by default). It doesn't change the reads that each file gets.
- `--gzip` compresses the outputs.
- `--unknown N` lists the N commonest barcodes of the unassigned pairs (none by default).

Ten million pairs (7.3 GB) and 384 samples took about 20 s and 83 MB of memory, and finding the point to resume from took under a second.

## Unknown barcodes

If many pairs are unassigned, run the same command with `--unknown N` to see why. With `--unknown 10`, the example above prints this after its summary and an empty line:

    barcode	pairs
    AAAC	1

Barcodes are printed in capitals, and an empty one as `none`. Ties between samples count too. The highest count comes first, and equal ones are in byte order. A barcode with fewer than one in a thousand of the unassigned pairs is left out, so there may be fewer than N lines.

The list isn't saved, and you can ask for it on any run, even of a finished split. It's counted in R1, so it doesn't matter what has happened to the outputs since. R1 is read twice for it: once to pick at most a thousand candidates, and once to count them.

For three million pairs and 384 samples, with nearly all unassigned, the list took 2.5 s and 27 MB, or 9 s from gzip. It took 15 s when nearly every pair had a barcode of its own.

## gzip

An input that begins with gzip's two magic bytes is read as gzip, whatever its name, and R1 and R2 needn't be of the same kind. It may have many members, as `cat` and `bgzip` give, and zeros after the last. If it's damaged, every run on it names it, exits 1 and saves no summary. Damage can look like an endless read, so an input that has a read of more than 8 MiB may be unpacked once more, to check it before that read is held.

With `--gzip`, the outputs are `NAME_R1.fastq.gz` and `NAME_R2.fastq.gz`. Each unpacks to just the file that a run without it writes, though its compressed bytes depend on kills and `--buffer`. A folder that was begun with `--gzip` is refused without it, and the reverse. Nothing unpacked is put on the disk.

On four cores, three million pairs (2.1 GB unpacked) and 384 samples took 28 s and 79 MB from gzip to gzip, and 10 s from plain to plain. The files were 8% smaller than `gzip -1` made them.

## How it resumes

Each header that's written gains a last word, as in `@a 1:N:0:AAAT split=1042,7,361880`. This read belongs to pair 1042 of the input, is the 7th in its output file, and ends at byte 361880 of its input file, once that's unpacked.

The file that stops earliest may just be a rare sample's, so recovery counts. If the files' last reads from among the first n pairs have ranks that add up to n, in R1 and in R2, then none of those pairs is missing. It searches back from the ends for the largest such n, cuts every file there, and reads on from that pair's offsets. The finished files are the same, byte for byte, as those of a run that was never killed.

A torn read is written again even if an editor has since ended the file's last line. If the tear was in a file's first header, the inputs are read up to that read, to tell the file from one of yours.

A gzip output gets a new member with each write, and can only be cut between members. So recovery unpacks the last members, and steps back until the count is right, which costs at most the buffer that was being written. If an output was removed or cut short, it unpacks all that has to be written again, and that can take a while. A gzip input is unpacked from its start, so all of its checksums are checked by the run that finishes.

The point to resume from is saved nowhere else. `job.txt` says which inputs, samples and settings the folder is for, and `.boot-id` shows whether the machine has restarted.

## If something happens to an input

You may link an input, rename it, give it another owner or permissions, or replace it by a `cp -p` copy. A run in progress finishes, a killed one resumes from the same pair, and a finished split prints its summary. But if bytes that were split have changed, even with the size and time kept, a run in progress fails, an unfinished split starts again from the first pair, and a finished one is refused.

The `touch` command isn't one of those harmless changes, since an input with another modification time counts as another input. A run in progress then fails, and later ones refuse the folder, until the old time is put back.

To tell which it is, a run hashes the inputs as it reads them. The hashes are kept in `.boot-id`, and at the end in `job.txt`. Apart from `--unknown`, a torn first header, and a gzip input's check for damage, an input is read a second time only if its inode or its change time (ctime) is new. For a gzip input, all of this is about the compressed file, so its unpacked copy is another input.

## Limits

- The barcode comes from R1's header, and not from the bases or a third file. One mismatch is the default.
- The mates' numbers aren't checked, so swapped inputs, or a copy of R1 given as R2, are split without a warning.
- A run that fails, even at its first pair, has claimed the folder. Corrected inputs need a new or emptied one.
- A read may have any length, but one read is held whole in memory, with any blank lines before it.
- A restart of the machine starts an unfinished split again, since a power cut may have damaged its files anywhere.
- A failed sync also starts it again, but can go unnoticed if a second fault keeps it from being recorded. A run that's still alive then asks you to remove the outputs. The system may also forget a write error before the last sync.
- A finished split doesn't look at its outputs, so it prints its summary even if they've been removed or damaged.
- Another program's edit in the middle of an output isn't noticed, nor is another split's file that's copied into the folder. Another lane's `summary.tsv`, with the same samples, makes an unfinished split count as finished.
- An unfinished split that's moved without its hidden `.boot-id`, as by `mv sorted/* new/`, starts from the first pair and doesn't say so.
- An input's edit is missed if it keeps the size and time and the disk doesn't date it, as can happen through a memory map, or if it was made to keep the hash, which is a CRC-64.
- If another file takes an input's name during a run, it counts as the input if it has the same size and modification time, or if the old one has no name left. The run then fails unless it's the same input. Otherwise the old one counts as renamed, and the run finishes with it. So `sed -i.bak` during a run gives a split of the `.bak` file, and the next run refuses the mended one. Likewise, a run finishes with the old contents after `sed -i` on an input that's a symbolic link, or after an edit of the sheet.
- Zeros between two members of a gzip input count as damage, so lanes that were padded with zeros can't be joined by `cat`.
- A gzip input that was cut exactly between members can't be told from a whole one, and bgzip's end marker isn't looked for. So two inputs that were cut that way after the same read give a finished split of part of the lane.
- Earlier versions copied each read's third line. A split that one of them left unfinished is refused, so use a new folder. One that it finished stays as it is, with those third lines, and still prints its summary and list. The list is counted by today's rules, so it's refused if R1 has a zero byte, or if taking marks for empty barcodes changes how many pairs are unassigned.
- The earliest of those versions kept no hashes. A split that one of them worked on may miss an edit that keeps the size, the time and the first 64 KiB. `--unknown` then lists the edited input's barcodes, unless the edit changed how many pairs are unassigned.

## What's proved, and what's tested

The proofs are about one run, and the calls that it makes to the system. They don't say what the system does with those calls, or that a run ends or succeeds. So **the promise that every pair comes out exactly once, however often the run is killed, is proved in parts, and only tested as a whole.** Passing the command line's options to the proved code, and printing its answers, are only tested too.

A *finished file* below is what src/plan.stet describes: R1's or R2's read of each pair that belongs there, once, in input order, with its `split=` mark and a bare `+`. So a sample's two finished files have the same pairs in the same order.

Proved:
- **Matching.** A pair goes to a sample exactly when that sample's barcode is within the allowed mismatches and closer than every other. Any other pair, such as a tie, goes to the unassigned files. Reading the sample sheet, taking the barcode from the header, and comparing it index by index, are only tested.
- **Reading.** If the inputs stay as they are, their pairs are read once each and in order, from the start or from after any pair. Reading ends only when both have nothing left but blank lines. No read with a zero byte is accepted, and the parser never asks for the rest of one. That valid FASTQ is accepted, and that gzip is unpacked rightly, are only tested.
- **Damaged gzip.** An input that stops inside a member is never taken to be whole. A member is accepted only if it's complete and its checksum and length match, and only zeros are skipped outside one. Working out the checksum and the length, and naming the right input, are only tested.
- **Recovery.** If each plain output is missing or is the beginning of its finished file, cut at any byte, recovery finds the last pair that all of them have reached. It also finds the right place in each output and input. This supposes that the files can be read, and don't change meanwhile. With `--gzip`, it's proved only that the counts in the marks add up where the files are cut. That this is the right place in the outputs and the inputs, and the last such place, is only tested.
- **Resuming.** A run trims each output to the point that recovery found, and writes on from there. If it doesn't trust the outputs or the inputs, it starts from the first pair. Deciding whether to trust them is only tested.
- **Writing.** If a run starts from a right point, each write adds to a file just the reads that it should have next, compressed if you asked for that. When the writing ends, no pair is left out, and each sample's count is right.
- **Touched inputs.** Edits are found by hashes, and the order of the steps is proved. The step that records the hashes comes before each write. An input with a new inode or change time counts as unchanged only after every byte that was split has been checked again. **That an edit is really noticed is only tested.** That includes telling which bytes were split, making, saving and comparing their hashes, and then starting again or refusing the folder.
- **Finishing.** The summary is saved only after every output and the folder have been synced, the inputs have passed a last check, and `job.txt` has been saved again. What a run does when it finds a summary there already is only tested. It doesn't look at the outputs then, so it exits 0 even if they've since been removed or damaged.
- **Unknown barcodes.** If R1 stays as it is while it's counted, each barcode in the list has its exact number of unassigned pairs, and at least one in a thousand of them. The list is in order and has at most N barcodes. One that's common enough is left out only if N others come before it. Making the list changes no file, and keeps at most a thousand candidates. It's given only after R1 has passed the check for edits. What's only tested in Matching, Reading and Touched inputs is only tested here too.
- **What's read.** Outside the output folder, a run opens only the sheet and the inputs that you name, and the system's boot id. The limits in package.stet keep its writes inside that folder, but let it read anything, so that links can lead out of it.
- **Other files.** A run starts on the outputs only after it has locked the folder and checked whose files are there. It trims and writes them under their own names. Apart from them, it saves only `job.txt`, `summary.tsv` and `.boot-id`, by way of hidden temporary files, and may add to or remove `.boot-id`. It never replaces a summary, and replaces `job.txt` only after checking it. What those checks refuse, and that trimming and writing an output do nothing to your other files, are only tested.

Checked at run time:
- That what's compressed unpacks to the same reads. Each buffer is unpacked by the program's own decoder before it's written.
- That each output has the expected size before each write and after the syncs, and that no cut has left a hole in it.
- That the inputs' sizes, times and first 64 KiB are the same when a run finishes the split as at its start.
- That the list of unknown barcodes was counted among as many unassigned pairs as the summary has.

Only tested:
- That a kill leaves the outputs as recovery supposes, and so that every pair comes out exactly once however often the run is killed. On a simulated machine, the files are compared with a plain model's after a kill at each file operation, repeated kills, full and failing disks, and power cuts. The kills also meet CR LF, blank lines, two indexes and headers that have a mark already. The limits above name the faults of the disk that aren't survived.
- That gzip outputs unpack to the model's files after kills, cuts, failing disks and power cuts, and that a kill costs only the buffer being written. test/compressed.py compares the built program with zlib and gzip: what it reads, what it refuses, what it writes, and the outputs' size. It also counts the bytes that a recovery reads.
- That a touch of either input costs no work, and that a run succeeds only with the files of a fresh split, after drawn series of touches, edits, kills and restarts. A sheet with any name or barcode changed is refused.
- That without `--unknown` an untouched plain input is read once, and isn't read from its start to resume: test/touches.py counts the bytes that the built program reads.
- That an output is written again if something else removes it, cuts it or adds to it while a run is writing, or is refused if it then holds someone else's lines. An edit that keeps its size isn't noticed, nor is one in the middle of a file between two runs.
- That a torn read is written again, at whichever byte it was torn, after an editor has added a line ending.
- That an input or another file of the user's is left alone if it takes an output's name between two runs. NOTES.md says which files can't be told from an output.
- That the list's memory doesn't grow with the number of different barcodes: test/unknown.py gives the built program three million, and compares its list with a plain count.
- That memory doesn't grow with an input's zeros: test/zeros.py begins them at each byte of a read, in plain and gzip inputs, and inside a gzip member.
- That links to the sheet and the inputs change no answer, and that nothing is written through a link with an output's name: test/links.py tries each kind with the built program.
- That two runs at once don't disturb each other.
- That few files are open: test/kills.py kills the built program repeatedly, with 384 samples and a limit of 16 descriptors.
