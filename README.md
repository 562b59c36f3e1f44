# pairsplit

Sorts paired sequencing reads into two FASTQ files for each sample. If it's killed, run the same command again: it finds from the ends of its outputs how far they all got, trims them, and carries on. It runs on Linux, and has one output file open at a time.

## Using it

    stet build -o tmp/pairsplit && cd tmp

    printf 'liver AAAA\nlung AACC\n' > samples.txt
    printf '@a 1:N:0:AAAT\nGG\n+\nII\n@b 1:N:0:AAAC\nCC\n+\nII\n' > r1.fastq
    printf '@a 2:N:0:AAAT\nTT\n+\nII\n@b 2:N:0:AAAC\nAA\n+\nII\n' > r2.fastq
    ./pairsplit samples.txt r1.fastq r2.fastq sorted

Pair a goes to `sorted/liver_R1.fastq` and `liver_R2.fastq`. Pair b is one base from both samples, so it goes to `unassigned_R1.fastq` and `unassigned_R2.fastq`. The count for each sample is printed, and saved as `summary.tsv`. **The split is finished only once the program has saved that file**, so don't send its output there with `>`. The exit code is 0 if the run succeeds, 2 for a wrong command line, and 1 for another failure.

- The sample sheet has a name and a barcode on each line, with a comma, a tab or spaces between them. Lines that begin with `#` are skipped. Write two indexes as `ACGT+TTGA`.
- The inputs are plain or gzip files, and not pipes. A pair's barcode follows the last colon of the second word in R1's header.
- `-m N` lets a barcode differ from its sample's in N places (1 by default).
- `--buffer N` collects N bytes between writes (32 MiB by default). It doesn't change the reads that each file gets.
- `--gzip` compresses the outputs.
- `--unknown N` lists the N commonest barcodes of the unassigned pairs (none by default).

Ten million pairs (7.3 GB) and 384 samples took about 20 s and 83 MB of memory, and finding the point to resume from took under a second.

## Unknown barcodes

If many pairs are unassigned, run the same command with `--unknown N` to see why. With `--unknown 10`, the example above prints this after its summary and an empty line:

    barcode	pairs
    AAAC	1

Barcodes are printed in capitals, and an empty one as `none`. Ties between samples count too. The highest count comes first, and equal ones are in byte order. A barcode with fewer than one in a thousand of the unassigned pairs is left out, so there may be fewer than N lines.

The list isn't saved, and you can ask for it on any run, even of a finished split. It's counted in R1, so it doesn't matter what has happened to the outputs since. R1 is read twice for it: once to pick at most a thousand candidates, and once to count them.

For three million pairs and 384 samples, with nearly all unassigned, the list took 2.5 s and 27 MB, or 9 s from gzip. It took 15 s when nearly every pair had a barcode of its own.

## gzip

An input that begins with gzip's two magic bytes is read as gzip, whatever its name, and R1 and R2 needn't be of the same kind. It may have many members, as `cat` and `bgzip` give, and zeros after the last. If it's damaged, every run on it names it, exits 1 and saves no summary.

With `--gzip`, the outputs are `NAME_R1.fastq.gz` and `NAME_R2.fastq.gz`. Each unpacks to just the file that a run without it writes, though its compressed bytes depend on kills and `--buffer`. A folder that was begun with `--gzip` is refused without it, and the reverse. Nothing unpacked is put on the disk.

On four cores, three million pairs (2.1 GB unpacked) and 384 samples took 28 s and 79 MB from gzip to gzip, and 10 s from plain to plain. The files were 8% smaller than `gzip -1` made them.

## How it resumes

Each header that's written gains a last word, as in `@a 1:N:0:AAAT split=1042,7,361880`. This read belongs to pair 1042 of the input, is the 7th in its output file, and ends at byte 361880 of its input file, once that's unpacked.

The file that stops earliest may just be a rare sample's, so recovery counts. If the files' last reads from among the first n pairs have ranks that add up to n, in R1 and in R2, then none of those pairs is missing. It searches back from the ends for the largest such n, cuts every file there, and reads on from that pair's offsets. The finished files are the same, byte for byte, as those of a run that was never killed.

A gzip output gets a new member with each write, and can only be cut between members. So recovery unpacks the last members, and steps back until the count is right, which costs at most the buffer that was being written. If an output was removed or cut short, it unpacks all that has to be written again, and that can take a while. A gzip input is unpacked from its start, so all of its checksums are checked by the run that finishes.

The point to resume from is saved nowhere else. `job.txt` says which inputs, samples and settings the folder is for, and `.boot-id` shows whether the machine has restarted.

## If something happens to an input

You may link an input, rename it, give it another owner or permissions, or replace it by a `cp -p` copy. A run in progress finishes, a killed one resumes from the same pair, and a finished split prints its summary. But if bytes that were split have changed, even with the size and time kept, a run in progress fails, an unfinished split starts again from the first pair, and a finished one is refused.

To tell which it is, a run hashes the inputs as it reads them. The hashes are kept in `.boot-id`, and at the end in `job.txt`. Apart from `--unknown`, an input is read a second time only if its inode or its change time (ctime) is new. For a gzip input, all of this is about the compressed file, so its unpacked copy is another input.

## Limits

- The barcode comes from R1's header, and not from the bases or a third file. One mismatch is the default.
- A restart of the machine starts an unfinished split again, since a power cut may have damaged its files anywhere.
- A failed sync also starts it again, but can go unnoticed if a second fault keeps it from being recorded. A run that's still alive then asks you to remove the outputs. The system may also forget a write error before the last sync.
- Another program's edit in the middle of an output isn't noticed, nor is another split's file that's copied into the folder.
- An input's edit is missed if it keeps the size and time and the disk doesn't date it, or if it was made to keep the hash, which is a CRC-64.
- If another file takes an input's name during a run, it counts as the input if it has the same size and modification time, or if the old one has no name left. The run then fails unless it's the same input. Otherwise the old one counts as renamed, and the run finishes with it. So `sed -i.bak` during a run gives a split of the `.bak` file, and the next run refuses the mended one.
- Zeros between two members of a gzip input count as damage, so lanes that were padded with zeros can't be joined by `cat`.
- A gzip input that was cut exactly between members can't be told from a whole one.
- Earlier versions kept no hashes. For the bytes that one of them split, a touch still starts an unfinished split again, and a finished one misses an edit that keeps the size, the time and the first 64 KiB. `--unknown` then lists the edited input's barcodes, unless the edit changed how many pairs are unassigned.

## What's proved, and what's tested

src/plan.stet says what a finished file holds: its mate of each pair that belongs there, once, in input order, and with its mark. The proofs of recovery and of writing both refer to that, so a sample's two files have the same pairs.

Proved, of one run:
- **Matching.** A barcode is matched to a sample exactly when that one is within the allowed mismatches and closer than every other. That includes answers from the cache. Any other pair, such as a tie, belongs in the unassigned files. Taking the barcode from the header, cutting it into its indexes, and reading the sample sheet, are only tested.
- **Reading.** If the inputs stay as they are, their pairs are read once each and in order, from the start or from after any pair. Reading ends only when both have nothing left but blank lines. That valid FASTQ is accepted is only tested. For a gzip input, this supposes that the unpacking gives its text, which is only tested.
- **Damaged gzip.** An input's text never ends inside a member. A member is passed only if its last block has ended and its checksum and length match those that were worked out, and only zeros are skipped outside one. That those two are worked out rightly, and which input is named, are only tested.
- **Writing.** From such a point, each write puts in a plain file just what the finished file has at that offset. A gzip file gets, at its end, the compressed form of just the reads that it should have next. By the time of the syncs, nothing is left out, and the counts are right. Formatting them as the summary is only tested.
- **Recovery.** Suppose that each output is plain, and is missing or has any number of the first bytes of its finished file, and stays so while it's examined. Then unless a file can't be read, recovery returns the last point that all outputs have reached, with the right size and count for each file and the right offset in each input. A mark reads back even after an older one, and no other line of an accepted read is taken for a header. For gzip outputs, less is proved: unless it starts from the first pair, the marks at the point pass the count, and none is of a later pair. That the members and their marks are found rightly, and that the point is the last one, are only tested.
- **Resuming.** A run trims each file to that point and writes on from there, or from the first pair if it doesn't trust the outputs or the inputs. When it trusts the outputs is only tested.
- **Touched inputs.** Each write follows a recording of the inputs' hashes. If an input's stamp is as recorded, it passes without being hashed again. Otherwise it passes only if the hashes cover what was split, and all match. That the stamp changes with each edit, that the hashes are of the right bytes and read back, which bytes of a gzip input were split, and that each input is checked against its own, are only tested.
- **Finishing.** The summary is saved only after the syncs of every output and of the folder have succeeded, the inputs have passed a last check, and `job.txt` has been saved again. Telling a summary that's there already from some other file, or from that of other inputs, is only tested.
- **Unknown barcodes.** If R1 stays as it is while it's counted, each barcode in the list has its exact number of the pairs that belong in the unassigned files, and at least one in a thousand of them. They're in order, there are at most N, and such a barcode is left out only if N others come before it. This supposes what Matching and Reading do, and formatting the lines is only tested. Making the list changes no file, and at most a thousand candidates are kept. A list is given only after R1 has passed a check against the split's hashes. That this notices an edit, even one that's undone, and lets a touch pass, is only tested.
- **Other files.** A run makes the folder, and changes nothing else but its outputs, `job.txt`, `summary.tsv` and `.boot-id`. Those three are saved by way of hidden temporary files, though lines are also added to `.boot-id` in place. The summary is saved only if its name is free, and `job.txt` is replaced only after it has been checked. It doesn't start on the outputs until it has locked the folder and checked whose they are. What those checks refuse is only tested.

The proofs are about the calls that the program makes. They don't say what the system does with those, or that a run ends.

Checked at run time:
- That what's compressed unpacks to the same reads. Each buffer is unpacked by the program's own decoder before it's written.
- That each output has the expected size before each write and after the syncs, and that no cut has left a hole in it.
- That the inputs' sizes, times and first 64 KiB are the same when a run finishes the split as at its start.
- That the list of unknown barcodes was counted among as many unassigned pairs as the summary has.

Only tested:
- That a kill leaves the outputs as recovery supposes, and so that every pair comes out exactly once however often the run is killed. On a simulated machine, the files are compared with a plain model's after a kill at each file operation, repeated kills, full and failing disks, and power cuts. The kills also meet CR LF, blank lines, two indexes and headers that have a mark already. The limits above name the faults of the disk that aren't survived.
- That gzip outputs unpack to the model's files after kills, cuts, failing disks and power cuts, and that a kill costs only the buffer being written. test/compressed.py compares the built program with zlib and gzip: what it reads, what it refuses, what it writes, and the outputs' size. It also counts the bytes that a recovery reads.
- That a touch of either input costs no work, and that a run succeeds only with the files of a fresh split, after drawn series of touches, edits, kills and restarts. A sheet with any name or barcode changed is refused.
- That without `--unknown` an untouched plain input is read once, and isn't read from its start to resume: test/touches.py counts the bytes that the built program reads.
- That an output is written again if something else removes it, cuts it or adds to it while a run is writing, or is refused if it then holds someone else's lines. An edit that keeps its size isn't noticed, nor is one in the middle of a file between two runs.
- That an input or another file of the user's is left alone if it takes an output's name between two runs. NOTES.md says which files can't be told from an output.
- That the list's memory doesn't grow with the number of different barcodes: test/unknown.py gives the built program three million, and compares its list with a plain count.
- That two runs at once don't disturb each other.
- That few files are open: test/kills.py kills the built program repeatedly, with 384 samples and a limit of 16 descriptors.
