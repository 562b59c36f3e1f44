# pairsplit

Sorts paired sequencing reads into two FASTQ files for each sample. If it's killed, run the same command again: it finds from the ends of its outputs how far they all got, trims them, and carries on. It runs on Linux, and has one output file open at a time.

## Using it

    stet build -o tmp/pairsplit && cd tmp

    printf 'liver AAAA\nlung AACC\n' > samples.txt
    printf '@a 1:N:0:AAAT\nGG\n+\nII\n@b 1:N:0:AAAC\nCC\n+\nII\n' > r1.fastq
    printf '@a 2:N:0:AAAT\nTT\n+\nII\n@b 2:N:0:AAAC\nAA\n+\nII\n' > r2.fastq
    ./pairsplit samples.txt r1.fastq r2.fastq sorted

Pair a goes to `sorted/liver_R1.fastq` and `liver_R2.fastq`. Pair b is one base from both samples, so it goes to `unassigned_R1.fastq` and `unassigned_R2.fastq`. The count for each sample is printed, and saved as `summary.tsv`. **The split is finished only once that file is there.** The exit code is 0 then, 2 for a wrong command line, and 1 for another failure.

- The sample sheet has a name and a barcode on each line, with a comma, a tab or spaces between them. Lines that begin with `#` are skipped. Write two indexes as `ACGT+TTGA`.
- The inputs are uncompressed files, and not pipes. A pair's barcode follows the last colon of the second word in R1's header.
- `-m N` lets a barcode differ from its sample's in N places (1 by default).
- `--buffer N` collects N bytes between writes (32 MiB by default). It doesn't change the result.

Ten million pairs (7.3 GB) and 384 samples took about 20 s and 83 MB of memory, and finding the point to resume from took under a second.

## How it resumes

Each header that's written gains a last word, as in `@a 1:N:0:AAAT split=1042,7,361880`. This read belongs to pair 1042 of the input, is the 7th in its output file, and ends at byte 361880 of its input file.

The file that stops earliest may just be a rare sample's, so recovery counts. If the files' last reads from among the first n pairs have ranks that add up to n, in R1 and in R2, then none of those pairs is missing. It searches back from the ends for the largest such n, cuts every file there, and reads on from that pair's offsets. The finished files are the same, byte for byte, as those of a run that was never killed.

No progress is saved anywhere else. `job.txt` says which inputs, samples and mismatches the folder is for. `.boot-id` shows whether the machine has restarted or an input has been touched, in which case an unfinished split starts again from the first pair.

## What's proved, and what's tested

Proved:
- A barcode is matched to a sample exactly when that one is within the allowed mismatches and closer than every other, so a tie matches none. That includes answers from the cache. Taking the barcode from the header, and sending unmatched pairs to the unassigned files, are only tested.
- Adding a pair to the buffer puts both of its reads, once, at the end of one sample's buffers, unchanged but for marks with the same pair number and rank. Reading the pairs and writing the buffers out are only tested.
- Recovery's count comes out right exactly when no file lacks a read, provided that no file has more than it should. Each step of the search narrows its range and keeps the answer in it. Finding the marks in torn files, and trimming there, are only tested.
- A run doesn't start on the outputs until it has locked the folder and checked whose they are. It saves the summary only after its sync of every output has succeeded. What that check refuses is only tested.

Only tested:
- That every pair comes out exactly once, in order, however often the run is killed. On a simulated machine, the files are compared with a plain model's after a kill at each file operation, repeated kills, full and failing disks, and power cuts. NOTES.md names one double fault of the disk that isn't survived.
- That two runs at once don't disturb each other.
- That few files are open: test/kills.py kills the built program repeatedly, with 384 samples and a limit of 16 descriptors.
