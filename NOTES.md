# Notes

## Rules that must always hold
1. Every pair of my input comes out exactly once, however often the run is killed.
2. A sample's two finished files hold the same pairs, in the same order. Each read in them is whole, and is valid FASTQ.
3. A pair goes only to the one sample that its barcode is closest to. If two are equally close, it goes to the unassigned files.
4. A run that follows a kill carries on from the last point that all outputs reached, and finds it from the outputs themselves. With `--gzip` it may do again the one buffer that was being written, but nothing earlier.
5. Linking an input, renaming it, changing its owner or permissions, or replacing it by a `cp -p` copy changes no answer, and never costs me work that's already done. The `touch` command isn't covered, since it changes the modification time.
6. A split is never called finished unless all of it is on the disk, and never if a gzip input is damaged.
7. When a run exits 0, its files are those of a fresh split of the inputs and sheet that I gave it, apart from the limits in README.md. Two different splits are never mixed.
8. My inputs and my other files are never overwritten, even through a link. Only what I name is read, and only the output folder is written to.
9. Compression never changes my reads. However often the run is killed, the finished files, once unpacked, are byte for byte those of a plain split of the unpacked inputs. No unpacked copy of a gzip input or output is ever put on the disk.
10. Only a few files are open, however many samples I have. Memory doesn't grow with the inputs' size, even if they're full of zeros.
11. Each count in the list of unknown barcodes is exact, and no barcode that belongs in the list is missing. Asking for the list never changes what a split's files hold.

## Other rules

### Samples and barcodes
- Letter case doesn't matter in a barcode. An N is a mismatch, and so is each base by which an index is longer or shorter than the sample's. Two indexes are compared one by one, and share one allowance. A header with no barcode has an empty one.
- A sample's name has letters, digits, `_`, `-` and `.`, doesn't begin with `.`, and isn't `unassigned`. A sheet is refused if it's empty, has an empty index or more than two in a barcode, or repeats a barcode or a name, in either letter case.
- Every sample gets its two files, even if they're empty.

### Reading the inputs
- The run stops at a malformed read, at mates whose names differ (apart from `/1` and `/2`), or if one input has more reads than the other. Bases and qualities have to be printable ASCII with no spaces.
- Damage to a gzip input may first show as a bad read, in either input. So before a run reports a bad read, it unpacks each gzip input to its end, and reports any damage instead.
- Blank lines between reads, CR LF and a missing last line ending are accepted. The outputs always use LF.

### Inputs that change
- An input with another size or first 64 KiB is refused, as one with another modification time is. So an input that was mended, or copied without its time, needs a new folder.
- If an edit keeps those three, and is of bytes that no run has read yet, it just ends up in the outputs. A run reads a little ahead of what it has written, and an edit there counts as one of bytes that were split.
- An input that gets a new inode or change time while it's read again at the end is read once more, up to three times in all. An edit behind the third reading is left for the next run to notice.
- A run may fail if an input is short for a moment, as while `cp -p` writes onto it. The next one resumes.

### The folder and its records
- A new split refuses a folder that has a file with one of its names, unless that's an earlier split's `.boot-id`, or what a power cut leaves of one, which is empty or has zeros in place of its heading. No run replaces any other `.boot-id`.
- A symbolic link with one of the split's own names is never followed, and the run that meets it fails.
- A second run in the same folder waits for 2 seconds, and then gives up.
- A folder is refused, finished or not, if its `job.txt` says version 1, which matched barcodes by another rule.
- A run fails if it finds that another file has taken the place of `job.txt` or `.boot-id`. It has to be able to write both.
- A `summary.tsv` that isn't a summary of the split's samples is refused. A run fails at its end if one has appeared meanwhile.
- Running a finished split again changes nothing in its folder.

### Files with an output's name
- A run stops if something else removes an output or changes its size. The next one writes that file again if it was removed, and otherwise starts from the first pair, unless it refuses the file. An output that's removed or cut short between two runs of an unfinished split is just written again.
- An unfinished split refuses an output that's also an input, or whose first line isn't a marked header or what a kill or a power cut leaves of one. An editor may have added LF or CR LF after a tear, also with `--gzip`. Unless it's starting again after a restart or lost writes, it also refuses one that ends in four or more lines that aren't a split's.
- A file with an output's name is taken for one, and may be overwritten, if it begins with a marked header, a zero byte, or an `@` line that doesn't end within 4 KiB. So is a single line that's the start of the very header that the output should begin with.
- With `--gzip`, those two rules are about members. An output has to begin with the header that pairsplit writes, which is gzip's with the text flag set and no name or time, or with what a kill or a power cut leaves of it. So a file that gzip or bgzip made is refused, whatever it holds. Unless the split is starting again, so is one that ends in anything but a member of marked reads, whole or cut short.

### The list of unknown barcodes
- The list is made once the split is finished. If it can't be made, the run prints nothing on standard output and exits 1, but the split stays finished.
- It's refused if R1's bytes change while it's counted, or if R1 hasn't as many unassigned pairs as the summary says.
- Only the letters a to z are made capitals, and any other byte is printed as it is. So a barcode that's spelled `none` is printed as `NONE`, and isn't counted with the empty ones.
