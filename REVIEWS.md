# Reviews

## 2027-01-07, of 1f06778

No lost, repeated or misplaced pair was found. There are three lesser bugs.

### What was tried
All of it was with the built program.
- About 2,500 drawn splits against a separate model in Python, which compared every file, the summary and the list. They mixed kills, file size limits, touched inputs, cut and removed outputs, gzip in and out, CR LF, empty reads and odd headers.
- 3,000 damaged gzip inputs against zlib. Each was refused and named just when zlib refused it.
- 1.5 million pairs and 384 samples, with repeated kills, two runs at once, and inputs that were moved, replaced or removed during a run.
- A gzip split with 4.4 GB in each input and in each output, killed and resumed. Reads of 40 million bases.
- Links, pipes, odd paths and dates, odd values of `--unknown`, a full standard output, and splitting the outputs again.

A real power cut, a failing disk and a user without root's rights weren't tried.

### Bugs, worst first

**1. An input or a sheet can't be read through a link in the output folder.** With README.md's example files in another folder:

    mkdir work && cd work
    ln -s ../r1.fastq ../r2.fastq .
    pairsplit ../samples.txt r1.fastq r2.fastq .

- Right: the split, as when the last operand is `sorted`, or the inputs are `../r1.fastq` and `../r2.fastq`. README.md says "You may link an input", and gives no such limit. Linking a lane into a working folder and writing there is how pipelines usually run a tool.
- Seen: exit 1, nothing split, and `"r1.fastq": access is denied`, after a line that tells the user to edit package.stet. It's the same for a linked sheet, and for `pairsplit samples.txt work/raw/r1.fastq work/raw/r2.fastq work`, where `work/raw` is a link to the data's folder.

**2. A plain input that ends in zeros is read into memory whole.** An interrupted download or copy leaves such a file if its space was reserved.

    printf 'liver AAAA\n' > samples.txt
    printf '@a 1:N:0:AAAA\nAC' > r1.fastq && truncate -s 2G r1.fastq
    printf '@a 2:N:0:AAAA\nAC\n+\nII\n' > r2.fastq
    pairsplit samples.txt r1.fastq r2.fastq sorted

- Right: exit 1, naming the read, in the usual memory. Rule 11 in NOTES.md says that memory doesn't grow with the inputs' size, and a zero can't be a base.
- Seen: exit 1 and the right read, but it took 2,051 MB. A lane with 50 MB of reads and zeros up to 6 GiB took 6,115 MB. So a lane that's larger than the machine's memory would use it all up before the read is named, though that wasn't run. A gzip input that ended in zeros up to 1 GiB took 62 MB.

**3. When an output is split again, pairsplit's own mark can be taken for the barcode.** Split 5,000 pairs whose headers are just `@r0/1`, `@r0/2` and so on, with `--unknown 5`. The list is `none 5000`. Then split the two unassigned files into a new folder, with the same sheet and option.

- Right: `none 5000` again. NOTES.md says that a header with no barcode has an empty one, and splitting the outputs again is supported.
- Seen: the heading alone, as if all of them were noise. With a few pairs, it lists barcodes such as `SPLIT=3,3,63`. The pairs still go to the unassigned files.

### For the owner to decide
Each of these was seen. README.md or NOTES.md allows the first six, but a user could be hurt, since the run exits 0.

1. **A finished split doesn't look at its outputs.** With one output removed and another cut to 1,000 bytes, a run says "this split is finished already" and prints the full counts. NOTES.md allows that, but its rule 8 doesn't, and it isn't among README.md's limits. Should the run warn?
2. **Another lane's `summary.tsv` finishes an unfinished split,** if the samples are the same. One was copied into a split that had been killed half way. The next run said that it was finished, and printed the other lane's counts. Only `--unknown` noticed. Likewise, when one sample's two files were copied in from another lane, the split resumed and finished with wrong files for that sample.
3. **An edit in the middle of an output, between two runs, is kept.** After a kill, `sed -i 5,8d` took one read out of a sample's R1 file. The split finished with 710 reads there and 711 in R2, so that the later mates are out of step.
4. **Two gzip inputs that are both cut between members, after the same read,** give a finished split of part of the lane. A bgzip file's missing end marker isn't looked for.
5. **An input's edit that the disk doesn't date is missed.** That can happen on an ordinary disk: a base was changed through a memory map that had been written to before the split, and the next run still called the split finished.
6. **A mended input that takes the name during a run, as with `sed -i.bak`,** gives a split of the old file, with no warning. The next run refuses the folder.
7. **A second word with no colon is taken whole as the barcode.** A test asks for that, but README.md speaks only of what follows the last colon. With the archives' usual `@SRR1.1 1 length=150`, the list has spot numbers such as `1`, where `none` would say what's wrong.

## 2027-01-07, of a137d6d

This looked where the review above didn't. The code is the same, so its bugs and gaps still stand. No lost, repeated or misplaced pair was found. There are two more bugs, and each gives a malformed FASTQ file with exit 0.

### What was tried
All of it was with the built program.
- About 13,000 runs in which strace made one system call fail, or killed the run there, each followed by a run without faults. They covered each file operation of a new and a resumed split, plain and gzip, with `--unknown`. Every split finished with the right files and list, and no temporary file was left.
- 1,500 drawn upgrades. A build of b0930e9, d06a06b or c96afe2 began or finished a split, and today's carried on, with kills, touches and edits in between. All matched a fresh split.
- File permissions, as root with its capabilities dropped: a read-only finished folder, read-only outputs, and folders that can't be listed. Also systems that lack `openat2`, `statx`, `flock` and the like, one core, a limit on address space, and signals other than SIGKILL.
- Changes during a run: the output folder renamed or emptied, the inputs' folder moved, an input moved to another disk, links pointed elsewhere, and the sheet edited.
- gzip inputs from Go's encoder, with a member for each read, and with a flush after each line. Go and Java read the gzip outputs. On five kinds of reads, from amplicons to 28 bases, those were 7% to 32% smaller than `gzip -1` made them.
- Sheets as spreadsheets save them, the longest sample name, odd options, and tiny buffers.

A real power cut, a network disk and another user's files weren't tried.

### Bugs, worst first

**1. If a read's `+` line repeats its header, the output isn't valid FASTQ.** Such inputs are allowed, and the archives' `fastq-dump` writes them by default.

    printf 'liver AAAA\n' > samples.txt
    printf '@a 1:N:0:AAAA\nGG\n+a 1:N:0:AAAA\nII\n' > r1.fastq
    printf '@a 2:N:0:AAAA\nTT\n+a 2:N:0:AAAA\nII\n' > r2.fastq
    pairsplit samples.txt r1.fastq r2.fastq sorted

- Right: valid FASTQ, as the inputs are. In that format, the third line is either a bare `+` or repeats the header exactly.
- Seen: exit 0, and the header is `@a 1:N:0:AAAA split=1,1,34` while the third line is still `+a 1:N:0:AAAA`. So every read of such a lane is malformed, with `--gzip` too. Biopython and cutadapt are known to refuse a read whose two lines differ, though neither was here to run. The tests' model expects this output.

**2. A torn read is kept as a whole one if its file has gained a last line ending.** An editor adds one when it saves, as when someone looks at the file that a failed run has named.

    printf 'liver AAAA\n' > samples.txt
    printf '@a 1:N:0:AAAA\nGG\n+\nII\n' > r1.fastq
    printf '@a 2:N:0:AAAA\n%s\n+\n%s\n' $(printf 'T%.0s' {1..600}) $(printf 'I%.0s' {1..600}) > r2.fastq
    (ulimit -f 1; pairsplit samples.txt r1.fastq r2.fastq sorted)  # in bash; it stops as on a full disk
    vim -es -c wq sorted/liver_R2.fastq                            # or: echo >> sorted/liver_R2.fastq
    pairsplit samples.txt r1.fastq r2.fastq sorted

- Right: the read is written again, as it is without the editor, or the file is refused. Rule 8 in NOTES.md asks for a fresh split's files. README.md's limit is for an edit in the middle of an output, and this is at the end that recovery examines.
- Seen: "resuming after pair 1" and exit 0. The finished `liver_R2.fastq` has 600 bases and 392 qualities.
- It's rare. The tear has to be in the qualities, and the other outputs have to have reached that pair.

### For the owner to decide
Each of these was seen.

1. **R1 and R2 can be swapped, or be two copies of R1.** A new split exits 0 either way, though the headers say `1:N:0` and `2:N:0`. With a copy, every `_R2` file holds R1's reads. Only the very same file is refused. Should the mates' numbers be checked?
2. **A sample whose name begins with `#` is dropped, and another may get its reads.** With the lines `#1 AAAA` and `lung AAAC`, a pair with `AAAA` went to lung, with exit 0. That follows from README.md, and also happens when a sample is commented out on purpose.
3. **The `touch` command costs the whole split,** though rule 4 says that touching an input never does. The word there means a link, a rename and so on, which keep the modification time. After `touch r1.fastq`, a run in progress writes everything and then fails. Later runs refuse the folder as "a split of other inputs", even a finished one that's asked for `--unknown`. NOTES.md gives that rule, but README.md doesn't. Putting the old time back cures it.
4. **Two more changes during a run give exit 0 with the old contents,** as in gap 6 above: an edit of the sheet, and `sed -i` on an input that's a symbolic link. The next run refuses the folder.
5. **A run that fails at the first pair still claims the folder.** After a wrong R2, the corrected command is refused, though all the outputs are empty.
6. **Moving an unfinished split by `mv sorted/* new/` loses its work,** since `.boot-id` stays behind. The next run starts from the first pair and doesn't say so. Its files are right.
