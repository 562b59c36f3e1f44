# Reviews

## 2027-01-07, of 1f06778

No lost, repeated or misplaced pair was found. There are three lesser bugs.

### What was tried
All of it was with the built program.
- About 2,500 drawn splits against a separate model in Python, which compared every file, the summary and the list. They mixed kills, file size limits, touched inputs, cut and removed outputs, gzip in and out, CR LF, empty reads and odd headers.
- 3,000 damaged gzip inputs against zlib. Each was refused and named just when zlib refused it.
- 1.5 million pairs and 384 samples, with repeated kills, two runs at once, and inputs that were moved, replaced or removed during a run.
- A gzip split with 4.4 GB in each input and in each output, killed and resumed. Reads of 40 million bases.
- Links, pipes, odd paths and dates, odd values of `--unknown`, a full standard output, and splitting the outputs again.

A real power cut, a failing disk and a user without root's rights weren't tried.

### Bugs, worst first

**1. An input or a sheet can't be read through a link in the output folder.** With README.md's example files in another folder:

    mkdir work && cd work
    ln -s ../r1.fastq ../r2.fastq .
    pairsplit ../samples.txt r1.fastq r2.fastq .

- Right: the split, as when the last operand is `sorted`, or the inputs are `../r1.fastq` and `../r2.fastq`. README.md says "You may link an input", and gives no such limit. Linking a lane into a working folder and writing there is how pipelines usually run a tool.
- Seen: exit 1, nothing split, and `"r1.fastq": access is denied`, after a line that tells the user to edit package.stet. It's the same for a linked sheet, and for `pairsplit samples.txt work/raw/r1.fastq work/raw/r2.fastq work`, where `work/raw` is a link to the data's folder.

**2. A plain input that ends in zeros is read into memory whole.** An interrupted download or copy leaves such a file if its space was reserved.

    printf 'liver AAAA\n' > samples.txt
    printf '@a 1:N:0:AAAA\nAC' > r1.fastq && truncate -s 2G r1.fastq
    printf '@a 2:N:0:AAAA\nAC\n+\nII\n' > r2.fastq
    pairsplit samples.txt r1.fastq r2.fastq sorted

- Right: exit 1, naming the read, in the usual memory. Rule 11 in NOTES.md says that memory doesn't grow with the inputs' size, and a zero can't be a base.
- Seen: exit 1 and the right read, but it took 2,051 MB. A lane with 50 MB of reads and zeros up to 6 GiB took 6,115 MB. So a lane that's larger than the machine's memory would use it all up before the read is named, though that wasn't run. A gzip input that ended in zeros up to 1 GiB took 62 MB.

**3. When an output is split again, pairsplit's own mark can be taken for the barcode.** Split 5,000 pairs whose headers are just `@r0/1`, `@r0/2` and so on, with `--unknown 5`. The list is `none 5000`. Then split the two unassigned files into a new folder, with the same sheet and option.

- Right: `none 5000` again. NOTES.md says that a header with no barcode has an empty one, and splitting the outputs again is supported.
- Seen: the heading alone, as if all of them were noise. With a few pairs, it lists barcodes such as `SPLIT=3,3,63`. The pairs still go to the unassigned files.

### For the owner to decide
Each of these was seen. README.md or NOTES.md allows the first six, but a user could be hurt, since the run exits 0.

1. **A finished split doesn't look at its outputs.** With one output removed and another cut to 1,000 bytes, a run says "this split is finished already" and prints the full counts. NOTES.md allows that, but its rule 8 doesn't, and it isn't among README.md's limits. Should the run warn?
2. **Another lane's `summary.tsv` finishes an unfinished split,** if the samples are the same. One was copied into a split that had been killed half way. The next run said that it was finished, and printed the other lane's counts. Only `--unknown` noticed. Likewise, when one sample's two files were copied in from another lane, the split resumed and finished with wrong files for that sample.
3. **An edit in the middle of an output, between two runs, is kept.** After a kill, `sed -i 5,8d` took one read out of a sample's R1 file. The split finished with 710 reads there and 711 in R2, so that the later mates are out of step.
4. **Two gzip inputs that are both cut between members, after the same read,** give a finished split of part of the lane. A bgzip file's missing end marker isn't looked for.
5. **An input's edit that the disk doesn't date is missed.** That can happen on an ordinary disk: a base was changed through a memory map that had been written to before the split, and the next run still called the split finished.
6. **A mended input that takes the name during a run, as with `sed -i.bak`,** gives a split of the old file, with no warning. The next run refuses the folder.
7. **A second word with no colon is taken whole as the barcode.** A test asks for that, but README.md speaks only of what follows the last colon. With the archives' usual `@SRR1.1 1 length=150`, the list has spot numbers such as `1`, where `none` would say what's wrong.
