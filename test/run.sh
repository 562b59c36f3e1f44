#!/bin/sh
# Splits two pairs with the built program, $PROGRAM, and gives it a named pipe, which the simulated
# machine doesn't have. It runs in an empty folder.
set -eu

printf 'liver ACGT\n' > samples
printf '@a 1:N:0:ACGA\nGG\n+\nII\n@b 1:N:0:TTTT\nCC\n+\nII\n' > r1
printf '@a 2:N:0:ACGA\nTT\n+\nII\n@b 2:N:0:TTTT\nAA\n+\nII\n' > r2

"$PROGRAM" samples r1 r2 out > printed
printf 'sample\tpairs\nliver\t1\nunassigned\t1\n' | diff - printed
printf '@a 2:N:0:ACGA split=1,1,22\nTT\n+\nII\n' | diff - out/liver_R2.fastq
printf '@b 1:N:0:TTTT split=2,1,44\nCC\n+\nII\n' | diff - out/unassigned_R1.fastq

# A named pipe is refused, without waiting for its writer.
mkfifo pipe
if "$PROGRAM" samples pipe r2 other 2> message; then exit 1; fi
grep -q "it's a pipe" message
