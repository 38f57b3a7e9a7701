#!/bin/sh
# Runs the built program, $PROGRAM, on real files. It starts in an empty folder.
set -eu

mkdir a b
printf 'begin x\n1.5\nend\n' > in
"$PROGRAM" write a b < in > acks
test "$(cat acks)" = "ack 3"
"$PROGRAM" read a b > out
cmp in out
