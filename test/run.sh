#!/bin/sh
# Runs the built program, $PROGRAM, on real files. It starts in an empty folder.
set -eu

mkdir a b
printf 'begin x\n1.5\nend\n' > in
"$PROGRAM" write a b < in > acks
test "$(cat acks)" = "ack 3"
"$PROGRAM" read a b > out
cmp in out

# Three times the default allowance, which fills up while both folders fail.
rm a/*
{ echo 'begin long'; seq 1 24000000; echo end; } > in
"$PROGRAM" write a b --inject flush:4 --inject create:2-5:full < in > acks 2> log
test "$(tail -n 1 acks)" = "ack 24000002"
grep -q 'storing again' log
"$PROGRAM" read a b > out
cmp in out
