#!/bin/sh
# Runs the built program, $PROGRAM, on real files. It starts in an empty folder.
set -eu

mkdir a b
printf 'begin x\n1.5\nend\n' > in
"$PROGRAM" write a b < in > acks
test "$(cat acks)" = "ack 3"
"$PROGRAM" read a b > out
cmp in out

# Three times the default allowance, which fills up while both folders fail.
rm a/*
{ echo 'begin long'; seq 1 24000000; echo end; } > in
"$PROGRAM" write a b --inject flush:4 --inject create:2-5:full < in > acks 2> log
test "$(tail -n 1 acks)" = "ack 24000002"
grep -q 'storing again' log
"$PROGRAM" read a b > out
cmp in out

# What the failed flush took is given back.
before=$(cat a/* b/* | wc -c)
freed=$("$PROGRAM" trim a b)
after=$(cat a/* b/* | wc -c)
test "$after" -lt "$before"
test "$freed" = "freed $((before - after)) bytes"

# All of that is resent, with a sweep more, and then only the last of it.
printf 'begin more\nend\n' >> in
"$PROGRAM" write b a --resume last --after 0 < in > acks
test "$(tail -n 1 acks)" = "ack 24000004"
test "$(echo end | "$PROGRAM" write a b --resume last --after 24000003)" = "ack 24000004"
"$PROGRAM" read a b > out
cmp in out
test "$("$PROGRAM" report a b | tail -n 1)" = "  lines stored: 24000004"
