# Reviews

Bugs 1, 2, 4, 5 and 7 below have since been mended. Bugs 3, 6, 8 and 9 are still open.

## 2027-01-09, after `trim` was added
I read all of the program, and tried the built one on real files with:
- odd names and text, the edge of each option, closed or full output, a file size limit, `nohup`,
  and `read` piped into `write`;
- pieces that were cut short, damaged, linked, or replaced while in use;
- 1,500 random histories of six writers each, with injected errors, resumes, trims and lines at the
  edges of a page. These found nothing wrong;
- a folder of 100,000 runs, beside live writers.

I had no failing disk or real power cut. A lost label flush was imitated by putting the older label
back.

### Bug 1: a resume is accepted beside a live writer, and acknowledged lines vanish silently
It happens once the writer's folder has been replaced by a copy, as in a move to a larger disk.

    mkdir disk
    { printf 'begin a\n1\n'; sleep 4; printf 'A\nend\n'; } | sweeps write disk &
    sleep 2; mv disk old; cp -a old disk
    printf 'B\nend\n' | sweeps write disk --resume last --after 2
    wait; sweeps read disk old; sweeps trim disk old

**Right:** the resume is refused with 2, as it is without the `mv` and `cp`, or else `B` reads back
once it's acknowledged (rules 3, 10 and 11 in NOTES.md). Both writers are this build, on one machine,
with the same FOLDERS, and NOTES.md allows for a folder's being replaced under a writer.

**Seen:** both writers print `ack 4` and exit with 0. `read` prints `begin a`, `1`, `A` and `end`,
with no warning, and exits with 0. `trim` then cuts the only copy of `B`, and exits with 0.

### Bug 2: `trim` cuts acknowledged lines, though `report` says that part of the run is missing
It happens to a resumed run, when one of its disks isn't mounted. The `dd` stands for a power cut
that loses the label whose flush failed.

    mkdir disk spare unmounted
    printf 'begin a\n1\n' | sweeps write disk
    printf '2\n3\n' | sweeps write spare disk --resume last --after 2 \
      --patience 0s --inject flush:2 --inject create:2
    printf '2\n3\nend\n' | sweeps write disk spare --resume last --after 2    # ack 5
    p=$(ls spare/*.piece); dd if=$p of=$p bs=4096 skip=1 count=1 conv=notrunc
    sweeps read disk spare           # all five lines, and exit code 0
    sweeps report unmounted spare    # "bytes 0 to 10 are missing", and exit code 3
    sweeps trim unmounted spare
    sweeps read disk spare

**Right:** `trim` leaves the piece, names it and exits with 3. README.md's table says so if "part of
its run is missing", and NOTES.md says so on "a sign that a folder is missing". It does that for a
run that was never resumed. So this isn't the open question's case, in which there's no sign.

**Seen:** `freed 4096 bytes`, no warning, and exit code 0. Lines `2` and `3` are gone for good:
`read disk spare` says that bytes 10 to 14 are missing, and a resume is refused with 3.

`trim` also cuts a run's last piece, and exits with 0, if what `report` calls missing is a damaged
page. I saw no loss from that.

### Bug 3: beside busy writers, `trim` and `read` take minutes where seconds would do
This is the least likely of the three. Take a folder of 100,000 runs of one short sweep each, and
three loops that each run `printf 'begin s\n1\nend\n' | sweeps write disk` again and again. Together
they start about 20 runs a second.

**Right:** a few seconds. With no writer, `trim disk` takes 3 s and `read disk` 2 s. Both may run
beside a writer, and several writers may share a folder.

**Seen,** on four cores: `trim` took 45 s and 131 s, and a third was stopped, unfinished, at 120 s.
`read` took 7 s and 33 s. With one loop, or with 15,000 runs, neither took over 9 s.

### For the owner to decide
I tried the gaps that README.md and NOTES.md name. These could hurt:
- **A resume that leaves out the last piece's folder is accepted, and can hide acknowledged lines.**
  I stored lines 1 and 2 in `disk` and 3 and 4 in `spare`, and resumed in `disk` alone with another
  line 3 of the same length. `read disk spare` then gave one line 3, and `read spare disk` the other.
  Both called the sweep complete and exited with 0. Should the reader warn when two files of one
  piece disagree?
- **`trim` without one of a run's folders can destroy acknowledged lines,** and exit with 0. This is
  the open question in NOTES.md, and it's real. A nightly job that trims one folder at a time is
  enough to risk it.
- **Losing the last piece of a resumed run can go unnoticed.** If the earlier writer ended normally,
  and the new piece's folder is left out or its file is emptied, `read` prints just the earlier
  lines and exits with 0.
- **`--resume last` may mean the run before,** if the writer that gave up had made no piece. With
  `--after 0`, a sweep that's identical to that run's is acknowledged as resent, and isn't stored.
  Using the name that the writer printed avoids this.

These lose nothing, but may surprise:
- `read` and `report` say nothing of one damaged label, and exit with 0, though the piece is then
  one fault from being unreadable.
- A piece that's moved to another folder, with a symbolic link left behind, gives "access is denied"
  and exit code 3 in `read`, `report` and `trim`, with advice about package.stet. A link to a whole
  folder works.
- `trim` waits, in silence and with no limit, while another program has a `flock` on a piece to cut.
- Trimming `spare` before `disk`, in two commands, can leave an overruled piece in `disk` that gives
  exit code 3 each night, until the run is resumed.

## 2027-01-09, a second look at the same code
I read all of the program, and tried the built one where the review above didn't. These found no
lost or repeated line, apart from bug 7:
- 1,290 runs of a resume, `read` or `trim`, with each call in turn failing, of eleven kinds of system
  call; 16 kinds of error from `fsync`; and a system with no locks;
- 300 signals at random moments, with input from a pipe, a socket or a terminal. What was
  acknowledged, handed back and left unread always added up to what was sent;
- a link to a folder that's changed under a writer, four trims at once, 100,000 batches in one run,
  a line of 1 GB, and a piece of over 4 GiB.

I also tried a spare that goes away and comes back, a run of 20,000 pieces, and memory over long
inputs. I had no failing or slow disk, so I made system calls fail or wait. The bugs are numbered on
from those above, which are still open.

### Bug 4: a spare that comes back hides what a resumed writer acknowledged, and `trim` cuts it
Both disks fail and the writer gives up. The run is resumed while the spare, which has only a failed
try, isn't mounted. Then the spare is mounted again.

    mkdir disk spare unmounted
    { printf 'begin a\n1\nend\n'; sleep 2; printf 'begin b\n2\n'; } |
      sweeps write disk spare --patience 50ms --inject flush:4- --inject create:2:denied
    printf 'begin b\n2\nend\n' | sweeps write disk unmounted --resume last --after 3    # ack 6
    sweeps read disk spare; sweeps trim disk spare; sweeps read disk

**Right:** all six lines read back, before `trim` and after it (rules 3 and 10 in NOTES.md). They're
intact, the resent lines were the same, and `read` and `trim` are given every folder. README.md warns
that leaving a folder out of a resume risks "the lines in that piece", but these are the new
writer's. NOTES.md does admit that `trim` can't always tell, but not that `read` hides them. An
operator whose spare is dead has to leave it out, or the resume is refused.

**Seen:** `read` prints only sweep `a`, says just that the run has no end, and exits with 1. `trim`
exits with 0 and no warning, and sweep `b` is gone for good. With 2,000,000 lines after the resume,
`read` hid them all, but `trim` left them and exited with 3.

In a variant, with `--patience 0s`, no `create` fault and a line `3` before the resume's `end`,
`read disk spare` gives all seven lines. `read spare disk` gives five, and calls the rest missing.

### Bug 5: `trim` cuts the only intact copy of an acknowledged sweep
This is the case that bug 2 mentions, of a damaged page, and here it does lose lines. It needs no
resume and no missing folder.

    mkdir disk spare
    printf 'begin a\n1\nend\n' | sweeps write disk spare --inject flush:3:full    # ack 3
    printf X | dd of=$(ls spare/*) bs=1 seek=8215 conv=notrunc
    sweeps report disk spare    # "bytes 0 to 14 are missing"
    sweeps read disk            # all three lines
    sweeps trim disk spare; sweeps read disk

**Right:** `trim` leaves the piece in `disk`, names it and exits with 3. README.md says so if "part
of its run is missing", unless a later piece took over where the label ends, and this one took over
before that. The pages in `disk` were flushed successfully, and NOTES.md puts rule 3 above cutting.

**Seen:** `freed 4096 bytes`, no warning, and exit code 0. No choice of folders then gives the sweep.

### Bug 6: a run of very many pieces can't be resumed on a slow, healthy disk with the default options
The first command stands for a long run on flaky disks. `strace` makes each flush take 10 ms more,
as on a spinning disk.

    mkdir disk spare
    seq 1000000 1019999 | sweeps write disk spare --memory 8 --linger 0s \
      $(seq -f --inject=flush:%g:full 4 4 79996)
    sweeps trim disk spare
    echo x | strace -f --seccomp-bpf -o /dev/null -e trace=fsync -e inject=fsync:delay_exit=10000 \
      sweeps write disk spare --resume last --after 20000

**Right:** `ack 20001`. "Any run whose writer is gone can be resumed", no call fails, and
`--time-limit` is for a batch, which is two bytes here. A new run takes 0.1 s with the same delay,
and the resume takes 5 s without it.

**Seen:** it says "it's busy" once a minute, and gives up after 372 s with "every folder has failed"
and exit code 3. A second try started over, and ended the same way. The two left 32,047 copies of
labels, about 250 MB, of which `trim` frees nothing.

### Bug 7: a read error on one label is hidden, and a resume then drops stored lines
Only lines that were never acknowledged are at risk.

    mkdir disk
    printf 'begin a\n1\nend\n' | sweeps write disk --patience 0s --inject flush:2; sync
    sweeps read disk    # all three lines, and exit code 0
    strace -f -o /dev/null -e inject=preadv2:error=EIO:when=1 sweeps read disk

Then run `sweeps write disk --resume last --after 0 < /dev/null`, and fail its first `preadv2` with
EIO. I used test/failing_calls.py for that, with the call's number added.

**Right:** `read` names the error and exits with 3, as README.md says for anything unreadable. The
resume is refused with 3, or keeps the three lines (rule 9).

**Seen:** `read` prints no lines, says only that the run has no end, and exits with 1. The resume
prints nothing and exits with 0. From then on `report` says `lines stored: 0` and exits with 0, and
`trim` cuts the lines.

### Bug 8: on long input, the writer takes over twice its allowance

    mkdir disk; yes "$(printf '%0999d' 1)" | head -n 2000000 > in
    cat in | /usr/bin/time -f %MkB sweeps write disk

**Right:** about 84 MiB, since README.md says "about 20 MB more" than the 64 MiB allowance. The tests
allow 88, but on an input of only 70 MiB. It matters to anyone who sets a memory limit by that figure,
since a kill loses what's unconfirmed.

**Seen:** 130 to 151 MiB in five runs, with no error injected. With `--memory 256M` and an outage it
took 362 MiB. The short lines of `seq 100000000` took about 100 MiB.

### Bug 9: the writer waits on a full disk if it's the folder's flush that says so
This costs only a retry. Fail the fourth `fsync` of `echo x | sweeps write a b`, which is that of
`a`, with ENOSPC, by test/failing_calls.py. EDQUOT, EROFS and EACCES do the same.

**Right:** it changes to `b`, as README.md's table says, and as it does when the piece's flush fails so.

**Seen:** "the system reported an error; waiting 100ms to try a".

### For the owner to decide
- **Should there be a safe way to resume without a dead spare?** Bug 4 follows from the only way
  that there is now. Until it's mended, don't give `read` or `trim` a folder that a resume of one of
  its runs went without, unless you've checked `lines stored` against the last `ack`.
- **Should `trim` exit with 3 after a read error?** If it can't read an overruled page, it prints the
  error, cuts less than it should, and exits with 0. The next `trim` cuts the rest.
