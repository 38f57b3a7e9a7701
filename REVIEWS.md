# Reviews

## 2027-01-09, after `trim` was added
I read all of the program, and tried the built one on real files with:
- odd names and text, the edge of each option, closed or full output, a file size limit, `nohup`,
  and `read` piped into `write`;
- pieces that were cut short, damaged, linked, or replaced while in use;
- 1,500 random histories of six writers each, with injected errors, resumes, trims and lines at the
  edges of a page. These found nothing wrong;
- a folder of 100,000 runs, beside live writers.

I had no failing disk or real power cut. A lost label flush was imitated by putting the older label
back.

### Bug 1: a resume is accepted beside a live writer, and acknowledged lines vanish silently
It happens once the writer's folder has been replaced by a copy, as in a move to a larger disk.

    mkdir disk
    { printf 'begin a\n1\n'; sleep 4; printf 'A\nend\n'; } | sweeps write disk &
    sleep 2; mv disk old; cp -a old disk
    printf 'B\nend\n' | sweeps write disk --resume last --after 2
    wait; sweeps read disk old; sweeps trim disk old

**Right:** the resume is refused with 2, as it is without the `mv` and `cp`, or else `B` reads back
once it's acknowledged (rules 3, 10 and 11 in NOTES.md). Both writers are this build, on one machine,
with the same FOLDERS, and NOTES.md allows for a folder's being replaced under a writer.

**Seen:** both writers print `ack 4` and exit with 0. `read` prints `begin a`, `1`, `A` and `end`,
with no warning, and exits with 0. `trim` then cuts the only copy of `B`, and exits with 0.

### Bug 2: `trim` cuts acknowledged lines, though `report` says that part of the run is missing
It happens to a resumed run, when one of its disks isn't mounted. The `dd` stands for a power cut
that loses the label whose flush failed.

    mkdir disk spare unmounted
    printf 'begin a\n1\n' | sweeps write disk
    printf '2\n3\n' | sweeps write spare disk --resume last --after 2 \
      --patience 0s --inject flush:2 --inject create:2
    printf '2\n3\nend\n' | sweeps write disk spare --resume last --after 2    # ack 5
    p=$(ls spare/*.piece); dd if=$p of=$p bs=4096 skip=1 count=1 conv=notrunc
    sweeps read disk spare           # all five lines, and exit code 0
    sweeps report unmounted spare    # "bytes 0 to 10 are missing", and exit code 3
    sweeps trim unmounted spare
    sweeps read disk spare

**Right:** `trim` leaves the piece, names it and exits with 3. README.md's table says so if "part of
its run is missing", and NOTES.md says so on "a sign that a folder is missing". It does that for a
run that was never resumed. So this isn't the open question's case, in which there's no sign.

**Seen:** `freed 4096 bytes`, no warning, and exit code 0. Lines `2` and `3` are gone for good:
`read disk spare` says that bytes 10 to 14 are missing, and a resume is refused with 3.

`trim` also cuts a run's last piece, and exits with 0, if what `report` calls missing is a damaged
page. I saw no loss from that.

### Bug 3: beside busy writers, `trim` and `read` take minutes where seconds would do
This is the least likely of the three. Take a folder of 100,000 runs of one short sweep each, and
three loops that each run `printf 'begin s\n1\nend\n' | sweeps write disk` again and again. Together
they start about 20 runs a second.

**Right:** a few seconds. With no writer, `trim disk` takes 3 s and `read disk` 2 s. Both may run
beside a writer, and several writers may share a folder.

**Seen,** on four cores: `trim` took 45 s and 131 s, and a third was stopped, unfinished, at 120 s.
`read` took 7 s and 33 s. With one loop, or with 15,000 runs, neither took over 9 s.

### For the owner to decide
I tried the gaps that README.md and NOTES.md name. These could hurt:
- **A resume that leaves out the last piece's folder is accepted, and can hide acknowledged lines.**
  I stored lines 1 and 2 in `disk` and 3 and 4 in `spare`, and resumed in `disk` alone with another
  line 3 of the same length. `read disk spare` then gave one line 3, and `read spare disk` the other.
  Both called the sweep complete and exited with 0. Should the reader warn when two files of one
  piece disagree?
- **`trim` without one of a run's folders can destroy acknowledged lines,** and exit with 0. This is
  the open question in NOTES.md, and it's real. A nightly job that trims one folder at a time is
  enough to risk it.
- **Losing the last piece of a resumed run can go unnoticed.** If the earlier writer ended normally,
  and the new piece's folder is left out or its file is emptied, `read` prints just the earlier
  lines and exits with 0.
- **`--resume last` may mean the run before,** if the writer that gave up had made no piece. With
  `--after 0`, a sweep that's identical to that run's is acknowledged as resent, and isn't stored.
  Using the name that the writer printed avoids this.

These lose nothing, but may surprise:
- `read` and `report` say nothing of one damaged label, and exit with 0, though the piece is then
  one fault from being unreadable.
- A piece that's moved to another folder, with a symbolic link left behind, gives "access is denied"
  and exit code 3 in `read`, `report` and `trim`, with advice about package.stet. A link to a whole
  folder works.
- `trim` waits, in silence and with no limit, while another program has a `flock` on a piece to cut.
- Trimming `spare` before `disk`, in two commands, can leave an overruled piece in `disk` that gives
  exit code 3 each night, until the run is resumed.
