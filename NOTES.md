# Notes

## Rules that must always hold
1. A later successful flush never vouches for bytes that a failed one covered. This is about what's
   in the files, and not the names of folders.
2. A measurement is acknowledged only once it's durably stored.
3. Every acknowledged measurement reads back exactly once, in order, unless its run has two
   versions. No resume hides one from a `read` of all the folders without a warning.
4. When the memory allowance fills, intake pauses. No unconfirmed measurement is discarded.
5. The writer doesn't give up on storage while there's a folder that it hasn't tried.
6. An incomplete sweep is never passed off as complete, nor part of a line as a measurement.
7. Short of a kill or a second signal, the writer never exits holding a whole line that it has
   neither stored nor handed back.
8. If a power cut leaves both of a piece's labels intact, damage to either one loses no acknowledged
   line.
9. Resuming never removes, changes or repeats a line that the run held durably in the folders given,
   however the new writer ends, and a read error never makes it drop a stored line. It changes no
   existing piece.
10. Once a resumed writer prints `ack N`, the run's first N lines survive a power cut and damage to
    one label. That includes lines that read back only through a label whose flush failed or never
    came.
11. A run never has two writers at once, within the limits in README.md. A writer whose folder was
    replaced stores nothing more in a run that has been resumed there.
12. The number that `trim` prints is exactly how much shorter the files became.
13. `trim` only ever shortens a file. `write`, `read` and `report` never do.
14. Rules 3 and 10, and keeping a run fit to resume, outrank cutting a piece to the length that
    `report` gives.
15. `trim` never destroys an acknowledged line, with two exceptions. One is that both it and a
    resume went without a folder. The other is that a resume without a folder started while `trim`
    was running, since a resume never waits for `trim`.

## Other rules
### Lines and runs
- Every line is stored as it came, even outside a sweep. The reader calls such lines an incomplete
  sweep. It ignores spaces around `begin` and `end`, and doesn't count blank lines as measurements.
- A line needs its newline. A last line without one, or a line that's longer than the allowance, is
  handed back as `partial`, and ends the run.
- A line that wasn't acknowledged, even one that was handed back, may still have been stored. If
  it's sent again without `--resume`, it's a new measurement.
- Several writers can share a folder, and a sweep can't span two runs. Runs read back in the order
  that they started. If the clock was set back between two, that holds only if the later writer
  could list a folder with a piece of the earlier run.

### Folders
- The writer doesn't make folders, and starts a new run even if one is there but can't be read.
- Making a folder and the path to it durable is the operator's job, and the limits in package.stet
  aren't to be widened for it. The writer flushes only the last name in the path that it's given. If
  that fails, it flushes it again before it uses the folder, and believes the second answer. Where
  the system can't flush a folder at all, as when the user may not read it, it goes on without.
- If the piece in use, or its folder, is moved or replaced, the folder counts as gone, and the next
  batch goes into a fresh piece. To read the earlier lines, name the place that they went to as
  well.
- After changing folders, the writer stays in the new one until that fails.
- A writer keeps each folder that it has locked open until it exits, so that disk can't be unmounted
  meanwhile. A resumed writer locks all of its folders, and so does any writer once a folder has
  gone or been replaced. Where it may not read the folder, or the system has no locks, a new run
  goes on without, and a resume is refused.
- `--time-limit` covers listing, opening, writing and flushing. A mount that's already so dead that
  its name can't be looked up keeps the writer from starting, before it has taken any input. One
  that hangs just as a file is closed holds it up too.

### Signals and output
- The signals that end intake are SIGINT, SIGTERM and SIGHUP. A second one counts only if it comes a
  second or more after the first. Only SIGKILL or a failure of standard output can cut a hand-back
  short. If it then fails, signals that came during it end intake, but don't count as a second one.
- After a failed hand-back, an unfinished line is neither stored nor printed, and isn't counted
  among the lines that may be lost. A writer that goes on does so until the run's end is marked on
  the disk too.
- If standard output is closed, the writer goes on storing. If it's a pipe that nobody empties, the
  writer waits, and intake pauses when the allowance fills. If standard error is such a pipe, the
  whole writer waits at its next message.

### Resuming
- A refused resume stores nothing. A label that can't be read refuses it if that's in the run's last
  piece, and the piece has pages that the labels which were read don't cover. Where an earlier
  resume has gone without a folder, any such label does.
- A resumed writer numbers its pieces from the time, in microseconds, or from a random number beyond
  the run's highest if the clock is behind that.
- A resumed writer prints no `ack` until it has taken a whole line that matches or extends the run,
  and the run keeps any end that it had until the writer first tries to store a batch.
- Resent lines are compared when their batch is due. One that differs ends intake, and the writer
  marks the run's end after what the run already held. A new run that's made of the held lines sorts
  by when that writer started.
- If the stored lines stop being readable while resent ones are compared with them, the writer tries
  again for `--patience`. It then goes on as for a line that differs, but with exit code 3 and the
  options to resume with. It doesn't try the other folders first, since none could say whether a
  line is a repeat.
- A writer that finds its run taken over gives up at once, whatever its patience. If it can't hand
  its lines back, they become a new run.
- A writer that gives up before it has made a piece prints `--resume RUN --after 0` all the same,
  and adds that the lines go to a new run if that's refused.
- Lines count as possibly acknowledged if every intact label of some file covers them, and their
  writer didn't begin another piece before them. So do the lines that any resume carried on from.
  Those that only a first label covers stop reading back once a resume without their folder has made
  a piece, even an empty one.

### Reading
- The reader goes on past damage. It drops the lines that the damage touched, and treats what
  follows as another sweep.
- If the reader is given several copies of a piece, it goes by the newest label that they have, and
  takes each page from any copy in which it's intact.
- A read error on a label gives exit code 3, even if the other label is intact. One on a page that
  another copy makes up for is only named, unless two versions were being compared.
- The reader can't notice a run that lies wholly in a folder that it wasn't given. It ignores files
  that aren't named as pieces are.
- The line numbers that the reader gives for a sweep are those of a plain `read`'s output.
- `report` lists a run's pieces that don't read back, or are trusted further than they do, after the
  others. It quotes a path only if that has more than letters, digits and `-_.:/`.

### Trimming
- `trim` never cuts a file that has grown since it was looked at, or what a symbolic link leads to
  unless that has the piece's label.
- Once overruled pages are cut, reading or resuming their run without the overruling piece's folder
  finds them missing. So may a `read` that began before that piece was made.
- `trim` doesn't hold up a writer, and several can run at once. It doesn't flush, so a power cut may
  bring back what it cut.
