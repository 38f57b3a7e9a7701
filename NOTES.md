# Notes

## Open questions about the spec
- **What is a sweep?** The spec gives no format. Here the input is lines: `begin NAME`, a line for
  each measurement, and `end`. A sweep is incomplete if its `begin`, its `end` or anything between
  them isn't stored.
- **What happens to unconfirmed measurements when the writer stops?** They're only in memory, and no
  folder will take them. So the writer hands them back on its standard output before it exits.
- **Does "exactly once" cover an instrument that sends a line again after a crash?** No. A line may
  be stored just before a crash, and never acknowledged. Each run of the writer stands alone, so if
  that line is sent to the next run, it's a new measurement.
- **Does rule 1 cover a folder's own name?** Here it covers only what's in the files. If flushing a
  folder's name fails, the writer flushes it again before it uses that folder, and believes the
  second answer, since it has no way to write the name again. That only matters for a folder that
  was made just before the run.
- **Who makes the way to a folder durable?** The writer flushes only the last name in the path that
  it's given. If the folders above it, or the target of a link, were made just before the run, a
  power cut may take them away with acknowledged lines inside. Flushing them needs wider limits in
  package.stet, so here it's the operator's job. And where the system can't flush a folder at all,
  as when the user may not read it, the writer goes on without.
- **When to wait, change folders or stop** is left open, and so are the memory allowance and the
  time between flushes. The numbers are my choices.

## Rules that must always hold
1. A later successful flush never vouches for bytes that a failed one covered.
2. A measurement is acknowledged only once it's durably stored.
3. Every acknowledged measurement reads back exactly once, in order.
4. When the memory allowance fills, intake pauses. No unconfirmed measurement is discarded.
5. The writer doesn't give up while there's a folder that it hasn't tried.
6. An incomplete sweep is never passed off as complete, nor part of a line as a measurement.
7. Short of a kill or a second signal, the writer never exits holding a whole line that it has
   neither stored nor handed back.
8. If a power cut leaves both of a piece's labels intact, damage to either one loses no acknowledged
   line.

## Other rules
- Every line is stored as it came, even outside a sweep. The reader calls such lines an incomplete
  sweep. It ignores spaces around `begin` and `end`, and doesn't count blank lines as measurements.
- A line needs its newline. A last line without one, or a line that's longer than the allowance, is
  handed back as `partial`, and ends the run.
- A line that wasn't acknowledged, even one that was handed back, may still have been stored.
- A sweep can't span two runs. Several writers can share a folder.
- Runs read back in the order that they started. If the clock was set back between two, that holds
  only if the later writer could list a folder with a piece of the earlier run.
- The writer doesn't make folders. It starts even if one is there but can't be read.
- If the piece in use, or its folder, is moved or replaced, the folder counts as gone, and the next
  batch goes into a fresh piece. To read the earlier lines, name the place that they went to as well.
- After changing folders, the writer stays in the new one until that fails.
- Doubtful bytes and abandoned pieces are left on the disk, so each failed try may use up a batch's
  worth of space.
- SIGINT, SIGTERM or SIGHUP ends intake, and the writer stores what it holds. A second signal, a
  second or more later, makes it give up and hand that back. They can't cut a hand-back short: only
  SIGKILL or a failure of standard output can. If it then fails, those that came during it end
  intake, but don't count as a second signal.
- A failed hand-back keeps the run going only if a whole line is held. An unfinished line is then
  neither stored nor printed, and isn't counted among the lines that may be lost. The run goes on
  until its end is marked on the disk too.
- If standard output is closed, the writer goes on storing. If it's a pipe that nobody empties, the
  writer waits, and intake pauses when the allowance fills. If standard error is such a pipe, the
  whole writer waits at its next message.
- `--time-limit` covers listing, opening, writing and flushing. A mount that's already so dead that
  its name can't be looked up keeps the writer from starting, before it has taken any input. One
  that hangs just as a file is closed holds it up too.
- The reader goes on past damage. It drops the lines that the damage touched, and treats what
  follows as another sweep.
- If the reader is given several copies of a piece, it goes by the newest label that they have, and
  takes each page from any copy in which it's intact.
- The reader can't notice a run that lies wholly in a folder that it wasn't given. It ignores files
  that aren't named as pieces are.
- The line numbers that the reader gives for a sweep are those of a plain `read`'s output.
