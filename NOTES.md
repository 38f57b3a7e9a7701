# Notes

## Open questions about the spec
- **What is a sweep?** The spec gives no format. Here the input is lines: `begin NAME`, a line for
  each measurement, and `end`. A sweep is incomplete if its `begin`, its `end` or anything between
  them isn't stored.
- **What happens to unconfirmed measurements when the writer stops?** They're only in memory, and no
  folder will take them. So the writer hands them back on its standard output before it exits.
- **Does "exactly once" cover an instrument that sends a line again after a crash?** No. A line may
  be stored just before a crash, and never acknowledged. Each run of the writer stands alone, so if
  that line is sent to the next run, it's a new measurement.
- **When to wait, change folders or stop** is left open, and so are the memory allowance and the
  time between flushes. The numbers are my choices.

## Rules that must always hold
1. A later successful flush never vouches for bytes that a failed one covered.
2. A measurement is acknowledged only once it's durably stored.
3. Every acknowledged measurement reads back exactly once, in order.
4. When the memory allowance fills, intake pauses. No unconfirmed measurement is discarded.
5. The writer doesn't give up while there's a folder that it hasn't tried.
6. An incomplete sweep is never passed off as complete, nor part of a line as a measurement.
