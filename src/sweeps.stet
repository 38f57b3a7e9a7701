// Finds the sweeps in the stored lines. The writer stores any line, so that a slip of the
// instrument's can't cost a measurement, and they're only interpreted here.

pub type Line = begin(name: [u8]) | measurement | end | blank

pub data Sweep {
  name: Text?,  // none if its `begin` wasn't read
  first_line: Int,
  last_line: Int,
  measurements: Int = 0,
  has_end: Bool = false,
}

pub fn Sweep.is_complete(self) -> Bool { @name is not none and @has_end }

pub fn Sweep.state(self) -> LogLine {
  match (@name is not none, @has_end) {
    (true, true) => "complete"
    (true, false) => "incomplete, with no end"
    (false, true) => "incomplete, with no beginning"
    (false, false) => "incomplete, with no beginning or end"
  }
}

pub fn classify(line: [u8]) -> Line {
  text = line.trim()
  if text.is_empty() { return :blank }
  if text == "end".bytes { return :end }
  if text.strip_prefix("begin") is some(rest) and (rest.is_empty() or rest[0].is_space()) {
    return :begin(rest.trim())
  }

  :measurement
}

pub type Tracker { pub readonly line_number: Int = 0, pub readonly open: Sweep? = none }
  claim if @open is some(sweep) { not sweep.has_end }

pub fn Tracker.new() -> Tracker { Tracker {} }

// Returns the sweep that this line ends, or that it shows to have been abandoned.
pub fn Tracker.add(edit self, line: Line) -> Sweep? {
  // Only an `end` completes a sweep, and only one that was opened by a `begin`.
  claim (result is some(sweep) and sweep.name is not none and sweep.has_end)
    == (line is :end and (old @open)?.name is not none)
  claim (@open?.name is not none)
    == (line is :begin(_) or (line is not :end and (old @open)?.name is not none))

  // No sweep or measurement goes unreported.
  claim if line is :begin(_) { result == old @open }
  claim (result?.measurements else 0) + (@open?.measurements else 0)
    == ((old @open)?.measurements else 0) + (if line is :measurement { 1 } else { 0 })

  @line_number += 1
  here = Sweep { name: none, first_line: @line_number, last_line: @line_number }
  match line {
    :blank => none
    :begin(name) => replace(edit @open, Sweep { ..here, name: name.utf8_lossy() })
    :end => Sweep { ..@open.take() else here, last_line: @line_number, has_end: true }
    :measurement => {
      var sweep = @open.take() else here
      sweep.measurements += 1
      sweep.last_line = @line_number
      @open = sweep
      none
    }
  }
}

// Call this at a gap and at the end of a run. What follows may be part of another sweep, so it
// can't complete the open one, which is returned.
pub fn Tracker.cut(edit self) -> Sweep? {
  claim result == old @open and @open is none
  claim if result is some(sweep) { not sweep.has_end }

  @open.take()
}
