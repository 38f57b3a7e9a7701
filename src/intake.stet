// Reads standard input into the backlog, and never asks for more than there's room for.
import sockets { SignalQueue }
import system { FsError }
import tasks
import ./backlog { Backlog }

// Some programs send a signal twice, so one that comes this soon after the first is the same
// request.
const echo_time = 1s

pub type End = finished | signaled | mismatched | line_too_long | unreadable(FsError)

pub type Intake {
  pub backlog: Backlog,
  pub readonly end: End? = none,
  first_signal: MonotonicTime? = none,
}

// Taking input in never lets go of any, and none is taken in after the end.
pub spec fn Intake.follows(self, earlier: Intake) -> Bool {
  earlier.backlog.received.is_prefix_of(@backlog.received)
    and @backlog.confirmed_bytes == earlier.backlog.confirmed_bytes
    and @backlog.confirmed_lines == earlier.backlog.confirmed_lines
    and earlier.backlog.batches.is_prefix_of(@backlog.batches)
    and (earlier.end is none or (@end == earlier.end and identical(@backlog, earlier.backlog)))
}

pub fn Intake.new(allowance: Size) -> Intake { Intake { backlog: Backlog.new(allowance) } }

// Reads until a batch is due: `linger` after its first line, or sooner if it's large or the input
// has ended.
pub fn Intake.gather(edit self, linger: Duration, signals: SignalQueue) {
  claim @follows(old self)

  (_, signal) = tasks.race(() => @read_batch(linger), () => signals.next())
  if signal is not none { _ = @note_signal() }
}

fn Intake.read_batch(edit self, linger: Duration) {
  while @end is none and not @backlog.has_lines() and not tasks.is_canceled() {
    if @backlog.room() == 0 { @end = :line_too_long } else { @read_once() }
  }

  tasks.limit_waits(linger, () => {
    while @end is none and not @backlog.is_pressing() and not tasks.is_canceled() { @read_once() }
  })
}

// Runs `work`, and goes on reading meanwhile, so that slow storage doesn't hold up the instrument.
// A second signal cancels the work.
pub fn Intake.during<E>(edit self, signals: SignalQueue, work: fn() fails E) {
  claim @follows(old self)

  tasks.cancel_when_with(edit self, work, (edit intake) => intake.read_until_stopped(signals))
}

fn Intake.read_until_stopped(edit self, signals: SignalQueue) {
  claim @follows(old self)

  loop {
    invariant @follows(old self)

    (_, signal) = tasks.race(() => @keep_reading(), () => signals.next())
    if signal is none or @note_signal() is :give_up { return }
  }
}

// Notes the signals that came while nothing was listening. They end intake, but none counts as a
// second signal, since it may have been an echo when it came.
pub fn Intake.catch_up(edit self, signals: SignalQueue) {
  claim @follows(old self)

  while signals.next(wait: 0s) is not none { _ = @note_signal() }
}

// Takes no more in, since a resent line can't join its run.
pub fn Intake.end_for_mismatch(edit self) { @end = :mismatched }

type Request = finish | give_up

fn Intake.note_signal(edit self) -> Request {
  now = Clock.monotonic()
  if @first_signal is some(first) {
    return if now - first < echo_time { :finish } else { :give_up }
  }

  Log.line("sweeps: stopping once what's held is stored; signal again to give up on it")
  @first_signal = now
  if @end is none { @end = :signaled }
  :finish
}

fn Intake.keep_reading(edit self) {
  while tasks.yield_now() { @read_once() }
}

// Waits for some input. If none can be taken, it waits to be canceled.
fn Intake.read_once(edit self) {
  // Whatever is read goes into the backlog, and only the real end of the input counts as finished.
  claim Stdin.read.calls.size <= 1
  claim every Stdin.read(_) returned answer {
    if answer is :ok(bytes) { @backlog.received == old @backlog.received + bytes }
  }

  claim Stdin.read returned :ok(_) or @backlog.received == old @backlog.received
  claim if @end is :finished { (old @end) is :finished or Stdin.read returned :closed }

  room = @backlog.room()
  if @end is not none or room == 0 {
    _ = tasks.sleep(forever)
    return
  }

  match Stdin.read(room) {
    :ok(bytes) => {
      if bytes.size > room { panic("standard input gave more than was asked for") }
      @backlog.add(bytes)
    }
    :closed => @end = :finished
    :failed(reason) => @end = :unreadable(reason)
    :malformed => @end = :unreadable(:other)
    :timed_out | :canceled => {}
  }
}
