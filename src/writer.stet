// The write command: gathers a batch, stores it, acknowledges it, and starts again.
import io
import sockets { SignalQueue }
import ./backlog { Backlog, end_of, is_batch_of }
import ./carrying { is_line_start }
import ./intake { Intake }
import ./resent { Cause, Mismatch }
import ./store { Store }

// How many bytes of short lines to gather before handing them back.
const print_size = 1 << 16

type Writer {
  intake: Intake,
  store: Store,
  // The N of `--after`, or 0. Acks and messages count on from it to the end. The store's
  // `origin.lines` is the same at first, but changes if the held lines become a new run.
  resumed_after: Int,
  mismatch: Cause? = none,  // why the line after the oldest batch can't join the run
  has_lost_acks: Bool = false,
  has_failed_to_hand_back: Bool = false,
  last_ack: ProofOnly<Size> = proof_only(0),  // how many lines of input the latest `ack` covers
}

// The number of the last line that's confirmed, as acks and messages count it.
fn Writer.confirmed_line(self) -> Int { @resumed_after + @intake.backlog.confirmed_lines }

// Whether the caller has been told of every confirmed line, unless that has become impossible.
spec fn Writer.is_up_to_date(self) -> Bool {
  @has_lost_acks or @last_ack == @intake.backlog.confirmed_lines
}

// Whether intake has ended, and every whole line that it took in is stored, up to any mismatch.
spec fn Writer.is_done(self) -> Bool {
  @intake.end is not none
    and (@mismatch is not none
      or @intake.backlog.has_no_line_after(@intake.backlog.confirmed_bytes))
}

// Whether all that it holds now has been printed.
spec fn Writer.has_handed_back(self) -> Bool {
  any hand_back(backlog, _) returned _ { identical(backlog, @intake.backlog) }
}

// Returns the exit code.
pub fn run(take store: Store, allowance: Size, linger: Duration) -> u8 {
  claim never uses Backlog.confirm except [Writer.commit]
  claim never uses Writer.acknowledge except [Writer.commit]
  claim never uses Backlog.add except [Intake.read_once]
  claim never uses Stdin except [Intake.read_once]
  claim Writer.work returned result

  var writer = Writer {
    intake: Intake.new(allowance),
    resumed_after: store.run.origin.lines,
    store,
  }

  sockets.receive_signals([:int, :term, :hup], signals => writer.work(linger, signals))
}

// Signals are still caught during the hand-back, so that one can't discard what's left of it.
fn Writer.work(edit self, linger: Duration, signals: SignalQueue) -> u8 {
  proved require @is_up_to_date() and not @has_failed_to_hand_back

  // Exit code 0 means that the input was read to its end, and all of it is stored and acknowledged.
  claim if result == 0 {
    @intake.end is :finished
      and not @has_lost_acks
      and @intake.backlog.confirmed_bytes == @intake.backlog.received.size
      and @last_ack == @intake.backlog.received.count(byte => byte == '\n')
  }

  // Short of giving up or a line that differs, it stores every whole line.
  claim result == 3 or (@is_done() and (@mismatch is none) == (result != 2))

  // However it ends, what it still holds is handed back, unless standard output fails.
  claim @has_handed_back() or hand_back failed _

  // Short of a second signal, it never ends with the only copy of a whole line.
  claim Store.put failed :canceled
    or Store.compare failed :canceled
    or Store.keep_trying failed :canceled
    or @has_handed_back()
    or @intake.backlog.has_no_line_after(@intake.backlog.confirmed_bytes)

  // What followed a hand-back that broke off could be taken for more of it.
  claim before io.write_stdout(_) { hand_back never failed }

  @record(linger, signals) catch e {
    @try_to_hand_back()
    if e is :canceled or not @has_only_copy() { return @give_up(e.message) }
    @keep_trying(linger, signals) catch later { return @give_up(later.message) }
  }

  @try_to_hand_back()
  if @has_only_copy() {
    @store_as_new_run(linger, signals) catch e { return @give_up(e.message) }
  }

  if @mismatch is :unreadable { return @give_up("the stored lines can't be read") }
  if @mismatch is :differs { return 2 }
  if @complaint() is some(message) { io.report(1, "sweeps: {message}") } else { 0 }
}

// Whether it holds a whole line that it couldn't hand back.
fn Writer.has_only_copy(self) -> Bool {
  @has_failed_to_hand_back and @intake.backlog.held_lines() > 0
}

// Goes on with the run, in silence and with no end to its patience. If another writer has taken the
// run over, it goes on with a new one.
fn Writer.keep_trying(edit self, linger: Duration, signals: SignalQueue) {
  spec cant_mismatch = (old @mismatch) is none and not old @store.is_resumed()
  claim @has_lost_acks and @has_failed_to_hand_back == old @has_failed_to_hand_back
  claim if succeeds { @is_done() }
  claim if cant_mismatch { @mismatch is none }
  claim if fails {
    Store.put failed :canceled
      or Store.compare failed :canceled
      or Store.keep_trying failed :canceled
  }

  @has_lost_acks = true
  @intake.catch_up(signals)
  loop {
    invariant @has_lost_acks and @has_failed_to_hand_back == old @has_failed_to_hand_back
    invariant if cant_mismatch { @mismatch is none and not @store.is_resumed() }

    @intake.during(signals, () => @store.keep_trying())
    @record(linger, signals) catch :taken_over {
      @start_new_run()
      continue
    }

    return
  }
}

// For lines that can neither join the resumed run nor be handed back.
fn Writer.store_as_new_run(edit self, linger: Duration, signals: SignalQueue) {
  proved require @is_up_to_date()
  claim if succeeds { @is_up_to_date() and @is_done() and @mismatch is none }

  @start_new_run()
  @keep_trying(linger, signals)
}

fn Writer.start_new_run(edit self) {
  @mismatch = none
  @store.start_new_run(@intake.backlog.confirmed_bytes, @intake.backlog.confirmed_lines)
}

fn Writer.give_up(self, reason: LogLine) -> u8 {
  confirmed = @confirmed_line()
  if @has_only_copy() {
    last = confirmed + @intake.backlog.held_lines()
    Log.line("sweeps: lines {confirmed + 1} to {last} may be lost")
  }

  @say_how_to_resume()
  io.report(3, "sweeps: stopped after line {confirmed}: {reason}")
}

// This counts within the run that it's storing to now, unlike the other messages.
fn Writer.say_how_to_resume(self) {
  name = @store.run.lock.run.name()
  after = @store.run.origin.lines + @intake.backlog.confirmed_lines
  Log.line("sweeps: to carry on, send the rest with --resume {name} --after {after}")
  if not @store.run.has_piece {
    Log.line("sweeps: if that's refused because the run has no piece, leave those options out")
  }
}

fn Writer.record(edit self, linger: Duration, signals: SignalQueue) {
  proved require @is_up_to_date()
  claim if succeeds { @is_up_to_date() and @is_done() }
  claim if fails :canceled { Store.put failed :canceled or Store.compare failed :canceled }
  claim if old @has_lost_acks { @has_lost_acks }
  claim if (old @mismatch) is none and not old @store.is_resumed() {
    @mismatch is none and not @store.is_resumed()
  }

  claim if old @store.is_persistent() { never fails :out_of_patience }

  loop {
    invariant if old @has_lost_acks { @has_lost_acks }
    invariant if (old @mismatch) is none and not old @store.is_resumed() {
      @mismatch is none and not @store.is_resumed()
    }

    @intake.gather(linger, signals)
    if @mismatch is none and @store.run.is_comparing() { @compare(signals) }
    if @commit(signals) is :last { return }
  }
}

// If a line of the next batch doesn't match the run, the batch ends before it, and so does intake.
fn Writer.compare(edit self, signals: SignalQueue) {
  mismatch = @find_mismatch(signals) else return
  @intake.end_for_mismatch()
  @intake.backlog.split_oldest(mismatch.at)
  @mismatch = mismatch.cause
  if mismatch.cause is :differs {
    line = @confirmed_line() + @intake.backlog.batches[0].bytes.count(byte => byte == '\n') + 1
    Log.line("sweeps: line {line} differs from the one that the run holds")
  }
}

// Its share of the batch ends with it, so that the batch can then be split without a copy.
fn Writer.find_mismatch(edit self, signals: SignalQueue) -> Mismatch? {
  batch = @intake.backlog.next_batch()
  var mismatch: Mismatch? = none
  @intake.during(signals, () => { mismatch = @store.compare(batch) })
  mismatch
}

type Committed = last | more_to_come

fn Writer.commit(edit self, signals: SignalQueue) -> Committed {
  proved require @is_up_to_date()
  claim @is_up_to_date() and @store.is_resumed() == old @store.is_resumed()
  claim if old @has_lost_acks { @has_lost_acks }
  claim if succeeds and result is :last { @is_done() }

  // Memory is released, and lines are acknowledged, only once their batch is durable.
  claim before Backlog.confirm(backlog) {
    last Store.put(_, stored, _) returned _ and backlog.batches.first() == stored
  }

  // Each batch is the input's next bytes, and the run is marked as ended only with its last.
  claim before Store.put(_, batch, is_last) {
    batch.start == old @intake.backlog.confirmed_bytes
      and is_batch_of(batch, old @intake.backlog.received)
      and (not is_last
        or ((old @intake.end) is not none
          and ((old @mismatch) is not none
            or (old @intake.backlog).has_no_line_after(end_of(batch)))))
  }

  claim before Writer.acknowledge(writer, lines, _) {
    Backlog.confirm returned _ and lines == writer.intake.backlog.confirmed_lines
  }

  batch = @intake.backlog.next_batch()
  is_last =
    @intake.end is not none and (@mismatch is not none or @intake.backlog.is_on_last_batch())
  @intake.during(signals, () => @store.put(batch, is_last))
  @intake.backlog.confirm()
  if not batch.bytes.is_empty() { @acknowledge(@intake.backlog.confirmed_lines, signals) }
  if is_last { :last } else { :more_to_come }
}

// Measurements are still worth storing when nobody hears of it, so lost output doesn't end the run.
fn Writer.acknowledge(edit self, lines: Size, signals: SignalQueue) {
  claim @has_lost_acks or io.write_stdout("ack {@resumed_after + @last_ack}\n".bytes) returned _

  if @has_lost_acks { return }
  @last_ack = proof_only(lines)
  line = @resumed_after + lines
  @intake.during(signals, () => io.write_stdout("ack {line}\n")) catch e {
    Log.line("sweeps: can't acknowledge line {line}: {e}")
    @has_lost_acks = true
  }
}

// How these bytes look when they're handed back.
spec fn marked(bytes: [u8]) -> [u8] {
  decreases bytes.size

  if bytes.is_empty() { return [] }
  end = bytes.find('\n') else return "partial ".bytes + bytes + ['\n']
  "unconfirmed ".bytes + bytes[..end + 1] + marked(bytes[end + 1..])
}

proof fn marked_in_parts(bytes: [u8], at: Int) {
  require 0 <= at <= bytes.size, is_line_start(bytes, at)
  decreases at
  claim marked(bytes) == marked(bytes[..at]) + marked(bytes[at..])

  if at > 0 and bytes.find('\n') is some(end) { marked_in_parts(bytes[end + 1..], at - end - 1) }
}

fn Writer.try_to_hand_back(edit self) {
  if @has_failed_to_hand_back { return }
  hand_back(@intake.backlog, @has_lost_acks) catch e {
    Log.line("sweeps: can't hand back the unconfirmed lines: {e}")
    @has_failed_to_hand_back = true
  }
}

// Prints whatever is still in memory, so that the caller can keep it some other way. An `ack`
// that failed may have left part of a line, which mustn't hide the first of these.
fn hand_back(backlog: Backlog, follows_failed_ack: Bool) {
  spec lead = (if follows_failed_ack and not backlog.is_empty() { "\n" } else { "" }).bytes
  claim if succeeds { io.printed() == lead + marked(backlog.unconfirmed()) }
  claim if fails { io.write_stdout failed _ }

  if follows_failed_ack and not backlog.is_empty() { io.write_stdout("\n") }
  for index, batch in backlog.batches {
    spec start = backlog.batches.get(index)?.start else backlog.received.size - backlog.waiting.size

    invariant io.printed() is some(out)
      and out + marked(backlog.received[start..]) == lead + marked(backlog.unconfirmed())

    proof marked_in_parts(backlog.received[batch.start..], batch.bytes.size)
    print_unconfirmed(batch.bytes.value)
  }

  print_unconfirmed(backlog.waiting)
}

fn print_unconfirmed(bytes: [u8]) {
  claim if succeeds { io.printed() == marked(bytes) }
  claim if fails { io.write_stdout failed _ }

  var rest = bytes, output = List<u8>()
  while not rest.is_empty() {
    invariant io.printed() is some(out) and out + output + marked(rest) == marked(bytes)
    invariant output.is_empty() or not rest.is_empty()

    (line, after) = rest.cut('\n')
    output.extend(if after is none { "partial " } else { "unconfirmed " })
    if line.size < print_size {
      output.extend(line)
    } else {
      // A copy of a long line could take as much memory as the whole allowance.
      io.write_stdout(output)
      io.write_stdout(line)
      output.clear()
    }

    output.push('\n')
    rest = after else []
    if output.size >= print_size or rest.is_empty() {
      io.write_stdout(output)
      output.clear()
    }
  }
}

// What went wrong in a run that stored every whole line.
fn Writer.complaint(self) -> LogLine? {
  next_line = @confirmed_line() + 1
  match @intake.end else panic("the run goes on until its input ends") {
    :signaled => "a signal ended the run before line {next_line}"
    :mismatched => "the lines that couldn't be handed back are stored as a new run"
    :line_too_long => "line {next_line} is longer than the memory allowance"
    :unreadable(reason) => "can't read line {next_line}: {reason}"
    :finished if not @intake.backlog.waiting.is_empty() => "the input ends inside line {next_line}"
    :finished if @has_lost_acks => "every line is stored, but acknowledgments were lost"
    :finished => none
  }
}
