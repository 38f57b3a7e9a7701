// These tests run the writer with a standard output that fails partway, which main's can't.
import sim
import sockets { FakeSignals, Signals }
import system { Disk, FakeDisk, FakeLog, FakeStdin }
import ./faults { Fault }
import ./replay
import ./survey
import ./versions { Versions }

// Takes `room` bytes and fails. It then works again, as a log does once its disk has been cleared.
// The write that fails takes `delay`.
shared type FlakyOutput {
  room: Int = 0,
  delay: Duration = 0s,
  taken: List<u8> = [],
  has_failed: Bool = false,
}

FlakyOutput is Stdout {
  fn write(edit self, data: [u8]) { @taken.extend(data) }
  fn flush(self) -> Stdout.flush { :done }

  fn write_unbuffered(edit self, data: [u8], _more_ms: Int) -> Stdout.write_unbuffered {
    if @has_failed or @taken.size + data.size <= @room {
      @taken.extend(data)
      return :done
    }

    @taken.extend(data[..@room - @taken.size])
    @has_failed = true
    Sim.delay(@delay.ms())
    :failed(:full)
  }
}

with Fs, Disk, FileInfo, FileControl = FakeDisk.new()
with Stdin = FakeStdin.new([]), Stdout = FlakyOutput {}, Signals = FakeSignals.new()
with Log = FakeLog.new()

// Runs a writer that has no patience. Returns its exit code.
fn write_through(outage: Fault) -> u8 {
  io.make_folders("a")
  opened = Store.open(["a"], store.Options { patience: 0s, time_limit: 1m, injected: [outage] })
  run(opened, 100, 1s)
}

fn taken_in() -> Text {
  var text = ""
  for call in Stdin.read.calls {
    if call.result is some(:ok(bytes)) { text.add(bytes.utf8_lossy()) }
  }

  text
}

fn stored_lines() -> Text {
  var text = ""
  for stored in survey.of(["a"]).runs {
    main = Versions.of(stored).main
    _ = replay.replay(main, event => if event is :lines(lines) { text.add(lines.utf8_lossy()) })
  }

  text
}

test "whenever storage and output fail, each line that's taken in is stored or handed back" (
  gaps: [u8; 4],
  has_partial: Bool,
  room: u8,
  good_flushes: u8,
  bad_flushes: u8,
) {
  var lines = List<Text>(), time = 0s
  for index, gap in gaps {
    lines.push("{index}\n")
    time += 600ms * Int(gap % 3)
    Stdin.after(time, lines[index])
  }

  if has_partial { Stdin.after(time, "9") }
  Stdout.room = Int(room % 64)
  first = 1 + Int(good_flushes % 8)
  code = write_through(Fault { step: :flush, first, last: first + Int(bad_flushes % 8), kind: :io })

  stored = stored_lines()
  output = Stdout.taken.utf8_lossy()
  expect lines.join("").starts_with(stored)
  for line in lines.filter(line => taken_in().contains(line)) {
    expect stored.contains(line) or (code == 3 and output.contains("unconfirmed {line}"))
  }

  if code != 3 { expect stored == lines.join("") }
}

test "wherever the hand-back breaks off, nothing more is printed, and every line is stored" {
  Stdin.after(0s, "1\n")
  Stdin.after(2s, "2\n3")
  Stdout.room = each(0.."unconfirmed 1\n".size)
  expect write_through(Fault { step: :create, first: 1, last: 2, kind: :full }) == 1
  expect Stdout.taken == "unconfirmed 1\n"[..Stdout.room].bytes and stored_lines() == "1\n2\n"
}

test "signals during a hand-back that then fails end intake, but don't make it give up" {
  Stdin.after(0s, "1\n")
  Stdin.stays_open = true
  Stdout.delay = 10s
  Signals.after(each(500ms, 3s), :term)
  Signals.after(6s, :int)
  expect write_through(Fault { step: :create, first: 1, last: 2, kind: :full }) == 1
  expect stored_lines() == "1\n"
}

test "a second signal gives up even in the first pause after a failed hand-back" {
  Stdin.after(0s, "1\n")
  Stdin.stays_open = true
  Stdout.delay = 10s
  Signals.after(500ms, :term)
  Signals.after(10_550ms, :term)
  expect write_through(Fault { step: :create, first: 1, last: 1, kind: :full }) == 3
  expect Log.lines.has("sweeps: lines 1 to 1 may be lost") and stored_lines() == ""
}

test "wherever an ack breaks off, the hand-back begins on a new line" {
  Stdin.after(0s, "1\n")
  Stdin.after(2s, "2\n3")
  Stdout.room = each(0.."ack 1\n".size)
  expect write_through(Fault { step: :flush, first: 4, last: 4, kind: :io }) == 3
  expect Stdout.taken.utf8_lossy() == "ack 1"[..Stdout.room] + "\nunconfirmed 2\npartial 3\n"
}

test "with nothing to hand back, no newline follows an ack that broke off" {
  Stdin.after(0s, "1\n")
  Stdout.room = 3
  expect write_through(Fault { step: :flush, first: 9, last: 9, kind: :io }) == 1
  expect Stdout.taken.utf8_lossy() == "ack"
}

test "a new run goes on where the system has no locks" {
  Stdin.after(0s, "1\n")
  Stdout.room = 100
  Disk.lock.answer_next(:failed(each(:unsupported, :denied)))
  expect write_through(Fault { step: :flush, first: 9, last: 9, kind: :io }) == 0
  expect stored_lines() == "1\n"
}
