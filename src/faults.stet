// Errors that the operator injects, to rehearse a failure on a healthy disk.
import io
import system { FsError }

// Making a piece, writing up to 1 MiB of pages, and each of a batch's three flushes.
pub type Step = create | write | flush

pub table Kind | reason: FsError {
  io           | :other
  full         | :full
  denied       | :denied
}

// Fails the `first` to the `last` time that a step is taken, counting from 1 in each writer.
pub data Fault { step: Step, first: Int, last: Int, kind: Kind }

pub Fault is Shown {
  fn text(self) -> Text { "{@step.name}:{@first}-{@last}:{@kind.name}" }
}

pub Fault is FromText {
  misfit = "must look like flush:3, write:2-5:full or create:1-:denied"

  fn read(text: Str) -> Fault? {
    (step, some(rest)) = text.cut(':') else return none
    (range, kind) = rest.cut(':')
    (from, to) = range.cut('-')
    first = try from.parse_digits(10)
    last = if to == "" { Int.max_value() } else { try (to else from).parse_digits(10) }
    if not (1 <= first <= last) { return none }
    Fault { step: try Step.from_name(step), first, last, kind: try Kind.from_name(kind else "io") }
  }
}

pub type Faults { planned: List<Fault>, counts: Map<Step, Int> = Map() }

pub fn Faults.new(planned: [Fault]) -> Faults { Faults { planned: copy planned } }

// Call this before each step. It fails as the real step would.
pub fn Faults.check(edit self, step: Step, path: Path) {
  @counts.increment(step)
  count = @counts.get(step) else panic("it was just counted")
  for fault in @planned {
    if fault.step == step and fault.first <= count <= fault.last {
      Log.line("sweeps: injecting an error into {step.name} {count}")
      fail io.error(path, fault.kind.reason)
    }
  }
}
