import cli
import io
import settings
import ./cut
import ./disk
import ./faults { Fault }
import ./piece
import ./reader
import ./resume { Resumed, Wanted }
import ./scanner
import ./survey
import ./store { Store }
import ./trim
import ./writer

// No file is renamed or removed, and only a piece flushes one. Only `trim` opens one again for
// writing, or cuts it.
claim never uses files except [
  files.read,
  io.create_new,
  io.File.write_at,
  io.File.sync,
  io.sync_parent,
  disk.lock_byte,
  cut.shorten,
]

claim never uses cut.shorten except [trim.run]
claim never uses io.File.sync except [piece.Piece.create, piece.Piece.append, piece.copy_labels]
claim never uses io.File.write_at except [piece.Piece.create, piece.Piece.append, piece.copy_labels]

// Stores measurement sweeps, and trusts nothing that a failed flush has covered.
data Sweeps { command: Command }

type Command =
  | write(folders: Folders, Write)  // store the lines of standard input, and acknowledge them
  // print the stored lines, in order, and name the incomplete sweeps
  | read(folders: Folders, Read)
  | report(folders: Folders)  // list the runs, sweeps and pieces, and how much of each is trusted
  | trim(folders: Folders)    // cut each piece down to its trusted length

type Folders = List<cli.File> where it.size > 0

data Write {
  memory: Allowance = Allowance { bytes: 64 << 20 },  // how much unconfirmed input to hold
  linger: Delay = 1s,  // how long a line waits for others to share its flush
  patience: Delay = 5m,  // how long to keep trying while nothing can be stored
  time_limit: TimeLimit = 1m,  // how long one batch may take before that counts as an error
  inject: List<Fault>,  // fail a step on purpose, as in flush:3, write:2-5:full or create:1-:denied
  resume: Wanted?,  // carry on this run, or the last one
  after: Size?,  // the input begins with the resumed run's line N+1
} where (resume is none) == (after is none), "--resume and --after go together"

data Read {
  only_complete: Bool,  // leave out the incomplete sweeps
}

Sweeps is cli.Cli { command as "COMMAND" }

Write is cli.Cli {
  memory as "--memory SIZE"
  linger as "--linger TIME"
  patience as "--patience TIME"
  time_limit as "--time-limit TIME"
  inject as "--inject FAULT"
  resume as "--resume RUN"
  after as "--after N"
}

type Delay = Duration where it >= 0s
type TimeLimit = Duration where it > 0s

data Allowance { bytes: Size }

Allowance is Shown {
  fn text(self) -> Text { "{@bytes}" }
}

Allowance is FromText {
  misfit = "must be a size such as 4096 or 64M"

  fn read(text: Str) -> Allowance? {
    bytes = try Size.of(try settings.SizeBase.binary.parse_size(text))
    if bytes > 0 { Allowance { bytes } } else { none }
  }
}

fn paths_of(folders: Folders) -> List<Path> { folders.map(folder => folder.path()) }

fn write(folders: [Path], options: Write) -> u8 {
  claim result != 0 or writer.run returned 0

  // It makes no call on a file that it can't give up on.
  claim never uses files except [
    disk.list_names,
    disk.create_new,
    disk.sync_parent,
    disk.write_at,
    disk.sync,
    disk.is_at,
    disk.open_folder,
    disk.lock_byte,
    disk.is_byte_locked,
    survey.inspected,
    scanner.read_file,
  ]

  var resumed: Resumed? = none
  if (options.resume, options.after) is (some(wanted), some(after)) {
    resumed = resume.take_over(folders, wanted, after, options.time_limit) catch refusal {
      return io.report(refusal.exit_code, "sweeps: can't resume: {refusal.message}")
    }
  }

  storing = store.Options {
    patience: options.patience,
    time_limit: options.time_limit,
    injected: options.inject,
  }

  var opened = Store.open(folders, storing) catch e { return io.report(2, "sweeps: {e}") }
  if take resumed is some(run) { opened.carry_on(run) }
  writer.run(opened, options.memory.bytes, options.linger)
}

fn main() -> u8 {
  claim not write called or write returned result
  claim before trim.run(_) {
    last cli.read<Sweeps> returned sweeps and sweeps.command is :trim(_)
  }

  sweeps = cli.read<Sweeps>("sweeps") catch e { return cli.report(e) }
  match sweeps.command {
    :write(folders, options) => write(paths_of(folders), options)
    :report(folders) => reader.run(paths_of(folders), :report)
    :trim(folders) => trim.run(paths_of(folders))
    :read(folders, options) => {
      reader.run(
        paths_of(folders),
        if options.only_complete { :complete_sweeps } else { :all_lines },
      )
    }
  }
}
