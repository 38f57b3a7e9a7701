// Finds the pieces in some folders, reads their labels, and notes what's wrong with any file.
import io
import tasks
import ./blocks { Label, PieceId, RunId, block_size, first_page_at }
import ./disk
import ./earlier_builds

// What's wrong with a file. One damaged label isn't a flaw, since the other stands in for it.
pub type Flaw =
  | unread(io.Error)       // it can't be opened or shows no bytes, so even its size is in doubt
  | partly_read(io.Error)  // its size is known, but a label that wasn't read may be the newer
  | labels_damaged(Path)   // it has pages, and no intact label

pub Flaw is Shown {
  fn text(self) -> LogLine {
    match self {
      :unread(error) | :partly_read(error) => "{error}"
      :labels_damaged(path) => "{path.display()}: both of its labels are damaged"
    }
  }
}

pub fn Flaw.is_read_error(self) -> Bool { self is :unread(_) | :partly_read(_) }

pub data PieceFile {
  id: PieceId,
  folder: Path,
  path: Path,
  made_before: Size? = none,  // as in a LabelCopyId, if it has only the piece's labels
  size: Size = 0,
  label: Label? = none,     // the newer of its intact labels
  other_end: Size? = none,  // how far into the stream the other goes, if that's intact too
  flaw: Flaw? = none,
}

pub fn PieceFile.has_both_labels(self) -> Bool { @other_end is not none }

// How far into the stream all of its intact labels go.
pub fn PieceFile.older_end(self) -> Size { @other_end else @label?.end else 0 }

// A piece may be in several files, if it has been backed up or rescued from a failing disk, or its
// run has been resumed. A page never changes, so any of them can supply one. The label is the
// newest that they have.
pub data Found { id: PieceId, label: Label?, files: List<PieceFile> }

// All of a run's pieces, in the order that they were written. They may branch, so its lines are
// read from a Version.
pub data Run { id: RunId, pieces: List<Found> }

pub data Survey {
  runs: List<Run>,
  folder_errors: List<LogLine>,   // one for each folder that couldn't be listed
  flawed_files: List<PieceFile>,  // in the order that they were listed
}

// Everything that's wrong, folder by folder.
pub fn Survey.problems(self) -> List<LogLine> { @folder_errors + messages_of(@flawed_files) }

// Just what couldn't be read, run by run.
pub fn Survey.read_errors(self) -> List<LogLine> {
  unread = @flawed_files.filter(file => file.flaw?.is_read_error() == true)
  @folder_errors + messages_of(unread.sorted_by(file => file.place()))
}

fn messages_of(files: [PieceFile]) -> List<LogLine> {
  var messages = List<LogLine>()
  for file in files {
    if file.flaw is some(flaw) { messages.push("{flaw}") }
  }

  messages
}

pub fn of(folders: [Path]) -> Survey {
  claim never uses list except [settled_list]

  // Each run has only its own pieces, once each, in the order that they were tried.
  claim every run in result.runs {
    every i, found in run.pieces {
      found.id.run == run.id and (i == 0 or run.pieces[i - 1].id.number < found.id.number)
    }
  }

  // Runs come in the order that they started, and none comes twice.
  claim every i in 1..result.runs.size { is_earlier(result.runs[i - 1].id, result.runs[i].id) }

  var folder_errors = List<LogLine>(), files = settled_list(folders, edit folder_errors)
  for edit file in files { file.inspect() }
  flawed_files = files.filter(file => file.flaw is not none)
  Survey { runs: into_runs(files), folder_errors, flawed_files }
}

// For a writer, which holds the run's lock and has to be able to give up on a disk that hangs. It
// fails if a folder can't be listed.
pub fn of_run(folders: [Path], id: RunId, time_limit: Duration) -> Run? {
  var files = List<PieceFile>()
  for listed in list_all(folders, time_limit) {
    if listed.id.run == id {
      files.push(tasks.limit_waits(time_limit, () => inspected(listed)))
    }
  }

  into_runs(files).first()
}

fn inspected(listed: PieceFile) -> PieceFile {
  disk.on_path(listed.path, () => {
    var file = copy listed
    file.inspect()
    file
  })
}

pub fn list_all(folders: [Path], time_limit: Duration) -> List<PieceFile> {
  var files = List<PieceFile>()
  for folder in folders {
    files.append(tasks.limit_waits(time_limit, () => files_in(folder)))
  }

  files
}

// Files sort by run and then by piece, and a piece's own come before the copies of its labels.
fn PieceFile.place(self) -> (Size, u32, Size, Size, Int) {
  (@id.run.started, @id.run.tag, @id.number, @made_before else 0, earlier_builds.rank(@label))
}

fn into_runs(take files: List<PieceFile>) -> List<Run> {
  files.sort_by(file => file.place())
  var runs = List<Run>()
  spec sorted = files
  for at, file in take files {
    invariant if runs.last() is some(run) { run.pieces.last()?.id == sorted[at - 1].id }

    if runs.last()?.id != file.id.run { runs.push(Run { id: file.id.run, pieces: [] }) }
    edit pieces = runs[runs.size - 1].pieces
    if pieces.last()?.id != file.id { pieces.push(Found { id: file.id, label: none, files: [] }) }
    edit found = pieces[pieces.size - 1]
    found.label = newer(found.label, file.label)
    found.files.push(file)
  }

  runs
}

pub fn Found.longest_size(self) -> Size {
  claim every file in @files { file.size <= result }

  @files.max_by(file => file.size)?.size else 0
}

// How far the piece's lines may have been acknowledged, which takes both labels of one file.
pub fn Found.acknowledged_end(self) -> Size { @files.map(file => file.older_end()).max() else 0 }

// Whether its label can be taken for the newest, or it's known to have none.
pub fn Found.is_label_known(self) -> Bool {
  @files.all(file => match file.flaw {
    none => true
    some(:labels_damaged(_)) => @label is not none
    some(:unread(_) | :partly_read(_)) => false
  })
}

// Whether any copy of its label is flawed or damaged, and so may have been newer than the rest.
pub fn Found.may_hide_label(self) -> Bool {
  @files.any(file => {
    has_pages = file.made_before is none and file.size > first_page_at
    file.flaw is not none or (has_pages and not file.has_both_labels())
  })
}

// Whether a flaw in this file of the piece may hide pages that go beyond `label`, as when that's
// the older label or an old backup's.
pub fn Found.may_hide_pages(self, file: PieceFile, label: Label) -> Bool {
  flaw = file.flaw else return false
  match flaw {
    :unread(_) => true
    :partly_read(_) => @longest_size() > label.length
    :labels_damaged(_) => file.size > label.length
      and @files.all(other => other.label is none or other.size < file.size)
  }
}

// Of two labels of one piece. Either was written only after its pages were flushed.
fn newer(first: Label?, second: Label?) -> Label? {
  (some(a), some(b)) = (first, second) else return first else second
  if (a.end, a.is_last) >= (b.end, b.is_last) { a } else { b }
}

spec fn is_earlier(a: RunId, b: RunId) -> Bool {
  a.started < b.started or (a.started == b.started and a.tag < b.tag)
}

// A live writer may go from one folder to another between their listings, which would look like a
// missing piece. Two listings that agree haven't missed one.
fn settled_list(folders: [Path], edit errors: List<LogLine>) -> List<PieceFile> {
  claim list.calls.size >= 2
  claim every call in list.calls[list.calls.size - 2..] {
    call.result is some(listed) and listed.map(file => file.id) == result.map(file => file.id)
  }

  var files = list(folders, edit errors)
  loop {
    invariant list.calls.last()?.result is some(listed) and identical(listed, files)

    earlier = files.map(file => file.id)
    errors.clear()
    files = list(folders, edit errors)
    if files.map(file => file.id) == earlier { return files }
  }
}

fn list(folders: [Path], edit errors: List<LogLine>) -> List<PieceFile> {
  var files = List<PieceFile>()
  for folder in folders {
    files.append(files_in(folder) catch e {
      errors.push("{e}")
      continue
    })
  }

  files
}

fn files_in(folder: Path) -> List<PieceFile> {
  disk.list_names(folder).filter_map(name => {
    path: Path = "{folder}/{name}"
    if blocks.parse_file_name(name) is some(id) { return PieceFile { id, folder, path } }
    copied = try blocks.parse_label_copy_name(name)
    PieceFile { id: copied.piece, folder, path, made_before: copied.made_before }
  })
}

fn PieceFile.inspect(edit self) {
  claim if io.File.read_exact failed _ { @flaw is some(:unread(_) | :partly_read(_)) }

  @read_labels() catch e {
    @flaw = if @size == 0 { :unread(e) } else { :partly_read(e) }
    return
  }

  // A piece that failed as it was being made has no pages, and may rightly have no label.
  if @label is none and @size > first_page_at { @flaw = :labels_damaged(@path) }
}

// Takes the newer of the intact labels. It fails if either can't be read, since that may be the
// newer, but still takes the other.
fn PieceFile.read_labels(edit self) {
  claim if succeeds { io.File.read_exact never failed }

  file = io.open(@path)

  // A live writer adds labels, then pages, then a label for those. So whether there should be a
  // label goes by the size before they're read, and whether its pages are there by the size after.
  @size = file.size()
  var failure: io.Error? = none
  for at in [0, block_size] {
    block = file.read_exact(at, block_size) catch e {
      failure = e
      continue
    }

    label = blocks.read_label(block else continue, @id) else continue
    if @label is some(first) { @other_end = min(first.end, label.end) }
    @label = newer(@label, label)
  }

  if @label is not none { @size = file.size() }
  if failure is some(e) { fail e }
}
