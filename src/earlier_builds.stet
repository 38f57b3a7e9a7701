// Every special case for runs that an earlier build stored. Its labels have no stint, so they don't
// say which pieces a resume had seen. It also numbered a resume's pieces on from the highest that
// it found, so a folder that it went without may have another piece with the same name.
import ./blocks { Label, block_size, page_capacity }
import ./scanner { Scanner, Span, Unreadable }
import ./survey { Found }
import ./version { Version }

// Whether an earlier build may have made this piece as it resumed the run.
fn may_be_from_resume(label: Label) -> Bool { label.stint.first == 0 and label.id.number > 1 }

// Of the files that have one name, the one whose label goes furthest is read first, since the
// others may be failed tries and not copies of it.
pub fn rank(label: Label?) -> Int { -(label?.end else 0) }

// The files that may be either copies of a piece or other pieces with its name.
pub fn namesakes(main: Version) -> List<Span> {
  var spans = List<Span>()
  for index, found in main.pieces {
    label = found.label else continue
    if not may_be_from_resume(label) { continue }
    for file in found.files[1..] {
      own = file.label else continue
      limit = min(file.older_end(), main.read_end(index, label))
      if file.made_before is none and own.start < limit {
        spans.push(Span {
          found: Found { id: found.id, label: own, files: [file] },
          label: own,
          limit,
        })
      }
    }
  }

  spans
}

// Whether a namesake has other lines than the run. One that's damaged is taken for a backup.
pub fn is_another_piece(namesake: Span, edit stored: Scanner) -> Bool fails Unreadable {
  from = namesake.label.start
  is_same = stored.includes(namesake, from) catch Unreadable { is_read_error: false, .. } { true }
  not is_same
}

// Whether more of the piece is overruled than its last batch, which is all that a writer overrules.
// If so, a resume that went without a folder may have acknowledged the pages beyond `length`.
pub fn is_contradicted(found: Found, trusted_end: Size, length: Size) -> Bool {
  found.files.any(file => {
    label = file.label else return false
    limit = min(trusted_end, label.end)
    batch_size = (label.end - limit).ceil_div(page_capacity) * block_size
    limit < label.start or length < min(label.length - batch_size, file.size)
  })
}

// Whether the piece's overruled pages have lines that a resume may have acknowledged, and that the
// run lacks. What overrules them may be an older try, and not a rewrite.
pub fn has_own_lines(found: Found, trusted_end: Size, edit stored: Scanner) -> Bool
    fails Unreadable {
  label = found.label else return false
  limit = found.acknowledged_end()
  may_be_from_resume(label)
    and limit > trusted_end
    and not stored.includes(Span { found, label, limit }, trusted_end)
}
