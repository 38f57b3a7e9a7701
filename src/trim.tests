import ./blocks { RunId, first_page_at }

const id = PieceId { run: RunId { started: 1, tag: 2 }, number: 1 }
const label = Label { id, start: 0, end: 0, length: first_page_at, is_last: false }

test "a writer counts as gone only if the first look saw the piece as it is now" {
  sightings = Map.of_pairs([(id, Sighting { label, writer: :gone })])
  trimmer = Trimmer { sightings, is_all_listed: true }
  found = Found { id, label, files: [] }
  expect trimmer.writer_of(found) == :gone
  expect trimmer.writer_of(Found { ..found, label: each(none, Label { ..label, end: 2 }) })
    == :unknown
  expect trimmer.writer_of(Found { ..found, id: PieceId { ..id, number: 2 } }) == :at_work
}
