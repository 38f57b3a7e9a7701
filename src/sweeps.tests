// Describes the sweeps in these lines. A line of "~" stands for a gap.
fn sweeps_in(text: Str) -> List<Text> {
  var tracker = Tracker.new(), found = List<Text>()
  for line in (text + "\n~").lines() {
    closed = if line == "~" { tracker.cut() } else { tracker.add(classify(line)) }
    sweep = closed else continue
    place = "{sweep.first_line}-{sweep.last_line}"
    found.push("{sweep.name else "?"} {place} {sweep.measurements} {sweep.state()}")
  }

  found
}

expect sweeps_in("") == []
expect sweeps_in("begin a b\n1\n\n2\nend") == ["a b 1-5 2 complete"]
expect sweeps_in("begin\n end\t") == [" 1-2 0 complete"]
expect sweeps_in("begin a\nbeginning\nend 3") == ["a 1-3 2 incomplete, with no end"]
expect sweeps_in("1") == ["? 1-1 1 incomplete, with no beginning or end"]
expect sweeps_in("end") == ["? 1-1 0 incomplete, with no beginning"]

expect sweeps_in("begin a\n1\nbegin b\nend")
  == ["a 1-2 1 incomplete, with no end", "b 3-4 0 complete"]

expect sweeps_in("begin a\n1\n~\n2\nend")
  == ["a 1-2 1 incomplete, with no end", "? 3-4 1 incomplete, with no beginning"]

expect classify("end\r") is :end
expect classify("the end") is :measurement and classify("we begin x") is :measurement
