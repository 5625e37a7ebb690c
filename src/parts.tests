import ./samples

// Returns the moves that each part has.
fn ranges(moves: Int) -> List<(Int, Int)> {
  sheet = samples.job_with(samples.machine(:b), Map.of_pairs([("1", 100.0)]))
  path = samples.parse("0 0 0 0 0 1\n".repeat(moves), sheet)
  split(path).map(part => (part.from, part.to))
}

test ranges {
  1      => [(0, 1)]
  65_536 => [(0, 65_536)]
  65_537 => [(0, 65_536), (65_536, 65_537)]
}
