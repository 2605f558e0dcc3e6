// The lists are named by their positions.
fn verdict_of(votes: [(Trust, Severity)], tied: [(Int, Int)] = []) -> Severity {
  var ties = Ties()
  for (list, other) in tied { ties.add("{list}", "{other}") }
  named =
    List.filled_by(votes.size, i => Vote { list: "{i}", trust: votes[i].0, severity: votes[i].1 })
  Tally(named, ties).verdict()
}

test "a block takes one fully trusted list, or several that agree" {
  expect verdict_of([]) == :allow
  expect verdict_of([(100, :suspend)]) == :suspend
  expect verdict_of([(60, :suspend), (40, :suspend)]) == :suspend
  expect verdict_of([(60, :suspend), (39, :suspend), (100, :allow)]) == :allow
}

test "lists that differ agree on the milder block" {
  expect verdict_of([(60, :suspend), (40, :silence)]) == :silence
}

test "copies count as the most trusted of them" {
  expect verdict_of([(60, :suspend), (60, :suspend)], tied: [(0, 1)]) == :allow
  expect verdict_of([(10, :suspend), (60, :suspend), (40, :suspend)], tied: [(0, 1)]) == :suspend
}

test "a copy that's harsher than its original doesn't borrow the original's trust" {
  expect verdict_of([(100, :silence), (10, :suspend)], tied: [(0, 1)]) == :silence
}

test "a copy of a copy is no second opinion" {
  votes: List<(Trust, Severity)> = [(60, :suspend), (60, :suspend), (0, :allow), (0, :allow)]
  expect verdict_of(votes, tied: [(0, 2), (1, 3)]) == :suspend
  expect verdict_of(votes, tied: [(0, 2), (1, 3), (2, 3)]) == :allow
}
