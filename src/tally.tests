type Position = Int where 0 <= it < 6

// The lists are named by their positions.
fn tally_of(votes: [(Trust, Severity)], tied: [(Position, Position)]) -> Tally {
  var ties = Ties()
  for (list, other) in tied { ties.add("{list}", "{other}") }
  named =
    List.filled_by(votes.size, i => Vote { list: "{i}", trust: votes[i].0, severity: votes[i].1 })
  Tally(named, ties)
}

fn verdict_of(votes: [(Trust, Severity)], tied: [(Position, Position)] = []) -> Severity {
  tally_of(votes, tied).verdict()
}

test "a block takes one fully trusted list, or several that agree" {
  expect verdict_of([]) == :allow
  expect verdict_of([(100, :suspend)]) == :suspend
  expect verdict_of([(60, :suspend), (40, :suspend)]) == :suspend
  expect verdict_of([(60, :suspend), (39, :suspend), (100, :allow)]) == :allow
}

test "lists that differ agree on the milder block" {
  expect verdict_of([(60, :suspend), (40, :silence)]) == :silence
}

test "copies count as the most trusted of them" {
  expect verdict_of([(60, :suspend), (60, :suspend)], tied: [(0, 1)]) == :allow
  expect verdict_of([(10, :suspend), (60, :suspend), (40, :suspend)], tied: [(0, 1)]) == :suspend
}

test "a copy that's harsher than its original doesn't borrow the original's trust" {
  expect verdict_of([(100, :silence), (10, :suspend)], tied: [(0, 1)]) == :silence
}

test "a copy of a copy is no second opinion" {
  votes: List<(Trust, Severity)> = [(60, :suspend), (60, :suspend), (0, :allow), (0, :allow)]
  expect verdict_of(votes, tied: [(0, 2), (1, 3)]) == :suspend
  expect verdict_of(votes, tied: [(0, 2), (1, 3), (2, 3)]) == :allow
}

// The model walks out from each vote, and adds the best trust in each cluster that it finds.
test "support agrees with a plain model" (
  votes: [(Trust, Severity); 6],
  tied: [(Position, Position)],
) {
  var seen = Set<Int>(), total = 0
  for first in 0..6 {
    var waiting: List<Int> = [first], best = 0
    while waiting.pop() is some(at) {
      if not seen.add(at) { continue }
      if votes[at].1 is not :allow { best = max(best, votes[at].0) }
      for (list, other) in tied {
        if list == at { waiting.push(other) }
        if other == at { waiting.push(list) }
      }
    }

    total += best
  }

  expect tally_of(votes, tied).support(:silence) == total
}
