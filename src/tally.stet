// Combines what the lists say about one name, by their trust and their agreement.
import ./copies { Ties }
import ./lists { ListName, Trust }
import ./policy { Severity }

pub const needed_support = 100

// A list that exempts the name, or has dropped it, votes to allow it.
pub data Vote { list: ListName, trust: Trust, severity: Severity }

// A vote to suspend also backs silencing.
pub fn Vote.backs(self, severity: Severity) -> Bool { Int(@severity) >= Int(severity) }

// Votes share a group if they're tied, directly or through other votes on this name. So two lists
// that both import a third are one opinion on its entries, and two on what they found themselves.
pub type Tally { pub readonly votes: List<Vote>, groups: List<Int> } where groups.size == votes.size

pub fn Tally.new(take votes: List<Vote>, ties: Ties) -> Tally {
  claim result.votes == old votes
  claim result.is_grouped_by(ties)

  var groups = List.filled_by(votes.size, index => index)
  for later in 0..votes.size {
    for earlier in 0..later {
      invariant every done in 0..later { joins_ties(votes, ties, groups, done, done) }
      invariant joins_ties(votes, ties, groups, later, earlier)
      invariant joins_only_ties(votes, ties, groups)

      (kept, merged) = (groups[earlier], groups[later])
      if kept != merged and ties.has(votes[earlier].list, votes[later].list) {
        groups = groups.map(group => if group == merged { kept } else { group })
      }
    }
  }

  Tally { votes, groups }
}

// Whether the vote at `index` shares a group with each of the first `count` that it's tied to.
spec fn joins_ties(votes: [Vote], ties: Ties, groups: [Int], index: Int, count: Int) -> Bool {
  0 <= count <= index < votes.size and groups.size == votes.size and every at in 0..count {
    if ties.has(votes[at].list, votes[index].list) { groups[at] == groups[index] }
  }
}

// Whether each vote that's tied to no other has a group to itself.
spec fn joins_only_ties(votes: [Vote], ties: Ties, groups: [Int]) -> Bool {
  groups.size == votes.size and every index in 0..votes.size {
    if is_independent(votes, ties, index) {
      every at in 0..votes.size { (groups[at] == index) == (at == index) }
    }
  }
}

spec fn is_independent(votes: [Vote], ties: Ties, index: Int) -> Bool {
  every at in 0..votes.size { at == index or not are_tied(votes, ties, at, index) }
}

pub spec fn Tally.is_grouped_by(self, ties: Ties) -> Bool {
  joins_only_ties(@votes, ties, @groups)
    and every later in 0..@votes.size { joins_ties(@votes, ties, @groups, later, later) }
}

// Has the same lists vote for these severities instead.
pub fn Tally.recast(edit self, severities: [Severity]) {
  require severities.size == @votes.size
  claim @votes.size == old @votes.size
  claim every at, vote in @votes {
    vote == Vote { ..(old @votes)[at], severity: severities[at] }
  }

  claim every ties: Ties {
    if (old self).is_grouped_by(ties) { @is_grouped_by(ties) }
  }

  for at, severity in severities { @votes[at].severity = severity }
}

// Of a group's votes that back a severity, only the most trusted counts, or the first of equals.
pub fn Tally.counts(self, index: Int, severity: Severity) -> Bool {
  require 0 <= index < @votes.size
  claim result
    == (@votes[index].backs(severity) and every at, rival in @votes {
      if at != index and @groups[at] == @groups[index] and rival.backs(severity) {
        if at < index {
          rival.trust < @votes[index].trust
        } else {
          rival.trust <= @votes[index].trust
        }
      }
    })

  vote = @votes[index]
  for at, rival in @votes {
    outranks = rival.trust > vote.trust or (rival.trust == vote.trust and at < index)
    if outranks and rival.backs(severity) and @groups[at] == @groups[index] { return false }
  }

  vote.backs(severity)
}

pub fn Tally.support(self, severity: Severity) -> Int {
  claim result == range_list(0, @votes.size).sum(index => @weight(index, severity))
  claim result == @backers(severity, @votes.size).sum(vote => vote.trust)

  var total = 0
  for index, vote in @votes {
    invariant total == @backers(severity, index).sum(backer => backer.trust)

    if @counts(index, severity) { total += vote.trust }
  }

  total
}

// The votes that count, among the first `end`.
pub spec fn Tally.backers(self, severity: Severity, end: Int) -> [Vote] {
  claim result.size <= max(end, 0)
  claim every vote in result {
    any index in 0..min(end, @votes.size) { @votes[index] == vote and @counts(index, severity) }
  }

  if not (0 < end <= @votes.size) { return [] }
  earlier = @backers(severity, end - 1)
  if @counts(end - 1, severity) { earlier + [@votes[end - 1]] } else { earlier }
}

spec fn Tally.weight(self, index: Int, severity: Severity) -> Int {
  if 0 <= index < @votes.size and @counts(index, severity) { @votes[index].trust } else { 0 }
}

// The harshest severity that has enough support.
pub fn Tally.verdict(self) -> Severity {
  claim every severity: Severity {
    if severity is not :allow and @support(severity) >= 100 { Int(result) >= Int(severity) }
  }

  claim result is :allow or @support(result) >= 100

  if @support(:suspend) >= needed_support { return :suspend }
  if @support(:silence) >= needed_support { :silence } else { :allow }
}

spec fn are_tied(votes: [Vote], ties: Ties, a: Int, b: Int) -> Bool {
  votes.get(min(a, b)) is some(first)
    and votes.get(max(a, b)) is some(second)
    and ties.has(first.list, second.list)
}

// **No second opinion.** Two votes never both count if their lists are tied, directly or by a chain
// of votes, however long, in which each is tied to the next.
pub proof fn chains_count_once(tally: Tally, ties: Ties, severity: Severity, chain: [Size]) {
  require tally.is_grouped_by(ties), chain.size > 1, chain[0] != chain[chain.size - 1]
  require every index in chain { index < tally.votes.size }
  require every at in 1..chain.size { are_tied(tally.votes, ties, chain[at - 1], chain[at]) }

  claim not (tally.counts(chain[0], severity) and tally.counts(chain[chain.size - 1], severity))

  prove every at in 1..chain.size { tally.groups[chain[at - 1]] == tally.groups[chain[at]] }
}

// **Independent lists add up.** A vote that's tied to no other counts for all that it backs.
pub proof fn independent_votes_count(tally: Tally, ties: Ties, severity: Severity, index: Size) {
  require tally.is_grouped_by(ties),
    index < tally.votes.size,
    is_independent(tally.votes, ties, index)

  claim tally.counts(index, severity) == (Int(tally.votes[index].severity) >= Int(severity))
}
