// Combines what the lists say about one name, by their trust and their agreement.
import ./copies { Ties }
import ./lists { ListName, Trust }
import ./policy { Severity }

pub const needed_support = 100

// A list that exempts the name, or has dropped it, votes to allow it.
pub data Vote { list: ListName, trust: Trust, severity: Severity }

// A vote to suspend also backs silencing.
pub fn Vote.backs(self, severity: Severity) -> Bool { Int(@severity) >= Int(severity) }

// Votes share a group if they're tied, directly or through other votes on this name. So two lists
// that both import a third are one opinion on its entries, and two on what they found themselves.
pub type Tally { pub readonly votes: List<Vote>, groups: List<Int> } where groups.size == votes.size

pub fn Tally.new(take votes: List<Vote>, ties: Ties) -> Tally {
  var groups = List.filled_by(votes.size, index => index)
  for later in 0..votes.size {
    for earlier in 0..later {
      (kept, merged) = (groups[earlier], groups[later])
      if kept != merged and ties.has(votes[earlier].list, votes[later].list) {
        groups = groups.map(group => if group == merged { kept } else { group })
      }
    }
  }

  Tally { votes, groups }
}

// Of a group's votes that back a severity, only the most trusted counts, or the first of equals.
pub fn Tally.counts(self, index: Int, severity: Severity) -> Bool {
  require 0 <= index < @votes.size

  vote = @votes[index]
  for at, rival in @votes {
    outranks = rival.trust > vote.trust or (rival.trust == vote.trust and at < index)
    if outranks and rival.backs(severity) and @groups[at] == @groups[index] { return false }
  }

  vote.backs(severity)
}

pub fn Tally.support(self, severity: Severity) -> Int {
  var total = 0
  for index, vote in @votes {
    if @counts(index, severity) { total += vote.trust }
  }

  total
}

// The harshest severity that has enough support.
pub fn Tally.verdict(self) -> Severity {
  if @support(:suspend) >= needed_support { return :suspend }
  if @support(:silence) >= needed_support { :silence } else { :allow }
}
