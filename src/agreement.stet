// Carries a block down from a domain to the names under it. Lists that are separate opinions on the
// domain may count once on such a name, where a list that they're both tied to has a vote as well.
import ./copies { Ties }
import ./domain { Domain }
import ./policy { Severity }
import ./tally { needed_support, Tally }

// What the lists say on a domain above a name. A name's votes begin with those of the lists that
// cover the most, so `severities[n]` is said by the list that casts the name's vote n.
pub data Layer { domain: Domain, severities: List<Severity> }

// A block that a domain's votes add up to.
pub data Agreement { domain: Domain, severity: Severity, tally: Tally }

// Whether it has 100 support, from lists that all ask for as much in a name's own votes, and is
// harsher than those votes add up to.
pub spec fn Agreement.is_upheld_by(self, own: Tally, ties: Ties) -> Bool {
  @tally.is_grouped_by(ties)
    and @tally.support(@severity) >= 100
    and Int(@severity) > Int(own.verdict())
    and has_voters_of(@tally, own)
    and every at, vote in @tally.votes {
      if Int(vote.severity) >= Int(@severity) { Int(own.votes[at].severity) >= Int(@severity) }
    }
}

pub spec fn Agreement.is_on(self, layer: Layer) -> Bool {
  @domain == layer.domain
    and @tally.votes.size == layer.severities.size
    and every at, vote in @tally.votes { vote.severity == layer.severities[at] }
}

spec fn has_voters_of(wider: Tally, own: Tally) -> Bool {
  wider.votes.size <= own.votes.size and every at, vote in wider.votes {
    vote.list == own.votes[at].list and vote.trust == own.votes[at].trust
  }
}

// A name's own votes, and the nearest of the harshest agreements above it, if that gives more.
pub data Poll { tally: Tally, agreement: Agreement? }

// The widest of `layers` comes first.
pub fn Poll.new(take tally: Tally, layers: [Layer], ties: Ties) -> Poll {
  claim identical(result.tally, old tally)
  claim if result.agreement is some(found) {
    found.is_upheld_by(result.tally, ties) and any layer in layers { found.is_on(layer) }
  }

  var agreement: Agreement? = none, harshest = tally.verdict(), wider = Tally([], ties)
  for Layer { domain, severities } in reverse layers {
    invariant wider.is_grouped_by(ties) and has_voters_of(wider, tally)
    invariant Int(harshest) >= Int(tally.verdict())
    invariant if agreement is some(found) {
      found.is_upheld_by(tally, ties) and any layer in layers { found.is_on(layer) }
    }

    if harshest is :suspend { break }

    // Support can only be lost to a tie through a new voter.
    voters = severities.size
    if voters == tally.votes.size { continue }

    // Looking up the ties is slow, and a name can have a hundred layers.
    if voters != wider.votes.size { wider = Tally(tally.votes[..voters], ties) }
    wider.recast(severities)
    for severity in [Severity.suspend, :silence] {
      invariant Int(harshest) >= Int(tally.verdict())
      invariant if agreement is some(found) {
        found.is_upheld_by(tally, ties) and any layer in layers { found.is_on(layer) }
      }

      if Int(severity) > Int(harshest) and carries(wider, tally, severity) {
        harshest = severity
        agreement = Agreement { domain, severity, tally: wider }
      }
    }
  }

  Poll { tally, agreement }
}

// Whether a wider domain's votes add up to a block, and none that backs it asks for less on the
// name.
fn carries(wider: Tally, own: Tally, block: Severity) -> Bool {
  var trust = 0
  for at, vote in wider.votes {
    if not vote.backs(block) { continue }
    if not own.votes[at].backs(block) { return false }
    trust += vote.trust
  }

  // The plain sum is much quicker, and usually settles it.
  trust >= needed_support and wider.support(block) >= needed_support
}

pub fn Poll.verdict(self) -> Severity { @agreement?.severity else @tally.verdict() }
