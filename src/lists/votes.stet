// Works out what each list says on a name, and what they ask for between them.
part of lists

pub fn Lists.verdict(self, name: Domain) -> Severity {
  claim Int(result) >= Int(@poll(name).tally.verdict())
  claim result == (@poll(name).agreement?.severity else @poll(name).tally.verdict())
  claim if @ties.are_mutual() and result is not :allow { @agree_on(name, result) }

  poll = @poll(name)
  verdict = poll.verdict()
  spec tally = poll.agreement?.tally else poll.tally
  prove if @ties.are_mutual() {
    @are_separate_backers(tally.backers(verdict, tally.votes.size), name, verdict)
  } by {
    backers_are_separate(self, tally, name, verdict, tally.votes.size)
  }

  verdict
}

// Whether 100 trust is behind a block, from lists that are separate opinions.
pub spec fn Lists.agree_on(self, name: Domain, severity: Severity) -> Bool {
  any backers: List<Vote> {
    @are_separate_backers(backers, name, severity) and backers.sum(vote => vote.trust) >= 100
  }
}

// Whether each of these lists asks for at least this severity, and no two are the same or tied.
spec fn Lists.are_separate_backers(self, votes: [Vote], name: Domain, severity: Severity) -> Bool {
  every index, vote in votes {
    @stands_behind(vote, name, severity) and every at, other in votes {
      at == index or (other.list != vote.list and not @ties.has(other.list, vote.list))
    }
  }
}

// Whether a vote has its list's trust, and that list asks for at least this severity on the name.
spec fn Lists.stands_behind(self, vote: Vote, name: Domain, severity: Severity) -> Bool {
  any said: Severity {
    Int(said) >= Int(severity) and @casts(Vote { ..vote, severity: said }, name)
  }
}

// Each list votes once, by its nearest entry that covers the name.
pub fn Lists.poll(self, name: Domain) -> Poll {
  claim every vote in result.tally.votes { @casts(vote, name) }
  claim every list: ListName {
    result.tally.votes.any(vote => vote.list == list) == @ever_covered(list, name)
  }

  claim every later, vote in result.tally.votes {
    every at in 0..later { result.tally.votes[at].list != vote.list }
  }

  claim result.tally.is_grouped_by(@ties)
  claim if result.agreement is some(agreement) {
    covers(agreement.domain, name) and agreement.is_upheld_by(result.tally, @ties)
  }

  // An agreement has the votes of all the lists that cover its domain, or once did.
  claim if result.agreement is some(agreement) {
    every at, vote in result.tally.votes {
      if at < agreement.tally.votes.size {
        @casts(agreement.tally.votes[at], agreement.domain)
      } else {
        not @ever_covered(vote.list, agreement.domain)
      }
    }
  }

  Opinions { nearest, layers } = @opinions(name)
  votes = nearest.map((list, severity) => {
    subscription = @subscriptions.get(list) else panic("a list's entries are removed with it")
    Vote { list, trust: subscription.trust, severity }
  })

  Poll(Tally(votes, @ties), layers, @ties)
}

// What each list says on a name, and what they say on the way down to it, from the widest domain.
// A layer names no lists. Its severities are those of the first keys of `nearest`, which relies on
// a Map keeping each key where it was first put. So don't sort that map, or remove from it.
data Opinions { nearest: Map<ListName, Severity>, layers: List<Layer> }

fn Lists.opinions(self, name: Domain) -> Opinions {
  claim every list: ListName { result.nearest.has(list) == @ever_covered(list, name) }
  claim every list, severity in result.nearest { @says(list, name, severity) }
  claim every layer in result.layers {
    covers(layer.domain, name) and @is_told_by(layer, result.nearest.keys())
  }

  var nearest = Map<ListName, Severity>(), layers = List<Layer>()
  domains = covering_domains(name)
  for at, domain in reverse domains {
    invariant every list: ListName { nearest.get(list) == @opinion(list, domains, at) }
    invariant every layer in layers {
      covers(layer.domain, name) and @is_told_by(layer, nearest.keys())
    }

    rows = @entries_for(domain)
    if not rows.is_empty() and not nearest.is_empty() {
      // These rows may change the votes, so keep them as they stand on this domain's parent. Their
      // entries may be higher up, but the parent is the nearest domain that has just these votes.
      parent = domains[at + 1]
      layers.push(Layer { domain: parent, severities: nearest.values() })
      prove every list: ListName {
        nearest.has(list) == @ever_covered(list, parent)
          and if nearest.get(list) is some(severity) { @says(list, parent, severity) }
      } by {
        opinion_is_said(self, list, name, domains, at + 1)
      }
    }

    for done, ((_, list), entry) in rows {
      invariant every other: ListName {
        is_done = rows[..done].count(row => row.0.1 == other) > 0
        nearest.get(other) == @opinion(other, domains, if is_done { at } else { at + 1 })
      }

      invariant every layer in layers {
        covers(layer.domain, name) and @is_told_by(layer, nearest.keys())
      }

      match entry {
        :listed(severity) => nearest[list] = severity
        :dropped => if not nearest.has(list) { nearest[list] = :allow }
      }
    }
  }

  Opinions { nearest, layers }
}

pub spec fn Lists.ever_covered(self, list: ListName, name: Domain) -> Bool {
  any domain: Domain { covers(domain, name) and @ever_had(list, domain) }
}

// Whether the list's nearest entry that covers the name has this severity. With none, it allows it.
pub spec fn Lists.says(self, list: ListName, name: Domain, severity: Severity) -> Bool {
  (severity is :allow and @has_no_entry_below(list, name, 0)) or any domain: Domain {
    covers(domain, name)
      and @entry(list, domain) == severity
      and @has_no_entry_below(list, name, domain.size)
  }
}

// Whether none of the list's entries that cover the name is longer than `size`.
spec fn Lists.has_no_entry_below(self, list: ListName, name: Domain, size: Int) -> Bool {
  every domain: Domain {
    if covers(domain, name) and domain.size > size { @entry(list, domain) is none }
  }
}

// Whether a vote has its list's trust, and says what that list does.
pub spec fn Lists.casts(self, vote: Vote, name: Domain) -> Bool {
  @subscriptions.row(vote.list)?.trust == vote.trust and @says(vote.list, name, vote.severity)
}
