// Why a mirror gets tied, why `opinions` ends with each list's nearest entry, and why the votes
// that count are separate.
part of lists

// **Mirrors.** Two lists that are given the same edition end up tied. Only the prover uses this.
pub fn mirror_is_tied(
  edit lists: Lists,
  list: ListName,
  mirror: ListName,
  edition: Edition,
) -> Bool {
  require list != mirror and edition.entries.size > 0
  claim if succeeds { result }

  _ = lists.replace_edition(list, edition)
  _ = lists.replace_edition(mirror, edition)
  spec domains = edition.entries.keys()
  prove every domain in domains { lists.entry(list, domain) is not none }
  lists.ties.has(mirror, list)
}

// What a list says by its entries for `domains[from..]`, of which the nearest comes first.
spec fn Lists.opinion(self, list: ListName, domains: [Domain], from: Int) -> Severity? {
  decreases domains.size - from
  claim if from >= 0 {
    (result is none) == every at in from..domains.size { not @ever_had(list, domains[at]) }
  }

  claim if from >= 0 and result is some(severity) {
    (severity is :allow and every at in from..domains.size { @entry(list, domains[at]) is none })
      or any at in from..domains.size {
        @entry(list, domains[at]) == severity
          and every nearer in from..at { @entry(list, domains[nearer]) is none }
      }
  }

  domain = try domains.get(from)
  wider = @opinion(list, domains, from + 1)
  if @ever_had(list, domain) { @entry(list, domain) else wider else :allow } else { wider }
}

// Whether a layer has what the first of these lists say on its domain, and no other list covers it.
spec fn Lists.is_told_by(self, layer: Layer, voters: [ListName]) -> Bool {
  layer.severities.size <= voters.size
    and (every at, severity in layer.severities { @says(voters[at], layer.domain, severity) })
    and every list: ListName {
      if @ever_covered(list, layer.domain) { voters[..layer.severities.size].has(list) }
    }
}

proof fn opinion_is_said(lists: Lists, list: ListName, name: Domain, domains: [Domain], at: Int) {
  require 0 <= at < domains.size
  require every domain: Domain { domains.has(domain) == covers(domain, name) }
  require every j in 0..domains.size {
    every i in 0..j { domains[i].size > domains[j].size }
  }

  claim (lists.opinion(list, domains, at) is not none) == lists.ever_covered(list, domains[at])
  claim if lists.opinion(list, domains, at) is some(severity) {
    lists.says(list, domains[at], severity)
  }

  prove every wider in at..domains.size { covers(domains[wider], domains[at]) }
  prove every domain: Domain {
    if covers(domain, domains[at]) { covers(domain, name) and domain.size <= domains[at].size }
  } by {
    covering_carries_down(domain, domains[at], name)
  }
}

proof fn backers_are_separate(
  lists: Lists,
  tally: Tally,
  name: Domain,
  severity: Severity,
  end: Int,
) {
  require lists.ties.are_mutual(), tally.is_grouped_by(lists.ties), 0 <= end <= tally.votes.size
  require every vote in tally.votes {
    if vote.backs(severity) { lists.stands_behind(vote, name, severity) }
  }

  require every later, vote in tally.votes {
    every at in 0..later { tally.votes[at].list != vote.list }
  }

  claim lists.are_separate_backers(tally.backers(severity, end), name, severity)

  if end > 0 {
    backers_are_separate(lists, tally, name, severity, end - 1)
    last = tally.votes[end - 1]
    if tally.counts(end - 1, severity) {
      prove every at in 0..end - 1 {
        if tally.counts(at, severity) { not lists.ties.has(tally.votes[at].list, last.list) }
      }
    }
  }
}
