// Finds the lists that copy each other, and ties them. A tie outlasts the likeness that made it,
// because a mirror that has fallen behind is still a mirror.
part of lists

// Whether a list's latest edition and one that has these domains look like copies.
pub spec fn Lists.resembles(self, list: ListName, domains: [Domain]) -> Bool {
  @subscriptions.row(list) is some(subscription)
    and is_copy(domains.size, subscription.size, @overlap(list, domains))
}

// Whether History finds an earlier edition of a list that looks like this one, which is `pasted`'s.
pub spec fn Lists.once_resembled(self, list: ListName, pasted: ListName, edition: Edition) -> Bool {
  @subscriptions.row(list) is some(latest)
    and @history.has_lookalike(
      pasted,
      edition,
      list,
      latest,
      @overlap(list, edition.entries.keys()),
    )
}

spec fn Lists.overlap(self, list: ListName, domains: [Domain]) -> Int {
  domains.count(domain => @entry(list, domain) is not none)
}

// The other lists that an edition looks like.
pub data Lookalikes {
  latest: List<ListName> = [],   // It looks like their latest edition.
  earlier: List<ListName> = [],  // It only looks like an earlier one.
}

fn Lists.lookalikes(self, list: ListName, edition: Edition) -> Lookalikes {
  claim every other: ListName {
    result.latest.has(other) == (other != list and @resembles(other, edition.entries.keys()))
  }

  claim every other: ListName {
    result.earlier.has(other)
      == (other != list and not result.latest.has(other) and @once_resembled(other, list, edition))
  }

  domains = edition.entries.keys()
  overlaps = @overlaps(list, domains)
  others = @subscriptions.all().keys().filter(other => other != list)
  latest = others.filter(other => @looks_like(other, domains.size, overlaps))
  earlier = others.filter(other => {
    not latest.has(other)
      and @subscriptions.get(other) is some(subscription)
      and @history.has_lookalike(list, edition, other, subscription, overlaps.get(other) else 0)
  })

  Lookalikes { latest, earlier }
}

// Whether a list's latest edition looks like one that has this size and these overlaps.
fn Lists.looks_like(self, list: ListName, size: Size, overlaps: Map<ListName, Int>) -> Bool {
  @subscriptions.get(list) is some(subscription)
    and look_alike(size, subscription.size, common: overlaps.get(list) else 0)
}

// How many of these domains each other list has.
fn Lists.overlaps(self, list: ListName, domains: [Domain]) -> Map<ListName, Int> {
  claim every name: ListName {
    (result.get(name) else 0) == if name == list { 0 } else { @overlap(name, domains) }
  }

  var overlaps = Map<ListName, Int>()
  for done, domain in domains {
    invariant every name: ListName {
      (overlaps.get(name) else 0) == if name == list { 0 } else { @overlap(name, domains[..done]) }
    }

    rows = @entries_for(domain)
    for at, ((_, other), entry) in rows {
      invariant every name: ListName {
        here = if @entry(name, domain) is none {
          0
        } else {
          rows[..at].count(row => row.0.1 == name)
        }

        (overlaps.get(name) else 0)
          == if name == list { 0 } else { @overlap(name, domains[..done]) + here }
      }

      if other != list and entry is :listed(_) { overlaps.increment(other) }
    }
  }

  overlaps
}

pub fn Lists.tie(edit self, list: ListName, other: ListName) {
  @check_pair(list, other)
  @ties.add(list, other)
}

pub fn Lists.untie(edit self, list: ListName, other: ListName) {
  @check_pair(list, other)
  domains = @domains_of(list)
  if @looks_like(other, domains.size, @overlaps(list, domains)) { fail Refusal.still_alike }
  @history.excuse(list, other, @subscription(other).edition)
  @history.excuse(other, list, @subscription(list).edition)
  @ties.remove(list, other)
}

fn Lists.check_pair(self, list: ListName, other: ListName) {
  if not (@subscriptions.has(list) and @subscriptions.has(other)) { fail Refusal.no_such_list }
  if list == other { fail Refusal.same_list }
}
