// Replaces a list's entries with those of a new edition.
part of lists

// These count dropped entries too. Other changes wait while a list's entries are removed.
const max_entries = 500_000
const max_entries_per_list = 100_000

// How many entries an edition added, changed and dropped, and the lists that it looks like.
pub data Difference {
  added: Int = 0,
  changed: Int = 0,
  dropped: Int = 0,
  lookalikes: Lookalikes = Lookalikes {},
}

pub fn Lists.replace_edition(edit self, list: ListName, edition: Edition) -> Difference {
  // **A copy gets its tie,** and a list that's no copy doesn't.
  claim every other: ListName {
    if succeeds and other != list {
      @ties.has(list, other)
        == ((old @ties).has(list, other)
          or @resembles(other, edition.entries.keys())
          or @once_resembled(other, list, edition))
    }
  }

  // No paste undoes a tie.
  claim every a: ListName {
    every b: ListName {
      if (old @ties).has(a, b) { @ties.has(a, b) }
    }
  }

  claim if (old @ties).are_mutual() { @ties.are_mutual() }

  // The list now has just the edition's entries, and the others say what they did.
  claim if succeeds { @subscriptions.row(list)?.size == edition.entries.size }
  claim @subscriptions.differs_only_at(old @subscriptions, list)
  claim if succeeds {
    @has_edition(list, edition) and @differs_only_in(old self, list)
  }

  previous = @subscription(list)
  @history.record(list, previous.edition + 1, @domains_of(list), edition)
  var difference = @replace_entries(list, edition)
  if @entries.size() > max_entries { fail Refusal.full(max_entries, "entries in all the lists") }
  if @entries.count_by(it => it.list, list) > max_entries_per_list {
    fail Refusal.full(max_entries_per_list, "past and present entries in one list")
  }

  size = edition.entries.size
  @subscriptions.put(list, Subscription { ..previous, edition: previous.edition + 1, size })
  difference.lookalikes = @lookalikes(list, edition)
  @ties.add_all(list, difference.lookalikes.latest + difference.lookalikes.earlier)
  difference
}

fn Lists.replace_entries(edit self, list: ListName, edition: Edition) -> Difference {
  claim @has_edition(list, edition)
  claim @differs_only_in(old self, list)

  var difference = Difference {}
  before = @domains_of(list)
  for at, domain in before {
    invariant every name: Domain {
      @entry(list, name) is none or edition.entries.has(name) or before[at..].has(name)
    }

    if edition.entries.has(domain) { continue }
    @entries.put((domain, list), :dropped)
    difference.dropped += 1
  }

  for domain, severity in edition.entries {
    invariant every name: Domain {
      _rest.has(name) or @entry(list, name) == edition.entries.get(name)
    }

    match @entries.get((domain, list)) {
      some(:listed(earlier)) if earlier == severity => continue
      some(:listed(_)) => difference.changed += 1
      some(:dropped) | none => difference.added += 1
    }

    @entries.put((domain, list), :listed(severity))
  }

  difference
}

spec fn Lists.has_edition(self, list: ListName, edition: Edition) -> Bool {
  every domain: Domain { @entry(list, domain) == edition.entries.get(domain) }
}

// Whether the other lists' entries are as they were, and none of this one's has been forgotten.
spec fn Lists.differs_only_in(self, before: Lists, list: ListName) -> Bool {
  every key: (Domain, ListName) {
    @entries.row(key) == before.entries.row(key)
      or (key.1 == list and @entries.row(key) is not none)
  }
}
