// The blocklists that this server subscribes to, and what they say.
import server/store
import ./agreement { Layer, Poll }
import ./copies { is_copy, look_alike, Ties }
import ./domain { covering_carries_down, covering_domains, covers, Domain, tree_key }
import ./edition { Edition }
import ./history { History }
import ./policy { Severity }
import ./refusal { Refusal }
import ./tally { Tally, Vote }

part proofs/lists

const max_lists = 32

// These count dropped entries too. Other changes wait while a list's entries are removed.
const max_entries = 500_000
const max_entries_per_list = 100_000

pub type ListName = Text where is_list_name(it)

fn is_list_name(name: Str) -> Bool {
  1 <= name.size <= 32 and name.bytes.all(c => c is 'a'..='z' | '0'..='9' | '_' | '-' | '.')
}

pub type Trust = Int where 0 <= it <= 100

// `edition` counts the pastes, and `size` is the number of entries in the latest.
pub data Subscription { trust: Trust, edition: Size = 0, size: Size = 0 }

// A dropped entry is kept to show where the list's copies got theirs. Otherwise, a retraction would
// turn them into independent opinions.
type Entry = listed(Severity) | dropped

data EntryIndexes { list: store.Index<ListName>, tree: store.Index<Text> }

EntryIndexes is store.Indexes<(Domain, ListName), Entry> {
  fn add_keys(edit self, key: (Domain, ListName), _entry: Entry) {
    (domain, list) = key
    @list.add(list)
    @tree.add(tree_key(domain))
  }
}

pub type Lists {
  pub readonly subscriptions: store.Table<ListName, Subscription> = store.Table(),
  pub readonly ties: Ties = Ties(),
  entries: store.Table<(Domain, ListName), Entry, store.InMemory, EntryIndexes> = store.Table(),
  history: History = History(),
}

pub Lists is store.Tables

pub fn Lists.new() -> Lists { Lists {} }

// ## Subscriptions

fn Lists.subscription(self, list: ListName) -> Subscription {
  @subscriptions.get(list) else fail Refusal.no_such_list
}

pub fn Lists.subscribe(edit self, list: ListName, trust: Trust) {
  if @subscriptions.has(list) { fail Refusal.already_subscribed }
  if @subscriptions.size() >= max_lists { fail Refusal.full(max_lists, "lists") }
  @subscriptions.insert(list, Subscription { trust })
}

pub fn Lists.set_trust(edit self, list: ListName, trust: Trust) {
  @subscriptions.put(list, Subscription { ..@subscription(list), trust })
}

pub fn Lists.unsubscribe(edit self, list: ListName) {
  // Removing an original doesn't turn its copies into separate opinions.
  claim if succeeds { @ties.outlast(old @ties, list) }

  // No untie outlives its list, to excuse the editions of another that's given the same name.
  claim if succeeds { @history.has_forgotten(old @history, list) }

  _ = @subscription(list)
  for key in @keys_of(list) { @entries.remove(key) }
  @ties.remove_list(list)
  @history.remove_list(list)
  @subscriptions.remove(list)
}

// ## Editions

// What its latest edition says of exactly this domain.
pub spec fn Lists.entry(self, list: ListName, domain: Domain) -> Severity? {
  if @entries.row((domain, list)) is some(:listed(severity)) { severity } else { none }
}

pub spec fn Lists.ever_had(self, list: ListName, domain: Domain) -> Bool {
  @entries.row((domain, list)) is not none
}

// The domains in its latest edition.
fn Lists.domains_of(self, list: ListName) -> List<Domain> {
  claim every domain: Domain { result.has(domain) == (@entry(list, domain) is not none) }

  @keys_of(list).filter(key => @entries.get(key) is some(:listed(_))).map(((domain, _)) => domain)
}

fn Lists.keys_of(self, list: ListName) -> List<(Domain, ListName)> {
  claim every key: (Domain, ListName) {
    result.has(key) == (key.1 == list and @entries.row(key) is not none)
  }

  @entries.all_with_key(it => it.list, list).keys()
}

// How many entries an edition added, changed and dropped, and the lists that it looks like.
pub data Difference {
  added: Int = 0,
  changed: Int = 0,
  dropped: Int = 0,
  alike: List<ListName> = [],
  once_alike: List<ListName> = [],  // It only looks like an earlier edition of these.
}

pub fn Lists.replace_edition(edit self, list: ListName, edition: Edition) -> Difference {
  // **A copy gets its tie,** and a list that's no copy doesn't.
  claim every other: ListName {
    if succeeds and other != list {
      @ties.has(list, other)
        == ((old @ties).has(list, other)
          or @resembles(other, edition.entries.keys())
          or @once_resembled(other, list, edition))
    }
  }

  // No paste undoes a tie.
  claim every a: ListName {
    every b: ListName {
      if (old @ties).has(a, b) { @ties.has(a, b) }
    }
  }

  claim if (old @ties).are_mutual() { @ties.are_mutual() }

  // The list now has just the edition's entries, and the others say what they did.
  claim if succeeds { @subscriptions.row(list)?.size == edition.entries.size }
  claim @subscriptions.differs_only_at(old @subscriptions, list)
  claim if succeeds {
    @has_edition(list, edition) and @differs_only_in(old self, list)
  }

  previous = @subscription(list)
  @history.record(list, previous.edition + 1, @domains_of(list), edition)
  var difference = @replace_entries(list, edition)
  if @entries.size() > max_entries { fail Refusal.full(max_entries, "entries in all the lists") }
  if @entries.count_by(it => it.list, list) > max_entries_per_list {
    fail Refusal.full(max_entries_per_list, "past and present entries in one list")
  }

  size = edition.entries.size
  @subscriptions.put(list, Subscription { ..previous, edition: previous.edition + 1, size })
  difference.alike = @lookalikes(list, edition.entries.keys())
  difference.once_alike = @past_lookalikes(list, edition).filter(it => not difference.alike.has(it))
  @ties.add_all(list, difference.alike + difference.once_alike)
  difference
}

fn Lists.replace_entries(edit self, list: ListName, edition: Edition) -> Difference {
  claim @has_edition(list, edition)
  claim @differs_only_in(old self, list)

  var difference = Difference {}
  before = @domains_of(list)
  for at, domain in before {
    invariant every name: Domain {
      @entry(list, name) is none or edition.entries.has(name) or before[at..].has(name)
    }

    if edition.entries.has(domain) { continue }
    @entries.put((domain, list), :dropped)
    difference.dropped += 1
  }

  for domain, severity in edition.entries {
    invariant every name: Domain {
      _rest.has(name) or @entry(list, name) == edition.entries.get(name)
    }

    match @entries.get((domain, list)) {
      some(:listed(earlier)) if earlier == severity => continue
      some(:listed(_)) => difference.changed += 1
      some(:dropped) | none => difference.added += 1
    }

    @entries.put((domain, list), :listed(severity))
  }

  difference
}

spec fn Lists.has_edition(self, list: ListName, edition: Edition) -> Bool {
  every domain: Domain { @entry(list, domain) == edition.entries.get(domain) }
}

// Whether the other lists' entries are as they were, and none of this one's has been forgotten.
spec fn Lists.differs_only_in(self, before: Lists, list: ListName) -> Bool {
  every key: (Domain, ListName) {
    @entries.row(key) == before.entries.row(key)
      or (key.1 == list and @entries.row(key) is not none)
  }
}

// ## Copies
// A tie outlasts the likeness that made it, because a mirror that has fallen behind is still a
// mirror.

// Whether a list's latest edition and one that has these domains look like copies.
pub spec fn Lists.resembles(self, list: ListName, domains: [Domain]) -> Bool {
  @subscriptions.row(list) is some(subscription)
    and is_copy(domains.size, subscription.size, @overlap(list, domains))
}

// Whether History finds an earlier edition of a list that looks like this one, which is `pasted`'s.
pub spec fn Lists.once_resembled(self, list: ListName, pasted: ListName, edition: Edition) -> Bool {
  @subscriptions.row(list) is some(latest)
    and @history.has_lookalike(
      pasted,
      edition,
      list,
      latest,
      @overlap(list, edition.entries.keys()),
    )
}

spec fn Lists.overlap(self, list: ListName, domains: [Domain]) -> Int {
  domains.count(domain => @entry(list, domain) is not none)
}

// Each list's entry for exactly this domain.
fn Lists.entries_for(self, domain: Domain) -> List<((Domain, ListName), Entry)> {
  claim every row in result { row.0.0 == domain and @entries.row(row.0) == row.1 }
  claim every list: ListName {
    result.count(row => row.0.1 == list) == if @ever_had(list, domain) { 1 } else { 0 }
  }

  @entries.all().under(domain).to_list()
}

// The other lists that look like this one, which has these domains.
fn Lists.lookalikes(self, list: ListName, domains: [Domain]) -> List<ListName> {
  claim every other: ListName {
    result.has(other) == (other != list and @resembles(other, domains))
  }

  overlaps = @overlaps(list, domains)
  @subscriptions.all().keys().filter(other => {
    @subscriptions.get(other) is some(subscription)
      and look_alike(domains.size, subscription.size, common: overlaps.get(other) else 0)
  })
}

// The other lists that had an edition like this list's new one.
fn Lists.past_lookalikes(self, list: ListName, edition: Edition) -> List<ListName> {
  claim every other: ListName {
    result.has(other) == (other != list and @once_resembled(other, list, edition))
  }

  overlaps = @overlaps(list, edition.entries.keys())
  @subscriptions.all().keys().filter(other => {
    other != list
      and @subscriptions.get(other) is some(latest)
      and @history.has_lookalike(list, edition, other, latest, overlaps.get(other) else 0)
  })
}

// How many of these domains each other list has.
fn Lists.overlaps(self, list: ListName, domains: [Domain]) -> Map<ListName, Int> {
  claim every name: ListName {
    (result.get(name) else 0) == if name == list { 0 } else { @overlap(name, domains) }
  }

  var overlaps = Map<ListName, Int>()
  for done, domain in domains {
    invariant every name: ListName {
      (overlaps.get(name) else 0) == if name == list { 0 } else { @overlap(name, domains[..done]) }
    }

    rows = @entries_for(domain)
    for at, ((_, other), entry) in rows {
      invariant every name: ListName {
        here = if @entry(name, domain) is none {
          0
        } else {
          rows[..at].count(row => row.0.1 == name)
        }

        (overlaps.get(name) else 0)
          == if name == list { 0 } else { @overlap(name, domains[..done]) + here }
      }

      if other != list and entry is :listed(_) { overlaps.increment(other) }
    }
  }

  overlaps
}

// **Mirrors.** Two lists that are given the same edition end up tied. Only the prover uses this.
pub fn mirror_is_tied(
  edit lists: Lists,
  list: ListName,
  mirror: ListName,
  edition: Edition,
) -> Bool {
  require list != mirror and edition.entries.size > 0
  claim if succeeds { result }

  _ = lists.replace_edition(list, edition)
  _ = lists.replace_edition(mirror, edition)
  spec domains = edition.entries.keys()
  prove every domain in domains { lists.entry(list, domain) is not none }
  lists.ties.has(mirror, list)
}

pub fn Lists.tie(edit self, list: ListName, other: ListName) {
  @check_pair(list, other)
  @ties.add(list, other)
}

pub fn Lists.untie(edit self, list: ListName, other: ListName) {
  @check_pair(list, other)
  if @lookalikes(list, @domains_of(list)).has(other) { fail Refusal.still_alike }
  @history.excuse(list, other, @subscription(other).edition)
  @history.excuse(other, list, @subscription(list).edition)
  @ties.remove(list, other)
}

fn Lists.check_pair(self, list: ListName, other: ListName) {
  if not (@subscriptions.has(list) and @subscriptions.has(other)) { fail Refusal.no_such_list }
  if list == other { fail Refusal.same_list }
}

// ## Votes

// The domains that any list has, or once had.
pub fn Lists.domains(self) -> List<Domain> { distinct_domains(@entries.all().keys()) }

pub fn Lists.domains_under(self, domain: Domain) -> List<Domain> {
  distinct_domains(@entries.all_by(it => it.tree).with_prefix(tree_key(domain)).keys())
}

pub fn Lists.names(self, domain: Domain) -> Bool { @entries.count_under(domain) > 0 }

fn distinct_domains(keys: [(Domain, ListName)]) -> List<Domain> {
  var domains = keys.map(((domain, _)) => domain)
  domains.dedup()
  domains
}

// What the lists ask for between them.
pub fn Lists.verdict(self, name: Domain) -> Severity {
  claim Int(result) >= Int(@poll(name).tally.verdict())
  claim result == (@poll(name).agreement?.severity else @poll(name).tally.verdict())
  claim if @ties.are_mutual() and result is not :allow { @agree_on(name, result) }

  poll = @poll(name)
  verdict = poll.verdict()
  spec tally = poll.agreement?.tally else poll.tally
  prove if @ties.are_mutual() {
    @are_separate_backers(tally.backers(verdict, tally.votes.size), name, verdict)
  } by {
    backers_are_separate(self, tally, name, verdict, tally.votes.size)
  }

  verdict
}

// Whether 100 trust is behind a block, from lists that are separate opinions.
pub spec fn Lists.agree_on(self, name: Domain, severity: Severity) -> Bool {
  any backers: List<Vote> {
    @are_separate_backers(backers, name, severity) and backers.sum(vote => vote.trust) >= 100
  }
}

// Whether each of these lists asks for at least this severity, and no two are the same or tied.
spec fn Lists.are_separate_backers(self, votes: [Vote], name: Domain, severity: Severity) -> Bool {
  every index, vote in votes {
    @stands_behind(vote, name, severity) and every at, other in votes {
      at == index or (other.list != vote.list and not @ties.has(other.list, vote.list))
    }
  }
}

// Whether a vote has its list's trust, and that list asks for at least this severity on the name.
spec fn Lists.stands_behind(self, vote: Vote, name: Domain, severity: Severity) -> Bool {
  any said: Severity {
    Int(said) >= Int(severity) and @casts(Vote { ..vote, severity: said }, name)
  }
}

// Each list votes once, by its nearest entry that covers the name.
pub fn Lists.poll(self, name: Domain) -> Poll {
  claim every vote in result.tally.votes { @casts(vote, name) }
  claim every list: ListName {
    result.tally.votes.any(vote => vote.list == list) == @ever_covered(list, name)
  }

  claim every later, vote in result.tally.votes {
    every at in 0..later { result.tally.votes[at].list != vote.list }
  }

  claim result.tally.is_grouped_by(@ties)
  claim if result.agreement is some(agreement) {
    covers(agreement.domain, name) and agreement.is_upheld_by(result.tally, @ties)
  }

  // An agreement has the votes of all the lists that cover its domain, or once did.
  claim if result.agreement is some(agreement) {
    every at, vote in result.tally.votes {
      if at < agreement.tally.votes.size {
        @casts(agreement.tally.votes[at], agreement.domain)
      } else {
        not @ever_covered(vote.list, agreement.domain)
      }
    }
  }

  (opinions, layers) = @opinions(name)
  votes = opinions.map((list, severity) => {
    subscription = @subscriptions.get(list) else panic("a list's entries are removed with it")
    Vote { list, trust: subscription.trust, severity }
  })

  Poll(Tally(votes, @ties), layers, @ties)
}

// Returns what each list says on a name, and what they said on the way down to it.
fn Lists.opinions(self, name: Domain) -> (Map<ListName, Severity>, List<Layer>) {
  claim every list: ListName { result.0.has(list) == @ever_covered(list, name) }
  claim every list, severity in result.0 { @says(list, name, severity) }
  claim every layer in result.1 {
    covers(layer.domain, name) and @is_told_by(layer, result.0.keys())
  }

  var nearest = Map<ListName, Severity>(), layers = List<Layer>()
  domains = covering_domains(name)
  for at, domain in reverse domains {
    invariant every list: ListName { nearest.get(list) == @opinion(list, domains, at) }
    invariant every layer in layers {
      covers(layer.domain, name) and @is_told_by(layer, nearest.keys())
    }

    rows = @entries_for(domain)
    if not rows.is_empty() and not nearest.is_empty() {
      layers.push(Layer { domain: domains[at + 1], severities: nearest.values() })
      prove every list: ListName {
        nearest.has(list) == @ever_covered(list, domains[at + 1])
          and if nearest.get(list) is some(severity) { @says(list, domains[at + 1], severity) }
      } by {
        opinion_is_said(self, list, name, domains, at + 1)
      }
    }

    for done, ((_, list), entry) in rows {
      invariant every other: ListName {
        is_done = rows[..done].count(row => row.0.1 == other) > 0
        nearest.get(other) == @opinion(other, domains, if is_done { at } else { at + 1 })
      }

      invariant every layer in layers {
        covers(layer.domain, name) and @is_told_by(layer, nearest.keys())
      }

      match entry {
        :listed(severity) => nearest[list] = severity
        :dropped => if not nearest.has(list) { nearest[list] = :allow }
      }
    }
  }

  (nearest, layers)
}

pub spec fn Lists.ever_covered(self, list: ListName, name: Domain) -> Bool {
  any domain: Domain { covers(domain, name) and @ever_had(list, domain) }
}

// Whether the list's nearest entry that covers the name has this severity. With none, it allows it.
pub spec fn Lists.says(self, list: ListName, name: Domain, severity: Severity) -> Bool {
  (severity is :allow and @has_no_entry_below(list, name, 0)) or any domain: Domain {
    covers(domain, name)
      and @entry(list, domain) == severity
      and @has_no_entry_below(list, name, domain.size)
  }
}

// Whether none of the list's entries that cover the name is longer than `size`.
spec fn Lists.has_no_entry_below(self, list: ListName, name: Domain, size: Int) -> Bool {
  every domain: Domain {
    if covers(domain, name) and domain.size > size { @entry(list, domain) is none }
  }
}

// Whether a vote has its list's trust, and says what that list does.
pub spec fn Lists.casts(self, vote: Vote, name: Domain) -> Bool {
  @subscriptions.row(vote.list)?.trust == vote.trust and @says(vote.list, name, vote.severity)
}
