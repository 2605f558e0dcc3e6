// The blocklists that this server subscribes to, and what they say.
import server/store
import ./copies { look_alike, Ties }
import ./domain { covering_domains, Domain, tree_key }
import ./edition { Edition }
import ./policy { Severity }
import ./refusal { Refusal }
import ./tally { Tally, Vote }

const max_lists = 32

// These count dropped entries too. Removing a list has to fit in one change to the store.
const max_entries = 500_000
const max_entries_per_list = 100_000

pub type ListName = Text where is_list_name(it)

fn is_list_name(name: Str) -> Bool {
  1 <= name.size <= 32 and name.bytes.all(c => c is 'a'..='z' | '0'..='9' | '_' | '-' | '.')
}

pub type Trust = Int where 0 <= it <= 100

// `edition` counts the pastes, and `size` is the number of entries in the latest.
pub data Subscription { trust: Trust, edition: Size = 0, size: Size = 0 }

// A dropped entry is kept to show where the list's copies got theirs. Otherwise, a retraction would
// turn them into independent opinions.
type Entry = listed(Severity) | dropped

data EntryIndexes { list: store.Index<ListName>, tree: store.Index<Text> }

EntryIndexes is store.Indexes<(Domain, ListName), Entry> {
  fn add_keys(edit self, key: (Domain, ListName), _entry: Entry) {
    (domain, list) = key
    @list.add(list)
    @tree.add(tree_key(domain))
  }
}

pub type Lists {
  pub readonly subscriptions: store.Table<ListName, Subscription> = store.Table(),
  pub readonly ties: Ties = Ties(),
  entries: store.Table<(Domain, ListName), Entry, store.InMemory, EntryIndexes> = store.Table(),
}

pub Lists is store.Tables

pub fn Lists.new() -> Lists { Lists {} }

// ## Subscriptions

fn Lists.subscription(self, list: ListName) -> Subscription {
  @subscriptions.get(list) else fail Refusal.no_such_list
}

pub fn Lists.subscribe(edit self, list: ListName, trust: Trust) {
  if @subscriptions.has(list) { fail Refusal.already_subscribed }
  if @subscriptions.size() >= max_lists { fail Refusal.full(max_lists, "lists") }
  @subscriptions.insert(list, Subscription { trust })
}

pub fn Lists.set_trust(edit self, list: ListName, trust: Trust) {
  @subscriptions.put(list, Subscription { ..@subscription(list), trust })
}

pub fn Lists.unsubscribe(edit self, list: ListName) {
  _ = @subscription(list)
  for key in @entries.all_with_key(it => it.list, list).keys() { @entries.remove(key) }
  @ties.remove_list(list)
  @subscriptions.remove(list)
}

// ## Editions

// The domains in its latest edition.
fn Lists.domains_of(self, list: ListName) -> List<Domain> {
  rows = @entries.all_with_key(it => it.list, list).to_list()
  rows.filter_map((((domain, _), entry)) => if entry is :listed(_) { domain } else { none })
}

// How many entries an edition added, changed and dropped, and the lists that it looks like.
pub data Difference {
  added: Int = 0,
  changed: Int = 0,
  dropped: Int = 0,
  alike: List<ListName> = [],
}

pub fn Lists.replace_edition(edit self, list: ListName, edition: Edition) -> Difference {
  previous = @subscription(list)
  var difference = Difference {}
  for domain in @domains_of(list) {
    if edition.entries.has(domain) { continue }
    @entries.put((domain, list), :dropped)
    difference.dropped += 1
  }

  for domain, severity in edition.entries {
    match @entries.get((domain, list)) {
      some(:listed(earlier)) if earlier == severity => continue
      some(:listed(_)) => difference.changed += 1
      some(:dropped) | none => difference.added += 1
    }

    @entries.put((domain, list), :listed(severity))
  }

  if @entries.size() > max_entries { fail Refusal.full(max_entries, "entries in all the lists") }
  if @entries.count_by(it => it.list, list) > max_entries_per_list {
    fail Refusal.full(max_entries_per_list, "past and present entries in one list")
  }

  size = edition.entries.size
  @subscriptions.put(list, Subscription { ..previous, edition: previous.edition + 1, size })
  difference.alike = @lookalikes(list)
  for other in difference.alike { @ties.add(list, other) }
  difference
}

// ## Copies
// A tie outlasts the likeness that made it, because a mirror that has fallen behind is still a
// mirror.

fn Lists.lookalikes(self, list: ListName) -> List<ListName> {
  domains = @domains_of(list)
  var overlaps = Map<ListName, Int>()
  for domain in domains {
    for ((_, other), entry) in @entries.all().under(domain).to_list() {
      if other != list and entry is :listed(_) { overlaps.increment(other) }
    }
  }

  @subscriptions.all().keys().filter(other => {
    look_alike(domains.size, @subscription(other).size, common: overlaps.get(other) else 0)
  })
}

pub fn Lists.tie(edit self, list: ListName, other: ListName) {
  @check_pair(list, other)
  @ties.add(list, other)
}

pub fn Lists.untie(edit self, list: ListName, other: ListName) {
  @check_pair(list, other)
  if @lookalikes(list).has(other) { fail Refusal.still_alike }
  @ties.remove(list, other)
}

fn Lists.check_pair(self, list: ListName, other: ListName) {
  if not (@subscriptions.has(list) and @subscriptions.has(other)) { fail Refusal.no_such_list }
  if list == other { fail Refusal.same_list }
}

// ## Votes

// The domains that any list has, or once had.
pub fn Lists.domains(self) -> List<Domain> { distinct_domains(@entries.all().keys()) }

pub fn Lists.domains_under(self, domain: Domain) -> List<Domain> {
  distinct_domains(@entries.all_by(it => it.tree).with_prefix(tree_key(domain)).keys())
}

pub fn Lists.names(self, domain: Domain) -> Bool { @entries.count_under(domain) > 0 }

fn distinct_domains(keys: [(Domain, ListName)]) -> List<Domain> {
  var domains = keys.map(((domain, _)) => domain)
  domains.dedup()
  domains
}

// Each list votes once, by its nearest entry that covers the name.
pub fn Lists.tally(self, name: Domain) -> Tally {
  var nearest = Map<ListName, Severity>()
  for domain in reverse covering_domains(name) {
    for ((_, list), entry) in @entries.all().under(domain).to_list() {
      match entry {
        :listed(severity) => nearest[list] = severity
        :dropped => if not nearest.has(list) { nearest[list] = :allow }
      }
    }
  }

  votes = nearest.map((list, severity) => {
    subscription = @subscriptions.get(list) else panic("a list's entries are removed with it")
    Vote { list, trust: subscription.trust, severity }
  })

  Tally(votes, @ties)
}
