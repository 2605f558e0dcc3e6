// The blocklists that this server subscribes to, and what they say.
import server/store
import ./copies { look_alike, Ties }
import ./domain { Domain }
import ./edition { Edition }
import ./policy { Severity }
import ./refusal { Refusal }

const max_lists = 32
const max_entries = 500_000

pub type ListName = Text where is_list_name(it)

fn is_list_name(name: Str) -> Bool {
  1 <= name.size <= 32 and name.bytes.all(c => c is 'a'..='z' | '0'..='9' | '_' | '-' | '.')
}

pub type Trust = Int where 0 <= it <= 100

// `edition` counts the pastes, and `size` is the number of entries in the latest.
pub data Subscription { trust: Trust, edition: Size = 0, size: Size = 0 }

data EntryIndexes { list: store.Index<ListName> }

EntryIndexes is store.Indexes<(Domain, ListName), Severity> {
  fn add_keys(edit self, key: (Domain, ListName), _entry: Severity) { @list.add(key.1) }
}

pub type Lists {
  pub readonly subscriptions: store.Table<ListName, Subscription> = store.Table(),
  pub readonly ties: Ties = Ties(),
  entries: store.Table<(Domain, ListName), Severity, store.InMemory, EntryIndexes> = store.Table(),
}

pub Lists is store.Tables

pub fn Lists.new() -> Lists { Lists {} }

// ## Subscriptions

fn Lists.subscription(self, list: ListName) -> Subscription {
  @subscriptions.get(list) else fail Refusal.no_such_list
}

pub fn Lists.subscribe(edit self, list: ListName, trust: Trust) {
  if @subscriptions.has(list) { fail Refusal.already_subscribed }
  if @subscriptions.size() >= max_lists { fail Refusal.full(max_lists, "lists") }
  @subscriptions.insert(list, Subscription { trust })
}

pub fn Lists.set_trust(edit self, list: ListName, trust: Trust) {
  @subscriptions.put(list, Subscription { ..@subscription(list), trust })
}

pub fn Lists.unsubscribe(edit self, list: ListName) {
  _ = @subscription(list)
  for key in @entries.all_with_key(it => it.list, list).keys() { @entries.remove(key) }
  @ties.remove_list(list)
  @subscriptions.remove(list)
}

// ## Editions

fn Lists.domains_of(self, list: ListName) -> List<Domain> {
  @entries.all_with_key(it => it.list, list).keys().map(((domain, _)) => domain)
}

// How many entries an edition added, changed and dropped, and the lists that it looks like.
pub data Difference {
  added: Int = 0,
  changed: Int = 0,
  dropped: Int = 0,
  alike: List<ListName> = [],
}

pub fn Lists.replace_edition(edit self, list: ListName, edition: Edition) -> Difference {
  previous = @subscription(list)
  var difference = Difference {}
  for domain in @domains_of(list) {
    if edition.entries.has(domain) { continue }
    @entries.remove((domain, list))
    difference.dropped += 1
  }

  for domain, severity in edition.entries {
    match @entries.get((domain, list)) {
      some(earlier) if earlier == severity => continue
      some(_) => difference.changed += 1
      none => difference.added += 1
    }

    @entries.put((domain, list), severity)
  }

  if @entries.size() > max_entries { fail Refusal.full(max_entries, "entries in all the lists") }
  size = edition.entries.size
  @subscriptions.put(list, Subscription { ..previous, edition: previous.edition + 1, size })
  difference.alike = @lookalikes(list)
  for other in difference.alike { @ties.add(list, other) }
  difference
}

// ## Copies
// A tie outlasts the likeness that made it, because a mirror that has fallen behind is still a
// mirror.

fn Lists.lookalikes(self, list: ListName) -> List<ListName> {
  domains = @domains_of(list)
  var overlaps = Map<ListName, Int>()
  for domain in domains {
    for (_, other) in @entries.all().under(domain).keys() {
      if other != list { overlaps.increment(other) }
    }
  }

  @subscriptions.all().keys().filter(other => {
    look_alike(domains.size, @subscription(other).size, common: overlaps.get(other) else 0)
  })
}

pub fn Lists.tie(edit self, list: ListName, other: ListName) {
  @check_pair(list, other)
  @ties.add(list, other)
}

pub fn Lists.untie(edit self, list: ListName, other: ListName) {
  @check_pair(list, other)
  if @lookalikes(list).has(other) { fail Refusal.still_alike }
  @ties.remove(list, other)
}

fn Lists.check_pair(self, list: ListName, other: ListName) {
  if not (@subscriptions.has(list) and @subscriptions.has(other)) { fail Refusal.no_such_list }
  if list == other { fail Refusal.same_list }
}
