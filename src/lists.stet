// The blocklists that this server subscribes to, and their entries. The parts in lists/ replace an
// edition, find the copies and take the votes.
import server/store
import ./agreement { Layer, Poll }
import ./copies { is_copy, look_alike, Ties }
import ./domain { covering_carries_down, covering_domains, covers, Domain, tree_key }
import ./edition { Edition }
import ./history { History }
import ./policy { Severity }
import ./refusal { Refusal }
import ./tally { Tally, Vote }

part lists/editions, lists/copies, lists/votes, proofs/lists

const max_lists = 32

pub type ListName = Text where is_list_name(it)

fn is_list_name(name: Str) -> Bool {
  1 <= name.size <= 32 and name.bytes.all(c => c is 'a'..='z' | '0'..='9' | '_' | '-' | '.')
}

pub type Trust = Int where 0 <= it <= 100

// `edition` counts the pastes, and `size` is the number of entries in the latest.
pub data Subscription { trust: Trust, edition: Size = 0, size: Size = 0 }

// A dropped entry is kept to show where the list's copies got theirs. Otherwise, a retraction would
// turn them into independent opinions.
type Entry = listed(Severity) | dropped

data EntryIndexes { list: store.Index<ListName>, tree: store.Index<Text> }

EntryIndexes is store.Indexes<(Domain, ListName), Entry> {
  fn add_keys(edit self, key: (Domain, ListName), _entry: Entry) {
    (domain, list) = key
    @list.add(list)
    @tree.add(tree_key(domain))
  }
}

pub type Lists {
  pub readonly subscriptions: store.Table<ListName, Subscription> = store.Table(),
  pub readonly ties: Ties = Ties(),
  entries: store.Table<(Domain, ListName), Entry, store.InMemory, EntryIndexes> = store.Table(),
  history: History = History(),
}

pub Lists is store.Tables

pub fn Lists.new() -> Lists { Lists {} }

// ## Subscriptions

fn Lists.subscription(self, list: ListName) -> Subscription {
  @subscriptions.get(list) else fail Refusal.no_such_list
}

pub fn Lists.subscribe(edit self, list: ListName, trust: Trust) {
  if @subscriptions.has(list) { fail Refusal.already_subscribed }
  if @subscriptions.size() >= max_lists { fail Refusal.full(max_lists, "lists") }
  @subscriptions.insert(list, Subscription { trust })
}

pub fn Lists.set_trust(edit self, list: ListName, trust: Trust) {
  @subscriptions.put(list, Subscription { ..@subscription(list), trust })
}

pub fn Lists.unsubscribe(edit self, list: ListName) {
  // Removing an original doesn't turn its copies into separate opinions.
  claim if succeeds { @ties.outlast(old @ties, list) }

  // No untie outlives its list, to excuse the editions of another that's given the same name.
  claim if succeeds { @history.has_forgotten(old @history, list) }

  _ = @subscription(list)
  for key in @keys_of(list) { @entries.remove(key) }
  @ties.remove_list(list)
  @history.remove_list(list)
  @subscriptions.remove(list)
}

// ## Entries

// What its latest edition says of exactly this domain.
pub spec fn Lists.entry(self, list: ListName, domain: Domain) -> Severity? {
  if @entries.row((domain, list)) is some(:listed(severity)) { severity } else { none }
}

pub spec fn Lists.ever_had(self, list: ListName, domain: Domain) -> Bool {
  @entries.row((domain, list)) is not none
}

// The domains in its latest edition.
fn Lists.domains_of(self, list: ListName) -> List<Domain> {
  claim every domain: Domain { result.has(domain) == (@entry(list, domain) is not none) }

  @keys_of(list).filter(key => @entries.get(key) is some(:listed(_))).map(((domain, _)) => domain)
}

fn Lists.keys_of(self, list: ListName) -> List<(Domain, ListName)> {
  claim every key: (Domain, ListName) {
    result.has(key) == (key.1 == list and @entries.row(key) is not none)
  }

  @entries.all_with_key(it => it.list, list).keys()
}

// Each list's entry for exactly this domain.
fn Lists.entries_for(self, domain: Domain) -> List<((Domain, ListName), Entry)> {
  claim every row in result { row.0.0 == domain and @entries.row(row.0) == row.1 }
  claim every list: ListName {
    result.count(row => row.0.1 == list) == if @ever_had(list, domain) { 1 } else { 0 }
  }

  @entries.all().under(domain).to_list()
}

// The domains that any list has, or once had.
pub fn Lists.domains(self) -> List<Domain> { distinct_domains(@entries.all().keys()) }

pub fn Lists.domains_under(self, domain: Domain) -> List<Domain> {
  distinct_domains(@entries.all_by(it => it.tree).with_prefix(tree_key(domain)).keys())
}

// Whether any list has exactly this domain, or once had it.
pub fn Lists.has_ever_listed(self, domain: Domain) -> Bool { @entries.count_under(domain) > 0 }

fn distinct_domains(keys: [(Domain, ListName)]) -> List<Domain> {
  var domains = keys.map(((domain, _)) => domain)
  domains.dedup()
  domains
}
