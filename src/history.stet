// The lists' earlier editions, which a mirror may still be serving. Each is kept as its difference
// from the next.
import server/store
import ./copies { look_alike }
import ./domain { Domain }
import ./edition { Edition }
import ./lists { ListName, Subscription }

// A list's oldest revisions are forgotten, once they name more domains than this between them.
const max_remembered = 100_000

data Revision { added: List<Domain>, dropped: List<Domain> }

pub type History {
  // Each is under its list, and the number of the edition that it led to.
  revisions: store.Table<(ListName, Size), Revision> = store.Table(),
  // The edition that the second list had reached when it was untied from the first.
  untied_at: store.Table<(ListName, ListName), Size> = store.Table(),
}

pub History is store.Tables

pub fn History.new() -> History { History {} }

// Records that a list's edition of this number has replaced one with the domains in `before`.
pub fn History.record(edit self, list: ListName, number: Size, before: [Domain], edition: Edition) {
  earlier = Set.of(before)
  added = edition.entries.keys().filter(domain => not earlier.has(domain))
  dropped = before.filter(domain => not edition.entries.has(domain))
  if added.is_empty() and dropped.is_empty() { return }
  @revisions.put((list, number), Revision { added, dropped })

  var remembered = 0
  for (key, revision) in @revisions.all().under(list).reversed().to_list() {
    remembered += revision.added.size + revision.dropped.size
    if remembered > max_remembered { @revisions.remove(key) }
  }
}

// Stops comparing `list` with the other's editions before this one, so that the next paste doesn't
// bring back a tie that an administrator has removed.
pub fn History.excuse(edit self, list: ListName, other: ListName, number: Size) {
  @untied_at.put((list, other), number)
}

pub fn History.remove_list(edit self, list: ListName) {
  claim @has_forgotten(old self, list)

  keys = @revisions.all().under(list).keys()
  for done, key in keys {
    invariant every it: (ListName, Size) {
      @revisions.row(it) == if keys[..done].has(it) { none } else { (old @revisions).row(it) }
    }

    @revisions.remove(key)
  }

  for pair in @untied_at.all().keys() {
    if pair.0 == list or pair.1 == list { @untied_at.remove(pair) }
  }
}

// Whether it's the history from `before`, without a list's editions or any untie that it was in.
pub spec fn History.has_forgotten(self, before: History, list: ListName) -> Bool {
  lost_editions = every key: (ListName, Size) {
    @revisions.row(key) == if key.0 == list { none } else { before.revisions.row(key) }
  }

  lost_unties = every pair: (ListName, ListName) {
    is_in_it = pair.0 == list or pair.1 == list
    @untied_at.row(pair) == if is_in_it { none } else { before.untied_at.row(pair) }
  }

  lost_editions and lost_unties
}

// Whether a list's new edition looks like one of another's earlier ones. This works back from the
// other's `latest`, with which it has `overlap` domains in common.
pub fn History.has_lookalike(
  self,
  list: ListName,
  edition: Edition,
  other: ListName,
  latest: Subscription,
  overlap: Int,
) -> Bool {
  oldest = @untied_at.get((list, other)) else 0
  var size: Int = latest.size, common = overlap
  for ((_, number), revision) in @revisions.all().under(other).reversed().to_list() {
    if number <= oldest { break }
    Revision { added, dropped } = revision
    size += dropped.size - added.size
    common += count_in(edition, dropped) - count_in(edition, added)
    if look_alike(edition.entries.size, size, common) { return true }
  }

  false
}

fn count_in(edition: Edition, domains: [Domain]) -> Int {
  domains.count(domain => edition.entries.has(domain))
}
