// The follows between this server's members and accounts elsewhere.
import server/store
import ./domain { covers, Domain, parse_domain }
import ./refusal { Refusal }

// One suspension may remove them all, and other changes wait while it does.
const max_follows = 100_000

pub type Username = Text where is_username(it)

fn is_username(name: Str) -> Bool {
  1 <= name.size <= 64 and name.bytes.all(c => c is 'a'..='z' | '0'..='9' | '_' | '-' | '.')
}

// The remote account is user@host. It's the follower if `is_inbound`, and otherwise the member is.
pub data Follow { member: Username, host: Domain, user: Username, is_inbound: Bool }

pub Follow is Ordered

pub fn Follow.parse(follower: Str, followed: Str) -> Follow? {
  is_inbound = follower.trim_prefix("@").has('@')
  (member, remote) = if is_inbound { (followed, follower) } else { (follower, followed) }
  (user, host) = remote.trim_prefix("@").cut('@')
  Follow {
    member: try Username.of(member.trim_prefix("@").lower_ascii()),
    host: try parse_domain(try host),
    user: try Username.of(user.lower_ascii()),
    is_inbound,
  }
}

// Reads lines of the form FOLLOWER FOLLOWED.
pub fn parse_follows(text: Str) -> List<Follow> {
  var follows = List<Follow>()
  for index, line in text.lines() {
    if line.words().list() is [from, to] and Follow.parse(from, to) is some(follow) {
      follows.push(follow)
    } else if not line.is_blank() {
      fail Refusal.bad_line(index + 1, "isn't a follow")
    }
  }

  follows
}

pub type Follows { rows: store.Table<Follow, Bool> = store.Table() }

pub Follows is store.Tables

pub fn Follows.new() -> Follows { Follows {} }

pub spec fn Follows.has(self, follow: Follow) -> Bool { @rows.row(follow) is not none }

pub fn Follows.is_empty(self) -> Bool { @rows.size() == 0 }

// In order of member.
pub fn Follows.all(self) -> List<Follow> { @rows.all().keys() }

pub fn Follows.under(self, domain: Domain) -> List<Follow> {
  claim every follow: Follow {
    result.has(follow) == (@has(follow) and covers(domain, follow.host))
  }

  @all().filter(follow => covers(domain, follow.host))
}

pub fn Follows.add(edit self, follow: Follow) {
  claim every other: Follow {
    @has(other) == ((old self).has(other) or (succeeds and other == follow))
  }

  if @rows.has(follow) { return }
  if @rows.size() >= max_follows { fail Refusal.full(max_follows, "follows") }
  @rows.insert(follow, true)
}

pub fn Follows.remove(edit self, follow: Follow) {
  claim every other: Follow { @has(other) == ((old self).has(other) and other != follow) }

  if not @rows.has(follow) { fail Refusal.no_such_follow }
  @rows.remove(follow)
}

pub fn Follows.cut(edit self, follows: [Follow]) {
  claim every follow: Follow {
    @has(follow) == ((old self).has(follow) and not follows.has(follow))
  }

  for follow in follows { @rows.remove(follow) }
}

// Whether each follow that has been added since `before` passes a test.
pub fn Follows.all_added(self, before: Follows, test: fn(Follow) -> Bool) -> Bool {
  @rows.all_changes(before.rows, (follow, _, row) => row is none or test(follow))
}
