// Parses a line into a command.
import ./changes { Scope }
import ./domain { Domain, parse_domain }
import ./follows { Follow }
import ./lists { ListName, Trust }
import ./policy { Reason, Severity }
import ./refusal { Refusal }

// A paste goes on until a line that holds just its marker. A botched one is refused only after it
// has been read, or its lines would be taken for commands. A stray list is one that was sent
// outside a paste, so the lines that follow it may be someone else's.
pub type Request =
  | command(Command)
  | paste(Paste, marker: Marker?)
  | botched_paste(Refusal)
  | stray_list

// If the console draws the marker, a list's name is checked only after its paste has been read.
pub type Paste = edition(list: Text) | follows

// No stray word has this form. Nor has an edition's first word, whatever was typed in front of it.
pub type Marker = Text where is_marker(it)

fn is_marker(word: Str) -> Bool {
  rest = word.strip_prefix("end-") else return false
  rest.size >= 12 and rest.bytes.all(c => c is 'a'..='z' | 'A'..='Z' | '0'..='9')
}

pub type Command =
  | help
  | quit
  | follow(Follow)
  | unfollow(Follow)
  | show_follows(under: Domain?)
  | subscribe(ListName, Trust)
  | set_trust(ListName, Trust)
  | unsubscribe(ListName)
  | tie(ListName, ListName)
  | untie(ListName, ListName)
  | show_lists
  | show_proposals(under: Domain?)
  | review(under: Domain?)
  | accept
  | reject(Reason)
  | skip
  | batch(Scope, under: Domain?)
  | hold(Domain)
  | decide(Domain, Severity, Reason)
  | forget(Domain)
  | confirm(code: Text)
  | cancel
  | show_policy
  | export
  | why(Domain)

pub spec fn Command.is_change(self) -> Bool {
  match self {
    :help | :quit | :review(_) | :skip | :batch(_, _) | :hold(_) | :cancel | :why(_) => false
    :show_follows(_) | :show_lists | :show_proposals(_) | :show_policy | :export => false
    else => true
  }
}

// Each command's form, and what it does.
pub const manual: List<(Text, Text)> = [
  ("subscribe LIST TRUST", "add a list, with a trust from 0 to 100"),
  ("paste LIST [MARKER]", "replace its entries with a new edition"),
  ("trust LIST TRUST", "change its trust"),
  ("unsubscribe LIST", "remove it"),
  ("tie LIST LIST", "say that one copies the other, so that they count once"),
  ("untie LIST LIST", "say that it doesn't"),
  ("lists", "show the subscriptions"),
  ("proposals [DOMAIN]", "show what the lists would change"),
  ("review [DOMAIN]", "go through those proposals, one at a time"),
  ("accept", "make the proposed change"),
  ("reject [REASON]", "decide locally that the domain stays as it is"),
  ("skip", "leave it for another day"),
  ("accept-all [DOMAIN]", "accept the proposals as a batch, with one confirmation"),
  ("accept-harmless [DOMAIN]", "do the same for just those that cut no follow"),
  ("hold DOMAIN", "keep a domain and its subdomains out of the batch"),
  ("allow DOMAIN [REASON]", "decide locally not to block a domain and its subdomains"),
  ("silence DOMAIN [REASON]", "decide locally to silence them, which keeps their follows"),
  ("suspend DOMAIN [REASON]", "decide locally to suspend them, which cuts their follows"),
  ("forget DOMAIN", "withdraw a local decision"),
  ("confirm CODE", "go ahead with the suspension or the batch that you were just shown"),
  ("cancel", "drop it"),
  ("policy", "show the rules in force"),
  ("export", "show our blocks as CSV, for the social server to import"),
  ("why DOMAIN", "explain how a domain stands"),
  ("follow FOLLOWER FOLLOWED", "record a follow, such as: follow ann bob@far.example"),
  ("unfollow FOLLOWER FOLLOWED", "record that a follow has ended"),
  ("paste-follows [MARKER]", "record many follows, one on each line"),
  ("follows [DOMAIN]", "show all the follows, or those with a domain"),
  ("help", "show this"),
  ("quit", "hang up"),
]

pub fn parse(line: Str) -> Request {
  words = line.words().list()
  match words {
    ["paste", list, ..] => parse_paste(:edition(list), words[2..])
    ["paste-follows", ..] => parse_paste(:follows, words[1..])
    else => if looks_like_list(words) { :stray_list } else { :command(parse_command(words)) }
  }
}

// `rest` is the words that should be the marker, if there are any.
fn parse_paste(take paste: Paste, rest: [Str]) -> Request {
  if rest.is_empty() { return :paste(paste, none) }

  // The name may hold the start of a list that was pasted before Enter, and so may the marker.
  if paste is :edition(list) {
    _ = read_list_name(list) catch e { return :botched_paste(e) }
  }

  marker = Marker.of(rest.join(" ")) else return :botched_paste(:bad_marker)
  :paste(paste, marker)
}

// No command's name has one of these, and every edition's first word does.
const list_characters = ascii_set(".,#*")

fn looks_like_list(words: [Str]) -> Bool {
  // An edition may begin with a byte order mark and then a space. If its header joined a mistyped
  // command, its first row has to be caught, and that may begin with a quote and then a space.
  first = words.first_where(word => not word.is_blank() and word != "\"") else return false
  first.bytes.any(c => list_characters.has(c))
}

fn parse_command(words: [Str]) -> Command {
  match words {
    ["help"] => :help
    ["quit"] => :quit
    ["follow", follower, followed] => :follow(read_follow(follower, followed))
    ["unfollow", follower, followed] => :unfollow(read_follow(follower, followed))
    ["follows"] => :show_follows(none)
    ["follows", name] => :show_follows(read_domain(name))
    ["subscribe", list, trust] => :subscribe(read_list_name(list), read_trust(trust))
    ["trust", list, trust] => :set_trust(read_list_name(list), read_trust(trust))
    ["unsubscribe", list] => :unsubscribe(read_list_name(list))
    ["tie", list, other] => :tie(read_list_name(list), read_list_name(other))
    ["untie", list, other] => :untie(read_list_name(list), read_list_name(other))
    ["lists"] => :show_lists
    ["proposals"] => :show_proposals(none)
    ["proposals", name] => :show_proposals(read_domain(name))
    ["review"] => :review(none)
    ["review", name] => :review(read_domain(name))
    ["accept"] => :accept
    ["reject", ..] => :reject(read_reason(words[1..]))
    ["skip"] => :skip
    ["accept-all"] => :batch(:every_proposal, none)
    ["accept-all", name] => :batch(:every_proposal, read_domain(name))
    ["accept-harmless"] => :batch(:harmless, none)
    ["accept-harmless", name] => :batch(:harmless, read_domain(name))
    ["hold", name] => :hold(read_domain(name))
    ["allow", name, ..] => :decide(read_domain(name), :allow, read_reason(words[2..]))
    ["silence", name, ..] => :decide(read_domain(name), :silence, read_reason(words[2..]))
    ["suspend", name, ..] => :decide(read_domain(name), :suspend, read_reason(words[2..]))
    ["forget", name] => :forget(read_domain(name))
    ["confirm", code] => :confirm(code)
    ["cancel"] => :cancel
    ["policy"] => :show_policy
    ["export"] => :export
    ["why", name] => :why(read_domain(name))
    [verb, ..] => fail misuse_of(verb)
    [] => fail Refusal.unknown_command
  }
}

fn misuse_of(verb: Str) -> Refusal {
  (form, _) = manual.first_where(entry => entry.0.cut(' ').0 == verb) else return :unknown_command
  :usage(form)
}

fn read_follow(follower: Str, followed: Str) -> Follow {
  Follow.parse(follower, followed) else fail Refusal.bad_follow
}

fn read_domain(word: Str) -> Domain { parse_domain(word) else fail Refusal.bad_domain }

fn read_reason(words: [Str]) -> Reason { Reason.of(words.join(" ")) else fail Refusal.bad_reason }

pub fn read_list_name(word: Str) -> ListName {
  ListName.of(word.lower_ascii()) else fail Refusal.bad_list_name
}

fn read_trust(word: Str) -> Trust {
  number = word.parse_digits(10) else fail Refusal.bad_trust
  Trust.of(number) else fail Refusal.bad_trust
}
