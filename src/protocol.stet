// Parses a line into a command.
import ./domain { Domain, parse_domain }
import ./follows { Follow }
import ./policy { Reason, Severity }
import ./refusal { Refusal }

pub type Command =
  | help
  | quit
  | follow(Follow)
  | unfollow(Follow)
  | show_follows(under: Domain?)
  | decide(Domain, Severity, Reason)
  | confirm(code: Text)
  | cancel
  | show_policy
  | why(Domain)

// Each command's form, and what it does.
pub const manual: List<(Text, Text)> = [
  ("allow DOMAIN [REASON]", "decide locally not to block a domain and its subdomains"),
  ("silence DOMAIN [REASON]", "decide locally to silence them, which keeps their follows"),
  ("suspend DOMAIN [REASON]", "decide locally to suspend them, which cuts their follows"),
  ("confirm CODE", "go ahead with the suspension that you were just shown"),
  ("cancel", "drop it"),
  ("policy", "show the rules in force"),
  ("why DOMAIN", "explain how a domain stands"),
  ("follow FOLLOWER FOLLOWED", "record a follow, such as: follow ann bob@far.example"),
  ("unfollow FOLLOWER FOLLOWED", "record that a follow has ended"),
  ("follows [DOMAIN]", "show all the follows, or those with a domain"),
  ("help", "show this"),
  ("quit", "hang up"),
]

pub fn parse(line: Str) -> Command {
  words = line.words().list()
  match words {
    ["help"] => :help
    ["quit"] => :quit
    ["follow", follower, followed] => :follow(read_follow(follower, followed))
    ["unfollow", follower, followed] => :unfollow(read_follow(follower, followed))
    ["follows"] => :show_follows(none)
    ["follows", name] => :show_follows(read_domain(name))
    ["allow", name, ..] => :decide(read_domain(name), :allow, read_reason(words[2..]))
    ["silence", name, ..] => :decide(read_domain(name), :silence, read_reason(words[2..]))
    ["suspend", name, ..] => :decide(read_domain(name), :suspend, read_reason(words[2..]))
    ["confirm", code] => :confirm(code)
    ["cancel"] => :cancel
    ["policy"] => :show_policy
    ["why", name] => :why(read_domain(name))
    [verb, ..] => fail misuse_of(verb)
    [] => fail Refusal.unknown_command
  }
}

fn misuse_of(verb: Str) -> Refusal {
  (form, _) = manual.first_where(entry => entry.0.cut(' ').0 == verb) else return :unknown_command
  :usage(form)
}

fn read_follow(follower: Str, followed: Str) -> Follow {
  Follow.parse(follower, followed) else fail Refusal.bad_follow
}

fn read_domain(word: Str) -> Domain { parse_domain(word) else fail Refusal.bad_domain }

fn read_reason(words: [Str]) -> Reason { Reason.of(words.join(" ")) else fail Refusal.bad_reason }
