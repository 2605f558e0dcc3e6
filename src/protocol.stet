// Parses a line into a command.
import ./follows { Follow }
import ./refusal { Refusal }

pub type Command = help | quit | follow(Follow) | show_follows

// Each command's form, and what it does.
pub const manual: List<(Text, Text)> = [
  ("follow FOLLOWER FOLLOWED", "record a follow, such as: follow ann bob@far.example"),
  ("follows", "show the follows"),
  ("help", "show this"),
  ("quit", "hang up"),
]

pub fn parse(line: Str) -> Command {
  match line.words().list() {
    ["help"] => :help
    ["quit"] => :quit
    ["follow", follower, followed] => :follow(read_follow(follower, followed))
    ["follows"] => :show_follows
    [verb, ..] => fail misuse_of(verb)
    [] => fail Refusal.unknown_command
  }
}

fn misuse_of(verb: Str) -> Refusal {
  (form, _) = manual.first_where(entry => entry.0.cut(' ').0 == verb) else return :unknown_command
  :usage(form)
}

fn read_follow(follower: Str, followed: Str) -> Follow {
  Follow.parse(follower, followed) else fail Refusal.bad_follow
}
