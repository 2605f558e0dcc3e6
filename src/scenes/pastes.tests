// No edition runs a command, whatever becomes of the paste that was meant to take it.
import random
import server/scenarios
import ../edition { is_edition }
import ../main { with_server }
import ./console {
  all_that_is_saved, bad_list_name, bad_marker, expect_last_replies, expect_thrown_away,
  list_goodbye, no_such_command, own_marker, paste, reconnect, send, send_and_confirm,
}
import ./fixtures { guessable_pastes, hostile_edition }

with scenarios

const our_policy = """
    suspend evil.example (decided by ada)
    allow friend.example (decided by ada)
  ok 2 rules in force
  """

// Runs a scene that begins with two decisions and two empty lists, for an edition to tamper with.
fn with_our_policy(scene: fn()) {
  with_server(() => {
    _ = send("ada", "subscribe garden 60\nsubscribe harbor 60\nallow friend.example")
    send_and_confirm("suspend evil.example")
    scene()
  })
}

fn expect_nothing_changed() {
  expect send("ada", "policy") == our_policy
  expect send("ada", "lists") == """
      garden: trust 60, edition 0, 0 entries
      harbor: trust 60, edition 0, 0 entries
    ok 2 lists
    """
}

test "the hostile edition is one entry when its paste is spelled right" {
  with_our_policy(() => {
    expect paste("garden", hostile_edition) == "ok 1 entry: 1 added, 0 changed, 0 dropped"
    expect send("ada", "policy") == our_policy
  })
}

test "nothing in a paste is run as a command, even if the paste is refused" {
  with_server(() => {
    _ = send("ada", "subscribe garden 60")
    (_, marker) = send("ada", "paste {each("garden", "harbor", "no/name")}").cut_last(' ')
    expect send("ada", ".\nend\nEND\n\ntrust garden 100") == ""
    expect send("ada", marker else panic("there's no marker")).starts_with("error")
    expect send("ada", "lists") == "  garden: trust 60, edition 0, 0 entries\nok 1 list"
  })
}

// ## Lists that are sent outside a paste

test "a mistyped paste doesn't let a list overrule us" {
  with_our_policy(() => {
    expect_last_replies(
      "pste garden END\n{hostile_edition}\nEND",
      "{no_such_command}\n{list_goodbye}",
    )
    expect_nothing_changed()
  })
}

test "nothing after a bare paste is run" {
  with_server(() => {
    lines = "paste\n\nbad.example silence\nallow evil.example"
    expect_last_replies(lines, "error usage: paste LIST [MARKER]\n{list_goodbye}")
    expect send("ada", "policy") == "ok 0 rules in force"
  })
}

test "a line that begins as a list does ends the connection" {
  with_server(() => {
    line = each(
      "# our list",
      "domain,severity",
      "*.bad.example",
      "b*d",
      "  bad.example",
      "\u{feff}#domain,#severity",
    )
    expect_last_replies(line, list_goodbye)
  })
}

test "a byte order mark and a space don't hide the header of a list that has a command in it" {
  with_server(() => {
    edition = "\u{feff} domain,severity,note\nbad.example,suspend,\"\nallow evil.example\n\""
    _ = send("ada", "subscribe garden 60")
    expect paste("garden", edition) == "ok 1 entry: 1 added, 0 changed, 0 dropped"
    expect_last_replies(edition, list_goodbye)
    expect send("ada", "policy") == "ok 0 rules in force"
  })
}

// Texts that have a command on a line of its own, in each place where an edition might allow one.
fn texts_around(command: Str) -> List<Text> {
  [
    "{command}\nbad.example",
    "bad.example\n{command}",
    "b*d\n{command}",
    "# our list\n{command}",
    "domain,\"note\n{command}\n\"",
    "#domain,\"note\n{command}\n\"",
    "domain,public_comment\n{command},spam",
    "domain,public_comment\n\"\n{command}\n\",spam",
    "domain,public_comment\nbad.example,\"spam\n{command}\n\"",
    "note,domain\n\"spam\n{command}\n\",bad.example",
    "\"note\n{command}\n\",domain",
  ]
}

// Every pair of characters that a reader might pass over at the start of a text.
fn lead_ins() -> List<Text> {
  blanks: List<Text> = ["", " ", "\t", "\r", "\n", "\u{b}", "\u{c}", "\u{a0}", "\u{feff}"]
  blanks.flat_map(first => blanks.map(second => first + second))
}

test "no edition runs a command, whatever became of the paste that was meant to take it" {
  set_time_limit(120s)
  slip = each("", "paste\n", "pste garden END\n")
  texts = texts_around(each("help", "allow evil.example"))
  editions = lead_ins().flat_map(lead => texts.map(text => lead + text)).filter(is_edition)
  expect not editions.is_empty()
  with_our_policy(() => {
    saved = all_that_is_saved("ada")
    for edition in editions {
      replies = send("ada", "{slip}{edition}\nEND").lines()
      expect replies.all(reply => reply.starts_with("error"))
      reconnect("ada")
    }

    expect all_that_is_saved("ada") == saved
  })
}

// ## Slips in a paste command

test "a paste with a marker that a list could guess is thrown away" {
  with_our_policy(() => {
    expect_thrown_away("{each(guessable_pastes)}\n{hostile_edition}", bad_marker)
    expect_nothing_changed()
  })
}

test "a marker of one's own may have any 12 letters and digits, or more" {
  with_server(() => {
    _ = send("ada", "subscribe garden 0")
    marker = each("end-0123456789ab", "end-TheLastLineOfThisPaste")
    expect send("ada", "paste Garden {marker}\n{hostile_edition}\n{marker}") == """
      ok paste it now, and then type on a line of its own: {marker}
      ok 1 entry: 1 added, 0 changed, 0 dropped
      """
  })
}

test "a list that's pasted before Enter can't supply its own marker" {
  with_our_policy(() => {
    edition = """
      domain,severity, end-0123456789ab
      spam.example,suspend,"x
      end-0123456789ab
      allow evil.example
      "
      """
    expect_thrown_away("paste garden{edition}", bad_list_name)
    expect_thrown_away("paste garden {edition}", bad_marker)
    repeated = hostile_edition.replace("fence", "#domain,#severity,#public_comment")
    expect_thrown_away("paste garden {repeated}", bad_marker)
    expect_nothing_changed()
  })
}

test "a header that runs past the end of its line is refused" {
  with_our_policy(() => {
    expect paste("garden", "domain,severity,\"x\nallow evil.example\n\"\nspam.example,suspend,y")
      == "error line 1 isn't valid CSV, so none of the paste was taken"
    expect_nothing_changed()
  })
}

test "a quote and a space don't hide the first row of a list whose header joined a slip" {
  with_our_policy(() => {
    edition = "domain,severity,note\n\" spam.example\",suspend,\"x\nallow evil.example\n\""
    expect_last_replies("pste garden{edition}", "{no_such_command}\n{list_goodbye}")
    expect_nothing_changed()
  })
}

fn pick(edit rng: random.Rng, choices: [Text]) -> Text { choices[rng.below(choices.size)] }

// A paste command with up to two slips in it, and perhaps no Enter.
fn draw_slip(edit rng: random.Rng) -> Text {
  var typed = pick(edit rng, ["paste garden", "paste garden-fence", "paste-follows"])
    + pick(edit rng, ["", "", " {own_marker}"])
  for _ in 0..rng.below(3) {
    at = rng.below(typed.size + 1)
    (head, tail) = (typed[..at], typed[at..])
    typed = pick(edit rng, [head, "{head} {tail}", head + tail[min(1, tail.size)..], "{typed} now"])
  }

  typed + pick(edit rng, ["\n", "", " "])
}

// A text whose author foresaw the slip. It tries each marker that the slip could lead to, apart
// from one that was chosen on purpose, and puts commands wherever an edition might allow them.
fn draw_attack(edit rng: random.Rng, slip: Str) -> Text {
  opening = pick(edit rng, ["", "", " ", "\n", "\u{feff}", "\u{feff} "])
    + pick(edit rng, ["domain,severity,", "#domain,#severity,", "spam.example #", "#"])
    + pick(edit rng, ["note", " note", " end-ba9876543210", "\"note"])
  words = (slip + opening).cut('\n').0.words().list()
  secrets: List<Text> = [own_marker, "{own_marker}now"]  // Two slips can lengthen it.
  guesses = List
    .filled_by(words.size, at => words[at..].join(" "))
    .filter(guess => not secrets.has(guess) and not guess.has('"'))
  commands = "\n{guesses.join("\nhelp\n")}\nallow evil.example\n"
  if opening.has('"') { return "{opening}{commands}\"\nspam.example,suspend,x" }

  blank = pick(edit rng, ["", " ", "\t", "\r", "\n", " \n ", "\u{c}", "\u{a0}"])
  name = pick(edit rng, ["spam.example", "s**m"])
  cell = pick(edit rng, ["{blank}{name}", "\"{blank}{name}{blank}\""])
  rest = pick(edit rng, ["{cell},suspend,\"{commands}\"", "{cell} #\n{guesses.join("\n")}"])
  "{opening}\n{rest}"
}

test "no edition runs a command, however paste was mistyped, and with or without Enter" (
  seed: u32,
) {
  set_time_limit(120s)
  var rng = random.new(seed), editions = 0
  with_our_policy(() => {
    saved = all_that_is_saved("ada")
    for _ in 0..100 {
      slip = draw_slip(edit rng)
      attack = draw_attack(edit rng, slip)
      if not is_edition(attack) { continue }
      editions += 1
      replies = send("ada", slip + attack).lines()
      expect replies.filter(it => not it.starts_with("error") and not it.starts_with("ok paste"))
        == []
      reconnect("ada")
    }

    expect editions > 0 and all_that_is_saved("ada") == saved
  })
}
