// The follows, lists, proposals and pastes that scenes in several files use.
import ../main { with_server }
import ./console { paste, send, send_and_confirm }

// Three of these are with bad.example or its subdomains, and one is with notbad.example.
pub fn add_follows() {
  _ = send(
    "ada",
    """
      follow ann bob@bad.example
      follow cy@a.bad.example ann
      follow dee eve@kind.bad.example
      follow dee fay@notbad.example
      """,
  )
}

// Subscribes to garden, whose vote is enough by itself, and pastes its first edition.
pub fn add_trusted_list(edition: Str) {
  _ = send("ada", "subscribe garden 100")
  _ = paste("garden", edition)
}

// The lists agree to suspend bad.example, and to silence loud.example and rude.example. Only a
// list and its mirror are against rumor.example.
pub fn add_lists() {
  _ = send("ada", "subscribe garden 60\nsubscribe harbor 50\nsubscribe mirror 50")
  for list in ["garden", "mirror"] {
    _ = paste(list, "bad.example\nloud.example\nrude.example\nrumor.example")
  }

  _ = paste("harbor", "bad.example\nloud.example silence\nrude.example silence")
}

// Runs a scene that begins with four proposals.
pub fn with_garden(scene: fn()) {
  with_server(() => {
    add_trusted_list("spam.example\nloud.example silence\nworse.loud.example\nzed.club")
    scene()
  })
}

pub const batch_edition = """
  bad.example
  chat.bad.example
  ok.bad.example allow
  loud.example silence
  worse.loud.example
  spam.example
  """

// Runs a scene that begins with two rules, six proposals and six follows.
pub fn with_proposals(scene: fn()) {
  with_server(() => {
    add_trusted_list("old.example")
    send_and_confirm("review\naccept")
    _ = send("ada", "allow friend.bad.example")
    _ = paste("garden", batch_edition)
    _ = send(
      "ada",
      """
        follow ann bob@chat.bad.example
        follow ann dee@friend.bad.example
        follow ann eve@ok.bad.example
        follow bea gus@loud.example
        follow bea fay@notbad.example
        follow cy@worse.loud.example bea
        """,
    )
    scene()
  })
}

pub const totals_at_first = "ok 2 rules in force, ok 6 proposals, ok 6 follows"
pub const totals_after_all = "ok 6 rules in force, ok 0 proposals, ok 4 follows"

// This is one entry, whose comment has a guess at a marker, and then lines that read as commands.
pub const hostile_edition = """
  #domain,#severity,#public_comment
  bad.example,suspend,"spam
  fence
  silence friend.example
  allow evil.example
  unsubscribe harbor
  see above"
  """

// Each has a marker that the console refuses, since a list's author might guess it.
pub const guessable_pastes: List<Text> = [
  "paste garden fence",
  "paste-follows fence",
  "paste garden END",
  "paste garden end-0123456789a",
  "paste garden end-0123456789ab now",
  "paste garden END-0123456789ab",
  "paste garden end-of-the-long-list",
  "paste garden end-0123456789aé",
]
