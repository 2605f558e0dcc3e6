// Going through the proposals one at a time.
import tasks
import server/scenarios
import ../main { with_server }
import ./console {
  bad_marker, confirmation_in, expect_thrown_away, follow_count, not_reviewing, paste, send,
  send_and_confirm, sign_in,
}
import ./fixtures { add_follows, add_lists, add_trusted_list }

with scenarios

test "a review shows each proposal with its votes and the follows that it would cut" {
  with_server(() => {
    add_follows()
    add_lists()
    _ = send("ada", "allow kind.bad.example")
    expect send("ada", "accept") == not_reviewing
    expect send("ada", "review") == """
        == 1 of 3: suspend bad.example (now allowed)
        garden, trust 60, says suspend
        harbor, trust 50, says suspend
        mirror, trust 50, says suspend (not counted: it's tied to one that is)
        support: 110 to suspend, 110 to silence, 100 needed
        ann is followed by cy@a.bad.example
        ann follows bob@bad.example
        This would cut 2 follows of 1 member.
      ok type accept, reject or skip
      """

    confirm = confirmation_in(send("ada", "accept"))
    expect follow_count() == "ok 4 follows"
    expect send("ada", confirm).lines()[..2] == [
      "  bad.example is suspended; cut 2 follows of 1 member",
      "  == 2 of 3: silence loud.example (now allowed)",
    ]
    expect send("ada", "accept").starts_with("  loud.example is silenced\n  == 3 of 3")
    expect send("ada", "skip") == "  skipped rude.example\nok nothing more to review"
    expect send("ada", "proposals") == "  silence rude.example (now allowed)\nok 1 proposal"

    _ = send("ada", "review\nreject just blunt")
    expect send("ada", "review") == "ok nothing more to review"
    expect send("ada", "policy") == """
        allow kind.bad.example (decided by ada)
        allow rude.example (decided by ada: just blunt)
        suspend bad.example (imported by ada)
        silence loud.example (imported by ada)
      ok 4 rules in force
      """
  })
}

test "a rejection makes the subdomains' rules local, and forget withdraws only the one it names" {
  with_server(() => {
    add_trusted_list("a.host.example\nb.host.example")
    send_and_confirm("accept-all")
    _ = paste("garden", "a.host.example\nb.host.example\nhost.example")
    _ = send("ada", "review\nreject too wide")
    expect send("ada", "forget host.example") == "ok host.example is allowed"
    expect send("ada", "proposals") == "  suspend host.example (now allowed)\nok 1 proposal"
    expect send("ada", "policy") == """
        suspend a.host.example (decided by ada: too wide)
        suspend b.host.example (decided by ada: too wide)
      ok 2 rules in force
      """
  })
}

test "a local decision that races an acceptance wins either way" {
  with_server(() => {
    add_lists()
    sign_in("ben")
    confirm = confirmation_in(send("ada", "review\naccept"))
    _ = simulate(only: [], () => {
      tasks.all(() => send("ada", confirm), () => send("ben", "allow bad.example"))
    })

    expect send("ada", "policy") == "  allow bad.example (decided by ben)\nok 1 rule in force"
  })
}

test "when two reviewers answer at once, the slower one is told" {
  with_server(() => {
    add_lists()
    sign_in("ben")
    for admin in ["ada", "ben"] { _ = send(admin, "review loud.example") }
    (accepted, rejected) = simulate(only: [], () => {
      tasks.all(() => send("ada", "accept"), () => send("ben", "reject"))
    })

    too_late = "error that proposal no longer stands, so nothing changed; type skip or review"
    is_silenced = send("ada", "why loud.example").ends_with("is silenced")
    expect (accepted == too_late, rejected == too_late) == (not is_silenced, is_silenced)
  })
}

test "a slip doesn't lose an administrator's place in a review" {
  with_server(() => {
    add_lists()
    _ = send("ada", "review\nskip")
    slip = each(
      "reveiw",
      "acept",
      "accept loud.example",
      "paste",
      "wyh *.a,b #1",
      "\u{feff} skip",
      "\" skip",
    )
    expect send("ada", slip).starts_with("error")
    expect send("ada", "accept").starts_with("  loud.example is silenced\n  == 3 of 3")
  })
}

test "a paste that's thrown away costs no place in a review" {
  with_server(() => {
    add_lists()
    _ = send("ada", "review\nskip")
    expect_thrown_away("paste garden fence\nskip", bad_marker)
    expect send("ada", "accept").starts_with("  loud.example is silenced\n  == 3 of 3")
  })
}
