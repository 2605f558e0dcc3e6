// The administrators' own decisions, and the follows that a suspension cuts.
import tasks
import server/scenarios
import ../main { with_server }
import ./console {
  confirmation_in, follow_count, has_changed, nothing_waits, send, send_and_confirm, sign_in,
  wrong_code,
}
import ./fixtures { add_follows, add_trusted_list }

with scenarios

test "a decision reaches subdomains, unless they have their own" {
  with_server(() => {
    _ = send("ada", "allow kind.bad.example\nsilence BAD.example. too much spam")
    expect send("ada", "why a.bad.example") == """
        silence bad.example (decided by ada: too much spam)
      ok a.bad.example is silenced
      """
    expect send("ada", "why a.kind.bad.example").ends_with("ok a.kind.bad.example is allowed")
    expect send("ada", "why notbad.example") == "  no rule covers it\nok notbad.example is allowed"
    expect send("ada", "policy").ends_with("ok 2 rules in force")
  })
}

test "a reason can't take over another administrator's terminal" {
  with_server(() => {
    expect send("ada", "allow a.example \u{1b}[2J")
      == "error a reason can't hold control characters"
  })
}

// ## Suspension

test "a suspension cuts the follows that it showed, for good" {
  with_server(() => {
    add_follows()
    _ = send("ada", "allow kind.bad.example")
    reply = send("ada", "suspend bad.example")
    expect reply == """
        ann is followed by cy@a.bad.example
        ann follows bob@bad.example
        Suspending bad.example cuts 2 follows of 1 member. No cut can be undone.
        This expires if you're idle for 2 minutes.
      ok nothing is suspended yet; type cancel, or {confirmation_in(reply)}
      """
    expect follow_count() == "ok 4 follows"

    expect send("ada", confirmation_in(reply))
      == "ok bad.example is suspended; cut 2 follows of 1 member"
    expect send("ada", "follow ann x@b.bad.example") == "error that account's domain is suspended"
    expect send("ada", "allow bad.example") == "ok bad.example is allowed"
    expect send("ada", confirmation_in(reply)) == nothing_waits
    expect send("ada", "follows") == """
        dee follows eve@kind.bad.example
        dee follows fay@notbad.example
      ok 2 follows
      """
  })
}

test "a suspension names the imported rules that it has replaced" {
  with_server(() => {
    add_trusted_list("a.host.example silence\nb.host.example")
    send_and_confirm("accept-all")
    _ = send("ada", "follow ann bob@a.host.example")
    expect send("ada", confirmation_in(send("ada", "suspend host.example spam"))) == """
        this replaces the imported rule on a.host.example
        this replaces the imported rule on b.host.example
      ok host.example is suspended; cut 1 follow of 1 member
      """
    expect send("ada", "policy")
      == "  suspend host.example (decided by ada: spam)\nok 1 rule in force"
  })
}

test "suspending the end of an IP address doesn't catch the server at that address" {
  with_server(() => {
    expect send("ada", "follow ann bob@192.0.2.1") == "ok recorded"
    expect send("ada", "suspend 2.1").starts_with("error a domain looks like")
  })
}

test "forgetting an exception to a suspension shows its follows, and waits to be confirmed" {
  with_server(() => {
    add_follows()
    send_and_confirm("allow kind.bad.example\nsuspend bad.example")
    reply = send("ada", "forget kind.bad.example")
    expect reply.lines()[..3] == [
      "  dee follows eve@kind.bad.example",
      "  In force now: allow kind.bad.example (decided by ada)",
      "  Suspending kind.bad.example cuts 1 follow of 1 member. No cut can be undone.",
    ]
    expect send("ada", "why kind.bad.example").ends_with("is allowed")
    expect send("ada", confirmation_in(reply))
      == "ok kind.bad.example is suspended; cut 1 follow of 1 member"
    expect send("ada", "follows") == "  dee follows fay@notbad.example\nok 1 follow"
  })
}

test "a suspension that would now do something else has to be confirmed again" {
  with_server(() => {
    add_follows()
    confirm = confirmation_in(send("ada", "suspend bad.example"))
    (meanwhile, losses) = each(
      ("follow gus hal@bad.example", "4 follows of 3 members"),
      ("unfollow ann bob@bad.example", "2 follows of 2 members"),
      ("unfollow ann bob@bad.example\nfollow ann hal@bad.example", "3 follows of 2 members"),
      ("allow kind.bad.example", "2 follows of 1 member"),
      ("allow bad.example they apologized", "3 follows of 2 members"),
    )
    sign_in("ben")
    _ = send("ben", meanwhile)
    follows = send("ben", "follows")

    reply = send("ada", confirm)
    expect reply.contains(has_changed)
    expect send("ada", confirm) == wrong_code
    expect send("ben", "follows") == follows
    expect send("ada", confirmation_in(reply)) == "ok bad.example is suspended; cut {losses}"
  })
}

test "a follow that races a confirmation is refused or shown, and never cut unseen" {
  with_server(() => {
    sign_in("ben")
    confirm = confirmation_in(send("ada", "suspend bad.example"))
    (confirmed, followed) = simulate(only: [], () => {
      tasks.all(() => send("ada", confirm), () => send("ben", "follow ann bob@bad.example"))
    })

    if followed == "ok recorded" {
      expect confirmed.starts_with("  ann follows bob@bad.example\n")
      expect follow_count() == "ok 1 follow"
    } else {
      expect followed == "error that account's domain is suspended"
      expect confirmed == "ok bad.example is suspended"
    }
  })
}
