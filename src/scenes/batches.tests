// Accepting many proposals with one confirmation.
import tasks
import server/scenarios { server_log }
import ./console {
  all_that_is_saved, confirmation_in, follow_count, has_changed, not_reviewing, nothing_waits,
  paste, restart_and_sign_in, scripted, send, sign_in, totals, wrong_code,
}
import ./fixtures { batch_edition, totals_after_all, totals_at_first, with_proposals }

with scenarios

const batch_prompt = "nothing is accepted yet; type cancel, hold DOMAIN, or"

test "a batch shows its proposals and follows, and accepts them all with one confirmation" {
  with_proposals(() => {
    reply = send("ada", "accept-all")
    expect reply == """
        suspend bad.example (now allowed)
        suspend chat.bad.example (now allowed)
        silence loud.example (now allowed)
        suspend worse.loud.example (now allowed)
        allow old.example (now suspended)
        suspend spam.example (now allowed)
        ann follows bob@chat.bad.example
        bea is followed by cy@worse.loud.example
        Accepting 6 proposals: 4 to suspend, 1 to silence, 1 to allow; 0 left out.
        This cuts 2 follows of 2 members. No cut can be undone.
        This expires if you're idle for 2 minutes.
      ok nothing is accepted yet; type cancel, hold DOMAIN, or {confirmation_in(reply)}
      """
    expect totals("ada") == totals_at_first

    summary = "accepted 6 proposals; cut 2 follows of 2 members"
    expect send("ada", confirmation_in(reply)) == "ok {summary}"
    expect server_log(0).any(line => line.contains("ada") and line.contains(summary))
    expect send("ada", confirmation_in(reply)) == nothing_waits

    restart_and_sign_in("ben")
    expect send("ben", "follows\nproposals\npolicy") == """
        ann follows dee@friend.bad.example
        ann follows eve@ok.bad.example
        bea follows gus@loud.example
        bea follows fay@notbad.example
      ok 4 follows
      ok 0 proposals
        allow friend.bad.example (decided by ada)
        suspend bad.example (imported by ada)
        silence loud.example (imported by ada)
        allow ok.bad.example (imported by ada)
        suspend spam.example (imported by ada)
        suspend worse.loud.example (imported by ada)
      ok 6 rules in force
      """
  })
}

test "a batch waits to be confirmed even if it suspends nothing" {
  with_proposals(() => {
    reply = send("ada", "accept-all OLD.example.")
    expect reply.lines()[..3] == [
      "  allow old.example (now suspended)",
      "  Accepting 1 proposal: 0 to suspend, 0 to silence, 1 to allow; 5 left out.",
      "  This cuts no follows. No cut can be undone.",
    ]
    expect totals("ada") == totals_at_first
    expect send("ada", confirmation_in(reply)) == "ok accepted 1 proposal; cut no follows"
  })
}

// ## Changes before the confirmation

test "a batch whose proposals or follows have changed has to be confirmed again" {
  with_proposals(() => {
    confirm = confirmation_in(send("ada", "accept-all"))
    (meanwhile, summary) = each(
      ("follow ann hal@spam.example", "6 proposals; cut 3 follows of 2 members"),
      ("unfollow ann bob@chat.bad.example", "6 proposals; cut 1 follow of 1 member"),
      (
        "unfollow ann bob@chat.bad.example\nfollow bea bob@chat.bad.example",
        "6 proposals; cut 2 follows of 1 member",
      ),
      ("silence spam.example\nforget spam.example", "6 proposals; cut 2 follows of 2 members"),
      ("allow loud.example", "4 proposals; cut 1 follow of 1 member"),
      (
        "subscribe new 100\n" + scripted("paste new", "z.example"),
        "7 proposals; cut 2 follows of 2 members",
      ),
    )
    sign_in("ben")
    _ = send("ben", meanwhile)
    saved = all_that_is_saved("ben")

    reply = send("ada", confirm)
    expect reply.ends_with("\n{has_changed} {batch_prompt} {confirmation_in(reply)}")
    expect send("ada", confirm) == wrong_code
    expect all_that_is_saved("ben") == saved
    expect send("ada", confirmation_in(reply)) == "ok accepted {summary}"
  })
}

test "a change that alters neither its proposals nor its follows doesn't stop a batch" {
  with_proposals(() => {
    confirm = confirmation_in(send("ada", "accept-all bad.example"))
    sign_in("ben")
    _ = send("ben", "allow spam.example\nallow new.bad.example\nfollow ann hal@new.bad.example")
    expect send("ada", confirm) == "ok accepted 2 proposals; cut 1 follow of 1 member"
    expect totals("ada") == "ok 6 rules in force, ok 3 proposals, ok 6 follows"
  })
}

test "a batch that a local decision has emptied does nothing" {
  with_proposals(() => {
    confirm = confirmation_in(send("ada", "accept-all spam.example"))
    sign_in("ben")
    _ = send("ben", "allow spam.example")
    expect send("ada", confirm) == "{has_changed} nothing to accept; 5 left out"
    expect send("ada", confirm) == nothing_waits
    expect send("ada", "why spam.example").ends_with("ok spam.example is allowed")
  })
}

// ## Harmless proposals

test "the harmless proposals can be accepted together, and cut no follow" {
  with_proposals(() => {
    reply = send("ada", "accept-harmless")
    expect reply == """
        silence loud.example (now allowed)
        allow old.example (now suspended)
        suspend spam.example (now allowed)
        Accepting 3 proposals: 1 to suspend, 1 to silence, 1 to allow; 3 left out.
        This cuts no follows. No cut can be undone.
        This expires if you're idle for 2 minutes.
      ok {batch_prompt} {confirmation_in(reply)}
      """
    expect send("ada", confirmation_in(reply)) == "ok accepted 3 proposals; cut no follows"
    expect follow_count() == "ok 6 follows"
    expect send("ada", "proposals") == """
        suspend bad.example (now allowed)
        suspend chat.bad.example (now allowed)
        suspend worse.loud.example (now silenced)
      ok 3 proposals
      """
    expect send("ada", "accept-harmless") == "ok nothing to accept; 3 left out"
  })
}

test "a harmless batch can be limited to a domain" {
  with_proposals(() => {
    expect send("ada", "accept-harmless loud.example").lines()[..2] == [
      "  silence loud.example (now allowed)",
      "  Accepting 1 proposal: 0 to suspend, 1 to silence, 0 to allow; 5 left out.",
    ]
  })
}

test "a proposal that's no longer harmless leaves the batch, which is shown again" {
  with_proposals(() => {
    confirm = confirmation_in(send("ada", "accept-harmless"))
    sign_in("ben")
    _ = send("ben", "follow ann hal@spam.example")
    reply = send("ada", confirm)
    expect reply == """
        silence loud.example (now allowed)
        allow old.example (now suspended)
        Accepting 2 proposals: 0 to suspend, 1 to silence, 1 to allow; 4 left out.
        This cuts no follows. No cut can be undone.
        This expires if you're idle for 2 minutes.
      {has_changed} {batch_prompt} {confirmation_in(reply)}
      """
    expect totals("ben") == "ok 2 rules in force, ok 6 proposals, ok 7 follows"

    _ = send("ben", "follow ann ivy@far.example")
    expect send("ada", confirmation_in(reply)) == "ok accepted 2 proposals; cut no follows"
    expect follow_count() == "ok 8 follows"
  })
}

// ## Holds

test "holds drop proposals from a batch, add up, and end with it" {
  with_proposals(() => {
    first = confirmation_in(send("ada", "accept-all"))
    reply = send("ada", "hold chat.bad.example")
    expect reply == """
        silence loud.example (now allowed)
        suspend worse.loud.example (now allowed)
        allow old.example (now suspended)
        suspend spam.example (now allowed)
        bea is followed by cy@worse.loud.example
        Accepting 4 proposals: 2 to suspend, 1 to silence, 1 to allow; 2 left out.
        This cuts 1 follow of 1 member. No cut can be undone.
        This expires if you're idle for 2 minutes.
      ok {batch_prompt} {confirmation_in(reply)}
      """
    expect send("ada", first) == wrong_code

    latest = send("ada", "hold loud.example")
    expect latest.lines()[..3] == [
      "  allow old.example (now suspended)",
      "  suspend spam.example (now allowed)",
      "  Accepting 2 proposals: 1 to suspend, 0 to silence, 1 to allow; 4 left out.",
    ]
    expect send("ada", "hold notspam.example") == "error that holds back nothing in this batch"
    expect send("ada", confirmation_in(latest)) == "ok accepted 2 proposals; cut no follows"
    expect send("ada", "policy") == """
        allow friend.bad.example (decided by ada)
        suspend spam.example (imported by ada)
      ok 2 rules in force
      """
    expect send("ada", "accept-all").lines().filter(line => line.contains("(now ")) == [
      "  suspend bad.example (now allowed)",
      "  suspend chat.bad.example (now allowed)",
      "  silence loud.example (now allowed)",
      "  suspend worse.loud.example (now allowed)",
    ]
  })
}

test "nothing waits once a hold has emptied a batch" {
  with_proposals(() => {
    _ = send("ada", "review")
    reply = send("ada", "accept-all loud.example")
    expect reply.lines()[..4] == [
      "  silence loud.example (now allowed)",
      "  suspend worse.loud.example (now allowed)",
      "  bea is followed by cy@worse.loud.example",
      "  Accepting 2 proposals: 1 to suspend, 1 to silence, 0 to allow; 4 left out.",
    ]
    expect send("ada", "hold worse.loud.example") == "ok nothing to accept; 6 left out"
    expect send("ada", confirmation_in(reply)) == nothing_waits
    expect send("ada", "hold spam.example") == "error no batch is waiting"
    expect send("ada", "accept") == not_reviewing
  })
}

test "a hold also keeps out later proposals, unless it was refused" {
  with_proposals(() => {
    _ = send("ada", "accept-all")
    confirm = confirmation_in(send("ada", "hold spam.example"))
    _ = send("ada", "hold z.example")
    _ = paste("garden", "{batch_edition}\nmore.spam.example\nz.example")
    reply = send("ada", confirm)
    expect reply.contains("  suspend z.example (now allowed)\n") and not reply.contains("spam")

    _ = paste("garden", "{batch_edition}\nother.spam.example\nz.example")
    expect send("ada", confirmation_in(reply)).starts_with("ok accepted 6 proposals")
  })
}

test "a hold slips no new proposal into a batch" {
  with_proposals(() => {
    _ = send("ada", "accept-all")
    _ = paste("garden", "{batch_edition}\nz.example")
    reply = send("ada", "hold spam.example")
    expect reply.contains("Accepting 5 proposals") and not reply.contains("z.example")
    expect send("ada", confirmation_in(reply)).contains(has_changed)
  })
}

// ## Races

test "a follow that races a batch is refused or shown, and never cut unseen" {
  with_proposals(() => {
    sign_in("ben")
    confirm = confirmation_in(send("ada", "accept-all spam.example"))
    (confirmed, followed) = simulate(only: [], () => {
      tasks.all(() => send("ada", confirm), () => send("ben", "follow ann hal@spam.example"))
    })

    if followed == "ok recorded" {
      expect confirmed.contains("  ann follows hal@spam.example\n")
      expect follow_count() == "ok 7 follows"
    } else {
      expect followed == "error that account's domain is suspended"
      expect confirmed == "ok accepted 1 proposal; cut no follows"
    }
  })
}

test "when two administrators confirm the same batch at once, the slower one is told" {
  with_proposals(() => {
    sign_in("ben")
    adas = confirmation_in(send("ada", "accept-all"))
    bens = confirmation_in(send("ben", "accept-all"))
    (to_ada, to_ben) =
      simulate(only: [], () => { tasks.all(() => send("ada", adas), () => send("ben", bens)) })

    expect [to_ada, to_ben].sorted() == [
      "{has_changed} nothing to accept; 0 left out",
      "ok accepted 6 proposals; cut 2 follows of 2 members",
    ]
    expect totals("ada") == totals_after_all
  })
}
