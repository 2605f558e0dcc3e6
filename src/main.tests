// These tests run the real main on a simulated network, disk and clock.
import tasks
import server/scenarios { checkpoint, send_sigterm, server_log, set_disk_fault, wait, write_bytes }
import ./scenes/console {
  all_that_is_saved, bad_marker, confirmation_in, csv_header, empty_export, expect_thrown_away,
  follow_count, has_changed, no_such_command, not_reviewing, not_saved, nothing_waits, paste,
  restart_and_sign_in, scripted, send, send_and_confirm, sign_in, totals, wrong_code,
}
import ./scenes/fixtures {
  add_follows, add_lists, add_trusted_list, batch_edition, totals_after_all, totals_at_first,
  with_garden, with_proposals,
}

with scenarios

// Runs a scene in which Ada has signed in.
pub fn with_server(scene: fn()) {
  scenarios.run(main, settings: console.arguments.map(it => it[..]), () => {
    sign_in("ada")
    scene()
  })
}

// ## Connections

test "a stranger is hung up on, and none of their commands are run" {
  with_server(() => {
    (first_line, answer) = each(("follows", "sign in first"), ("login no", "that token is wrong"))
    reply = write_bytes("stranger", "{first_line}\nfollow ann bob@far.example\n", 1s)
    expect reply.bytes() == "ok blocklist console; sign in with: login TOKEN\nerror {answer}\n"
    expect reply.is_closed()
    expect send("ada", "follows") == "ok 0 follows"
  })
}

test "a token that's nearly right shows nothing that's saved, and gets no second try" {
  with_server(() => {
    add_follows()
    add_lists()
    _ = send("ada", "silence loud.example")
    token = "token-of-ada-0123456789"
    guess: Text =
      each("ada", "ada:{token}", "{token}0", token.trim_suffix("9"), token.upper_ascii())
    reply = write_bytes("stranger", "login {guess}\nlogin {token}\nfollows\n", 1s)
    expect reply.bytes().cut('\n').1 == "error that token is wrong\n".bytes and reply.is_closed()
  })
}

test "a short token gets a warning, and still works" {
  scenarios.run(main, settings: ["--listen", "127.0.0.1:8090", "ADMINS=ada:x"], () => {
    expect server_log(0).any(line => line.contains("ADMINS has a token under 16 bytes"))
    expect send("ada", "login x").ends_with("ok hello, ada; help lists the commands")
  })
}

// Sends text as it is, and expects the server to hang up with this message.
fn expect_hang_up(caller: Str, text: Str, message: Str) {
  reply = write_bytes(caller, text, 2s)
  expect reply.bytes() == "error {message}; goodbye\n" and reply.is_closed()
}

fn is_connected(caller: Str) -> Bool { not write_bytes(caller, "", 100ms).is_closed() }

test "a caller has one minute to sign in, even if they keep typing" {
  with_server(() => {
    typed = each("", "l")
    _ = write_bytes("stranger", "", 100ms)
    for _ in 0..2 {
      wait(29s)
      expect not write_bytes("stranger", typed, 500ms).is_closed()
    }

    expect_hang_up("stranger", "", "you were idle for too long")
  })
}

test "an administrator who signs in at the last moment has 30 silent minutes after each command" {
  with_server(() => {
    expect is_connected("ben")
    wait(59s)
    sign_in("ben")
    wait(30m - 1s)
    expect send("ben", "lists") == "ok 0 lists"
    wait(30m - 1s)
    expect is_connected("ben")
    expect_hang_up("ben", "", "you were idle for too long")
  })
}

test "a command can have 1,024 bytes, and no part of a longer one is run" {
  with_server(() => {
    ending = each("", "\r")
    expect send("ada", "allow a.example ".pad_end(1_024, 'x') + ending) == "ok a.example is allowed"
    too_long = "allow b.example ".pad_end(1_025, 'x')
    expect_hang_up("ada", "{too_long}{ending}\nallow c.example\n", "that's too long")
    sign_in("ben")
    expect send("ben", "policy").ends_with("ok 1 rule in force")
  })
}

test "a slip of the fingers doesn't end an administrator's session" {
  with_server(() => {
    expect send("ada", "\r\nfolow") == no_such_command
    expect send("ada", "follow ann") == "error usage: follow FOLLOWER FOLLOWED"
    expect send("ada", "help").contains("  quit ")
    expect write_bytes("ada", "quit\r\n", 1s).is_closed()
  })
}

test "there's nothing to cancel or skip at first, and quit says goodbye" {
  with_server(() => {
    expect send("ada", "cancel") == nothing_waits
    expect send("ada", "skip") == not_reviewing
    reply = write_bytes("ada", "quit\n", 1s)
    expect reply.bytes() == "ok goodbye, ada\n" and reply.is_closed()
  })
}

test "a shutdown doesn't wait for an idle administrator" {
  with_server(() => {
    since = checkpoint()
    send_sigterm()
    expect since.exit_codes() == [0]
    expect checkpoint().at - since.at < 1000
  })
}

// ## Follows

test "follows go both ways, count once and survive a power failure" {
  with_server(() => {
    for pair in ["ann bob@far.example", "@Ann @Bob@FAR.example.", "bob@far.example ann"] {
      expect send("ada", "follow {pair}") == "ok recorded"
    }

    restart_and_sign_in("ben")
    expect send("ben", "follows") == """
        ann follows bob@far.example
        ann is followed by bob@far.example
      ok 2 follows
      """
  })
}

test "a follow can be found by its domain, and ended" {
  with_server(() => {
    _ = send("ada", "follow ann bob@a.bad.example\nfollow ann cy@notbad.example")
    expect send("ada", "follows bad.example") == "  ann follows bob@a.bad.example\nok 1 follow"
    expect send("ada", "unfollow ann bob@a.bad.example") == "ok removed"
    expect send("ada", "unfollow ann bob@a.bad.example") == "error there's no such follow"
    expect send("ada", "follows") == "  ann follows cy@notbad.example\nok 1 follow"
  })
}

test "follows can be pasted, apart from those with suspended domains" {
  with_server(() => {
    send_and_confirm("suspend bad.example")
    expect send("ada", scripted("paste-follows", "ann cy@far.example\nann"))
      .ends_with("error line 2 isn't a follow, so none of the paste was taken")
    expect send("ada", scripted("paste-follows", "ann bob@far.example\n\nbob@bad.example ann"))
      .ends_with("ok recorded 1 follow; left out 1 with suspended domains")
    expect send("ada", "follows") == "  ann follows bob@far.example\nok 1 follow"
  })
}

test "a follow that's pasted twice is counted twice, and kept once" {
  with_server(() => {
    expect send("ada", scripted("paste-follows", "ann bob@far.example\n@Ann @Bob@FAR.example"))
      .ends_with("\nok recorded 2 follows")
    expect send("ada", "follows") == "  ann follows bob@far.example\nok 1 follow"
  })
}

test "a follow needs one member and one remote account" {
  with_server(() => {
    for pair in ["ann bob", "a@x.example b@y.example", "ann @far.example", "ann bob@far"] {
      expect send("ada", "follow {pair}").starts_with("error a follow joins")
    }
  })
}

test "a change that can't be saved is reported, and isn't seen later" {
  with_server(() => {
    set_disk_fault(:full)
    expect send("ada", "follow ann bob@far.example") == not_saved
    expect send("ada", "follows") == "ok 0 follows"
  })
}

// ## Local decisions

test "a decision reaches subdomains, unless they have their own" {
  with_server(() => {
    _ = send("ada", "allow kind.bad.example\nsilence BAD.example. too much spam")
    expect send("ada", "why a.bad.example") == """
        silence bad.example (decided by ada: too much spam)
      ok a.bad.example is silenced
      """
    expect send("ada", "why a.kind.bad.example").ends_with("ok a.kind.bad.example is allowed")
    expect send("ada", "why notbad.example") == "  no rule covers it\nok notbad.example is allowed"
    expect send("ada", "policy").ends_with("ok 2 rules in force")
  })
}

test "a reason can't take over another administrator's terminal" {
  with_server(() => {
    expect send("ada", "allow a.example \u{1b}[2J")
      == "error a reason can't hold control characters"
  })
}

// ## Suspension

test "a suspension cuts the follows that it showed, for good" {
  with_server(() => {
    add_follows()
    _ = send("ada", "allow kind.bad.example")
    reply = send("ada", "suspend bad.example")
    expect reply == """
        ann is followed by cy@a.bad.example
        ann follows bob@bad.example
        Suspending bad.example cuts 2 follows of 1 member. No cut can be undone.
        This expires if you're idle for 2 minutes.
      ok nothing is suspended yet; type cancel, or {confirmation_in(reply)}
      """
    expect follow_count() == "ok 4 follows"

    expect send("ada", confirmation_in(reply))
      == "ok bad.example is suspended; cut 2 follows of 1 member"
    expect send("ada", "follow ann x@b.bad.example") == "error that account's domain is suspended"
    expect send("ada", "allow bad.example") == "ok bad.example is allowed"
    expect send("ada", confirmation_in(reply)) == nothing_waits
    expect send("ada", "follows") == """
        dee follows eve@kind.bad.example
        dee follows fay@notbad.example
      ok 2 follows
      """
  })
}

test "a suspension names the imported rules that it has replaced" {
  with_server(() => {
    add_trusted_list("a.host.example silence\nb.host.example")
    send_and_confirm("accept-all")
    _ = send("ada", "follow ann bob@a.host.example")
    expect send("ada", confirmation_in(send("ada", "suspend host.example spam"))) == """
        this replaces the imported rule on a.host.example
        this replaces the imported rule on b.host.example
      ok host.example is suspended; cut 1 follow of 1 member
      """
    expect send("ada", "policy")
      == "  suspend host.example (decided by ada: spam)\nok 1 rule in force"
  })
}

test "suspending the end of an IP address doesn't catch the server at that address" {
  with_server(() => {
    expect send("ada", "follow ann bob@192.0.2.1") == "ok recorded"
    expect send("ada", "suspend 2.1").starts_with("error a domain looks like")
  })
}

test "forgetting an exception to a suspension shows its follows, and waits to be confirmed" {
  with_server(() => {
    add_follows()
    send_and_confirm("allow kind.bad.example\nsuspend bad.example")
    reply = send("ada", "forget kind.bad.example")
    expect reply.lines()[..3] == [
      "  dee follows eve@kind.bad.example",
      "  In force now: allow kind.bad.example (decided by ada)",
      "  Suspending kind.bad.example cuts 1 follow of 1 member. No cut can be undone.",
    ]
    expect send("ada", "why kind.bad.example").ends_with("is allowed")
    expect send("ada", confirmation_in(reply))
      == "ok kind.bad.example is suspended; cut 1 follow of 1 member"
    expect send("ada", "follows") == "  dee follows fay@notbad.example\nok 1 follow"
  })
}

test "a suspension that would now do something else has to be confirmed again" {
  with_server(() => {
    add_follows()
    confirm = confirmation_in(send("ada", "suspend bad.example"))
    (meanwhile, losses) = each(
      ("follow gus hal@bad.example", "4 follows of 3 members"),
      ("unfollow ann bob@bad.example", "2 follows of 2 members"),
      ("unfollow ann bob@bad.example\nfollow ann hal@bad.example", "3 follows of 2 members"),
      ("allow kind.bad.example", "2 follows of 1 member"),
      ("allow bad.example they apologized", "3 follows of 2 members"),
    )
    sign_in("ben")
    _ = send("ben", meanwhile)
    follows = send("ben", "follows")

    reply = send("ada", confirm)
    expect reply.contains(has_changed)
    expect send("ada", confirm) == wrong_code
    expect send("ben", "follows") == follows
    expect send("ada", confirmation_in(reply)) == "ok bad.example is suspended; cut {losses}"
  })
}

test "a follow that races a confirmation is refused or shown, and never cut unseen" {
  with_server(() => {
    sign_in("ben")
    confirm = confirmation_in(send("ada", "suspend bad.example"))
    (confirmed, followed) = simulate(only: [], () => {
      tasks.all(() => send("ada", confirm), () => send("ben", "follow ann bob@bad.example"))
    })

    if followed == "ok recorded" {
      expect confirmed.starts_with("  ann follows bob@bad.example\n")
      expect follow_count() == "ok 1 follow"
    } else {
      expect followed == "error that account's domain is suspended"
      expect confirmed == "ok bad.example is suspended"
    }
  })
}

test "whatever fails, a suspension happens whole or not at all, and a reported one is kept" {
  with_server(() => {
    add_follows()
    confirm = confirmation_in(send("ada", "suspend bad.example"))
    reply = simulate(() => send("ada", confirm))

    sign_in("ben")
    seen = send("ben", "why bad.example\nfollows").lines().filter(line => line.starts_with("ok"))
    was_saved = seen == ["ok bad.example is suspended", "ok 1 follow"]
    was_dropped = seen == ["ok bad.example is allowed", "ok 4 follows"]
    expect was_saved or (was_dropped and not reply.starts_with("ok"))
  })
}

// ## Review

test "a review shows each proposal with its votes and the follows that it would cut" {
  with_server(() => {
    add_follows()
    add_lists()
    _ = send("ada", "allow kind.bad.example")
    expect send("ada", "accept") == not_reviewing
    expect send("ada", "review") == """
        == 1 of 3: suspend bad.example (now allowed)
        garden, trust 60, says suspend
        harbor, trust 50, says suspend
        mirror, trust 50, says suspend (not counted: it's tied to one that is)
        support: 110 to suspend, 110 to silence, 100 needed
        ann is followed by cy@a.bad.example
        ann follows bob@bad.example
        This would cut 2 follows of 1 member.
      ok type accept, reject or skip
      """

    confirm = confirmation_in(send("ada", "accept"))
    expect follow_count() == "ok 4 follows"
    expect send("ada", confirm).lines()[..2] == [
      "  bad.example is suspended; cut 2 follows of 1 member",
      "  == 2 of 3: silence loud.example (now allowed)",
    ]
    expect send("ada", "accept").starts_with("  loud.example is silenced\n  == 3 of 3")
    expect send("ada", "skip") == "  skipped rude.example\nok nothing more to review"
    expect send("ada", "proposals") == "  silence rude.example (now allowed)\nok 1 proposal"

    _ = send("ada", "review\nreject just blunt")
    expect send("ada", "review") == "ok nothing more to review"
    expect send("ada", "policy") == """
        allow kind.bad.example (decided by ada)
        allow rude.example (decided by ada: just blunt)
        suspend bad.example (imported by ada)
        silence loud.example (imported by ada)
      ok 4 rules in force
      """
  })
}

test "a rejection makes the subdomains' rules local, and forget withdraws only the one it names" {
  with_server(() => {
    add_trusted_list("a.host.example\nb.host.example")
    send_and_confirm("accept-all")
    _ = paste("garden", "a.host.example\nb.host.example\nhost.example")
    _ = send("ada", "review\nreject too wide")
    expect send("ada", "forget host.example") == "ok host.example is allowed"
    expect send("ada", "proposals") == "  suspend host.example (now allowed)\nok 1 proposal"
    expect send("ada", "policy") == """
        suspend a.host.example (decided by ada: too wide)
        suspend b.host.example (decided by ada: too wide)
      ok 2 rules in force
      """
  })
}

test "a local decision that races an acceptance wins either way" {
  with_server(() => {
    add_lists()
    sign_in("ben")
    confirm = confirmation_in(send("ada", "review\naccept"))
    _ = simulate(only: [], () => {
      tasks.all(() => send("ada", confirm), () => send("ben", "allow bad.example"))
    })

    expect send("ada", "policy") == "  allow bad.example (decided by ben)\nok 1 rule in force"
  })
}

test "when two reviewers answer at once, the slower one is told" {
  with_server(() => {
    add_lists()
    sign_in("ben")
    for admin in ["ada", "ben"] { _ = send(admin, "review loud.example") }
    (accepted, rejected) = simulate(only: [], () => {
      tasks.all(() => send("ada", "accept"), () => send("ben", "reject"))
    })

    too_late = "error that proposal no longer stands, so nothing changed; type skip or review"
    is_silenced = send("ada", "why loud.example").ends_with("is silenced")
    expect (accepted == too_late, rejected == too_late) == (not is_silenced, is_silenced)
  })
}

test "a slip doesn't lose an administrator's place in a review" {
  with_server(() => {
    add_lists()
    _ = send("ada", "review\nskip")
    slip = each(
      "reveiw",
      "acept",
      "accept loud.example",
      "paste",
      "wyh *.a,b #1",
      "\u{feff} skip",
      "\" skip",
    )
    expect send("ada", slip).starts_with("error")
    expect send("ada", "accept").starts_with("  loud.example is silenced\n  == 3 of 3")
  })
}

test "a paste that's thrown away costs no place in a review" {
  with_server(() => {
    add_lists()
    _ = send("ada", "review\nskip")
    expect_thrown_away("paste garden fence\nskip", bad_marker)
    expect send("ada", "accept").starts_with("  loud.example is silenced\n  == 3 of 3")
  })
}

// ## Batches

const batch_prompt = "nothing is accepted yet; type cancel, hold DOMAIN, or"

test "a batch shows its proposals and follows, and accepts them all with one confirmation" {
  with_proposals(() => {
    reply = send("ada", "accept-all")
    expect reply == """
        suspend bad.example (now allowed)
        suspend chat.bad.example (now allowed)
        silence loud.example (now allowed)
        suspend worse.loud.example (now allowed)
        allow old.example (now suspended)
        suspend spam.example (now allowed)
        ann follows bob@chat.bad.example
        bea is followed by cy@worse.loud.example
        Accepting 6 proposals: 4 to suspend, 1 to silence, 1 to allow; 0 left out.
        This cuts 2 follows of 2 members. No cut can be undone.
        This expires if you're idle for 2 minutes.
      ok nothing is accepted yet; type cancel, hold DOMAIN, or {confirmation_in(reply)}
      """
    expect totals("ada") == totals_at_first

    summary = "accepted 6 proposals; cut 2 follows of 2 members"
    expect send("ada", confirmation_in(reply)) == "ok {summary}"
    expect server_log(0).any(line => line.contains("ada") and line.contains(summary))
    expect send("ada", confirmation_in(reply)) == nothing_waits

    restart_and_sign_in("ben")
    expect send("ben", "follows\nproposals\npolicy") == """
        ann follows dee@friend.bad.example
        ann follows eve@ok.bad.example
        bea follows gus@loud.example
        bea follows fay@notbad.example
      ok 4 follows
      ok 0 proposals
        allow friend.bad.example (decided by ada)
        suspend bad.example (imported by ada)
        silence loud.example (imported by ada)
        allow ok.bad.example (imported by ada)
        suspend spam.example (imported by ada)
        suspend worse.loud.example (imported by ada)
      ok 6 rules in force
      """
  })
}

test "a batch waits to be confirmed even if it suspends nothing" {
  with_proposals(() => {
    reply = send("ada", "accept-all OLD.example.")
    expect reply.lines()[..3] == [
      "  allow old.example (now suspended)",
      "  Accepting 1 proposal: 0 to suspend, 0 to silence, 1 to allow; 5 left out.",
      "  This cuts no follows. No cut can be undone.",
    ]
    expect totals("ada") == totals_at_first
    expect send("ada", confirmation_in(reply)) == "ok accepted 1 proposal; cut no follows"
  })
}

test "a batch whose proposals or follows have changed has to be confirmed again" {
  with_proposals(() => {
    confirm = confirmation_in(send("ada", "accept-all"))
    (meanwhile, summary) = each(
      ("follow ann hal@spam.example", "6 proposals; cut 3 follows of 2 members"),
      ("unfollow ann bob@chat.bad.example", "6 proposals; cut 1 follow of 1 member"),
      (
        "unfollow ann bob@chat.bad.example\nfollow bea bob@chat.bad.example",
        "6 proposals; cut 2 follows of 1 member",
      ),
      ("silence spam.example\nforget spam.example", "6 proposals; cut 2 follows of 2 members"),
      ("allow loud.example", "4 proposals; cut 1 follow of 1 member"),
      (
        "subscribe new 100\n" + scripted("paste new", "z.example"),
        "7 proposals; cut 2 follows of 2 members",
      ),
    )
    sign_in("ben")
    _ = send("ben", meanwhile)
    saved = all_that_is_saved("ben")

    reply = send("ada", confirm)
    expect reply.ends_with("\n{has_changed} {batch_prompt} {confirmation_in(reply)}")
    expect send("ada", confirm) == wrong_code
    expect all_that_is_saved("ben") == saved
    expect send("ada", confirmation_in(reply)) == "ok accepted {summary}"
  })
}

test "a change that alters neither its proposals nor its follows doesn't stop a batch" {
  with_proposals(() => {
    confirm = confirmation_in(send("ada", "accept-all bad.example"))
    sign_in("ben")
    _ = send("ben", "allow spam.example\nallow new.bad.example\nfollow ann hal@new.bad.example")
    expect send("ada", confirm) == "ok accepted 2 proposals; cut 1 follow of 1 member"
    expect totals("ada") == "ok 6 rules in force, ok 3 proposals, ok 6 follows"
  })
}

test "a batch that a local decision has emptied does nothing" {
  with_proposals(() => {
    confirm = confirmation_in(send("ada", "accept-all spam.example"))
    sign_in("ben")
    _ = send("ben", "allow spam.example")
    expect send("ada", confirm) == "{has_changed} nothing to accept; 5 left out"
    expect send("ada", confirm) == nothing_waits
    expect send("ada", "why spam.example").ends_with("ok spam.example is allowed")
  })
}

test "the harmless proposals can be accepted together, and cut no follow" {
  with_proposals(() => {
    reply = send("ada", "accept-harmless")
    expect reply == """
        silence loud.example (now allowed)
        allow old.example (now suspended)
        suspend spam.example (now allowed)
        Accepting 3 proposals: 1 to suspend, 1 to silence, 1 to allow; 3 left out.
        This cuts no follows. No cut can be undone.
        This expires if you're idle for 2 minutes.
      ok {batch_prompt} {confirmation_in(reply)}
      """
    expect send("ada", confirmation_in(reply)) == "ok accepted 3 proposals; cut no follows"
    expect follow_count() == "ok 6 follows"
    expect send("ada", "proposals") == """
        suspend bad.example (now allowed)
        suspend chat.bad.example (now allowed)
        suspend worse.loud.example (now silenced)
      ok 3 proposals
      """
    expect send("ada", "accept-harmless") == "ok nothing to accept; 3 left out"
  })
}

test "a harmless batch can be limited to a domain" {
  with_proposals(() => {
    expect send("ada", "accept-harmless loud.example").lines()[..2] == [
      "  silence loud.example (now allowed)",
      "  Accepting 1 proposal: 0 to suspend, 1 to silence, 0 to allow; 5 left out.",
    ]
  })
}

test "a proposal that's no longer harmless leaves the batch, which is shown again" {
  with_proposals(() => {
    confirm = confirmation_in(send("ada", "accept-harmless"))
    sign_in("ben")
    _ = send("ben", "follow ann hal@spam.example")
    reply = send("ada", confirm)
    expect reply == """
        silence loud.example (now allowed)
        allow old.example (now suspended)
        Accepting 2 proposals: 0 to suspend, 1 to silence, 1 to allow; 4 left out.
        This cuts no follows. No cut can be undone.
        This expires if you're idle for 2 minutes.
      {has_changed} {batch_prompt} {confirmation_in(reply)}
      """
    expect totals("ben") == "ok 2 rules in force, ok 6 proposals, ok 7 follows"

    _ = send("ben", "follow ann ivy@far.example")
    expect send("ada", confirmation_in(reply)) == "ok accepted 2 proposals; cut no follows"
    expect follow_count() == "ok 8 follows"
  })
}

test "holds drop proposals from a batch, add up, and end with it" {
  with_proposals(() => {
    first = confirmation_in(send("ada", "accept-all"))
    reply = send("ada", "hold chat.bad.example")
    expect reply == """
        silence loud.example (now allowed)
        suspend worse.loud.example (now allowed)
        allow old.example (now suspended)
        suspend spam.example (now allowed)
        bea is followed by cy@worse.loud.example
        Accepting 4 proposals: 2 to suspend, 1 to silence, 1 to allow; 2 left out.
        This cuts 1 follow of 1 member. No cut can be undone.
        This expires if you're idle for 2 minutes.
      ok {batch_prompt} {confirmation_in(reply)}
      """
    expect send("ada", first) == wrong_code

    latest = send("ada", "hold loud.example")
    expect latest.lines()[..3] == [
      "  allow old.example (now suspended)",
      "  suspend spam.example (now allowed)",
      "  Accepting 2 proposals: 1 to suspend, 0 to silence, 1 to allow; 4 left out.",
    ]
    expect send("ada", "hold notspam.example") == "error that holds back nothing in this batch"
    expect send("ada", confirmation_in(latest)) == "ok accepted 2 proposals; cut no follows"
    expect send("ada", "policy") == """
        allow friend.bad.example (decided by ada)
        suspend spam.example (imported by ada)
      ok 2 rules in force
      """
    expect send("ada", "accept-all").lines().filter(line => line.contains("(now ")) == [
      "  suspend bad.example (now allowed)",
      "  suspend chat.bad.example (now allowed)",
      "  silence loud.example (now allowed)",
      "  suspend worse.loud.example (now allowed)",
    ]
  })
}

test "nothing waits once a hold has emptied a batch" {
  with_proposals(() => {
    _ = send("ada", "review")
    reply = send("ada", "accept-all loud.example")
    expect reply.lines()[..4] == [
      "  silence loud.example (now allowed)",
      "  suspend worse.loud.example (now allowed)",
      "  bea is followed by cy@worse.loud.example",
      "  Accepting 2 proposals: 1 to suspend, 1 to silence, 0 to allow; 4 left out.",
    ]
    expect send("ada", "hold worse.loud.example") == "ok nothing to accept; 6 left out"
    expect send("ada", confirmation_in(reply)) == nothing_waits
    expect send("ada", "hold spam.example") == "error no batch is waiting"
    expect send("ada", "accept") == not_reviewing
  })
}

test "a hold also keeps out later proposals, unless it was refused" {
  with_proposals(() => {
    _ = send("ada", "accept-all")
    confirm = confirmation_in(send("ada", "hold spam.example"))
    _ = send("ada", "hold z.example")
    _ = paste("garden", "{batch_edition}\nmore.spam.example\nz.example")
    reply = send("ada", confirm)
    expect reply.contains("  suspend z.example (now allowed)\n") and not reply.contains("spam")

    _ = paste("garden", "{batch_edition}\nother.spam.example\nz.example")
    expect send("ada", confirmation_in(reply)).starts_with("ok accepted 6 proposals")
  })
}

test "a hold slips no new proposal into a batch" {
  with_proposals(() => {
    _ = send("ada", "accept-all")
    _ = paste("garden", "{batch_edition}\nz.example")
    reply = send("ada", "hold spam.example")
    expect reply.contains("Accepting 5 proposals") and not reply.contains("z.example")
    expect send("ada", confirmation_in(reply)).contains(has_changed)
  })
}

test "a follow that races a batch is refused or shown, and never cut unseen" {
  with_proposals(() => {
    sign_in("ben")
    confirm = confirmation_in(send("ada", "accept-all spam.example"))
    (confirmed, followed) = simulate(only: [], () => {
      tasks.all(() => send("ada", confirm), () => send("ben", "follow ann hal@spam.example"))
    })

    if followed == "ok recorded" {
      expect confirmed.contains("  ann follows hal@spam.example\n")
      expect follow_count() == "ok 7 follows"
    } else {
      expect followed == "error that account's domain is suspended"
      expect confirmed == "ok accepted 1 proposal; cut no follows"
    }
  })
}

test "when two administrators confirm the same batch at once, the slower one is told" {
  with_proposals(() => {
    sign_in("ben")
    adas = confirmation_in(send("ada", "accept-all"))
    bens = confirmation_in(send("ben", "accept-all"))
    (to_ada, to_ben) =
      simulate(only: [], () => { tasks.all(() => send("ada", adas), () => send("ben", bens)) })

    expect [to_ada, to_ben].sorted() == [
      "{has_changed} nothing to accept; 0 left out",
      "ok accepted 6 proposals; cut 2 follows of 2 members",
    ]
    expect totals("ada") == totals_after_all
  })
}

test "whatever fails, a batch happens whole or not at all, and a reported one is kept" {
  with_proposals(() => {
    confirm = confirmation_in(send("ada", "accept-all"))
    reply = simulate(() => send("ada", confirm))

    restart_and_sign_in("ben")
    seen = totals("ben")
    expect seen == totals_after_all or (seen == totals_at_first and not reply.starts_with("ok"))
  })
}

// ## Exporting

const garden_export = """
    {csv_header}
    zed.club,suspend,false,false,,false
    loud.example,silence,false,false,,false
    worse.loud.example,suspend,false,false,,false
    spam.example,suspend,false,false,,false
  ok 4 rows
  """

test "export is in the help, takes no argument, and is only for administrators" {
  with_server(() => {
    expect send("ada", "export") == empty_export
    expect send("ada", "export spam.example") == "error usage: export"
    expect send("ada", "help").contains("\n  export ")
    reply = write_bytes("stranger", "export\n", 1s)
    expect reply.bytes().cut('\n').1 == "error sign in first\n".bytes and reply.is_closed()
  })
}

test "a batch is exported only once it's confirmed, and the same after a restart" {
  with_garden(() => {
    confirm = confirmation_in(send("ada", "accept-all"))
    expect send("ada", "export") == empty_export
    expect send("ada", confirm) == "ok accepted 4 proposals; cut no follows"
    expect send("ada", "export") == garden_export

    restart_and_sign_in("ben")
    expect send("ben", "export") == garden_export
  })
}

test "an export leaves out names, reasons and what's simply allowed, and changes nothing" {
  with_garden(() => {
    send_and_confirm("accept-all")
    _ = send("ada", `silence spam.example ann said "wait", so we wait`)
    _ = send("ada", "allow zed.club\nallow pal.example")
    saved = all_that_is_saved("ada")
    expect send("ada", "export") == """
        {csv_header}
        loud.example,silence,false,false,,false
        worse.loud.example,suspend,false,false,,false
        spam.example,silence,false,false,,false
      ok 3 rows
      """
    expect all_that_is_saved("ada") == saved and saved.contains("ok 5 rules in force")
  })
}

test "a block is exported even if a wider one says the same" {
  with_server(() => {
    send_and_confirm("suspend Chat.Bad.Example.")
    send_and_confirm("suspend bad.example")
    expect send("ada", "export") == """
        {csv_header}
        bad.example,suspend,false,false,,false
        chat.bad.example,suspend,false,false,,false
      ok 2 rows
      """
  })
}

test "a block that has outlived its list is exported until it's lifted" {
  with_garden(() => {
    send_and_confirm("accept-all")
    _ = send("ada", "unsubscribe garden")
    expect send("ada", "export") == garden_export
    send_and_confirm("accept-all")
    expect send("ada", "export") == empty_export
  })
}

test "an export spares the exceptions to a suspension, whose follows nobody was shown" {
  with_proposals(() => {
    send_and_confirm("accept-all bad.example")
    expect send("ada", "export") == """
        {csv_header}
        bad.example,suspend,false,false,,false
        friend.bad.example,noop,false,false,,false
        ok.bad.example,noop,false,false,,false
        old.example,suspend,false,false,,false
      ok 4 rows
      """
  })
}

test "our exception to a silence is exported, whoever made the silence" {
  with_garden(() => {
    send_and_confirm("accept-all")
    _ = send("ada", "allow pal.loud.example")
    expect send("ada", "export").contains("\n  pal.loud.example,noop,false,false,,false\n")
    _ = send("ada", "silence loud.example")
    expect send("ada", "export").contains("\n  pal.loud.example,noop,false,false,,false\n")
  })
}

test "an allow gets a row just if the nearest row above it blocks, even after a rejection" {
  with_server(() => {
    add_trusted_list("quiet.example silence\npal.quiet.example allow")
    send_and_confirm("accept-all")
    _ = send("ada", "silence loud.example\nallow pal.loud.example")
    _ = send("ada", "allow my.pal.loud.example\nallow free.example")
    rows = """
        {csv_header}
        loud.example,silence,false,false,,false
        pal.loud.example,noop,false,false,,false
        quiet.example,silence,false,false,,false
        pal.quiet.example,noop,false,false,,false
      ok 4 rows
      """
    expect send("ada", "export") == rows

    _ = paste("garden", "quiet.example")
    expect send("ada", "review quiet.example").contains("suspend quiet.example (now silenced)")
    expect send("ada", "reject").starts_with("  quiet.example is silenced\n")
    expect send("ada", "export") == rows
  })
}

test "an export that races a batch has all of it or none" {
  with_garden(() => {
    sign_in("ben")
    confirm = confirmation_in(send("ada", "accept-all"))
    (_, exported) = simulate(only: [], () => {
      tasks.all(() => send("ada", confirm), () => send("ben", "export"))
    })

    expect exported == empty_export or exported == garden_export
    expect send("ben", "export") == garden_export
  })
}

// ## Crashes

// Each of these edits several rows.
const wide_changes: List<Text> = [
  scripted("paste harbor", "new.example\nloud.example\nrude.example\nrumor.example\nbad.example"),
  scripted("paste garden", "new.example\nbad.example silence"),
  scripted("paste-follows", "ann bob@far.example\nann cy@far.example"),
  "unsubscribe garden",
  "tie garden harbor",
  "forget kind.bad.example",
]

fn prepare_for_wide_change() {
  add_lists()
  _ = send("ada", "silence kind.bad.example")
}

test "whatever fails, any other change is saved whole or not at all, and a reported one is kept" {
  set_time_limit(120s)
  command = each(wide_changes)
  var whole = ""
  with_server(() => {
    prepare_for_wide_change()
    _ = send("ada", command)
    whole = all_that_is_saved("ada")
  })

  with_server(() => {
    prepare_for_wide_change()
    untouched = all_that_is_saved("ada")
    expect untouched != whole
    reply = simulate(() => send("ada", command))
    was_reported =
      reply.lines().any(line => line.starts_with("ok") and not line.starts_with("ok paste"))

    restart_and_sign_in("ben")
    seen = all_that_is_saved("ben")
    expect seen == whole or (seen == untouched and not was_reported)
  })
}
