// These tests run the real main on a simulated network, disk and clock.
import tasks
import server/scenarios { checkpoint, send_sigterm, server_log, wait, write_bytes }
import ./scenes/console {
  all_that_is_saved, confirmation_in, csv_header, empty_export, follow_count, has_changed,
  no_such_command, not_reviewing, nothing_waits, paste, restart_and_sign_in, scripted, send,
  send_and_confirm, sign_in, totals, wrong_code,
}
import ./scenes/fixtures {
  add_follows, add_lists, add_trusted_list, batch_edition, totals_after_all, totals_at_first,
  with_garden, with_proposals,
}

with scenarios

// Runs a scene in which Ada has signed in.
pub fn with_server(scene: fn()) {
  scenarios.run(main, settings: console.arguments.map(it => it[..]), () => {
    sign_in("ada")
    scene()
  })
}

// ## Connections

test "a stranger is hung up on, and none of their commands are run" {
  with_server(() => {
    (first_line, answer) = each(("follows", "sign in first"), ("login no", "that token is wrong"))
    reply = write_bytes("stranger", "{first_line}\nfollow ann bob@far.example\n", 1s)
    expect reply.bytes() == "ok blocklist console; sign in with: login TOKEN\nerror {answer}\n"
    expect reply.is_closed()
    expect send("ada", "follows") == "ok 0 follows"
  })
}

test "a token that's nearly right shows nothing that's saved, and gets no second try" {
  with_server(() => {
    add_follows()
    add_lists()
    _ = send("ada", "silence loud.example")
    token = "token-of-ada-0123456789"
    guess: Text =
      each("ada", "ada:{token}", "{token}0", token.trim_suffix("9"), token.upper_ascii())
    reply = write_bytes("stranger", "login {guess}\nlogin {token}\nfollows\n", 1s)
    expect reply.bytes().cut('\n').1 == "error that token is wrong\n".bytes and reply.is_closed()
  })
}

test "a short token gets a warning, and still works" {
  scenarios.run(main, settings: ["--listen", "127.0.0.1:8090", "ADMINS=ada:x"], () => {
    expect server_log(0).any(line => line.contains("ADMINS has a token under 16 bytes"))
    expect send("ada", "login x").ends_with("ok hello, ada; help lists the commands")
  })
}

// Sends text as it is, and expects the server to hang up with this message.
fn expect_hang_up(caller: Str, text: Str, message: Str) {
  reply = write_bytes(caller, text, 2s)
  expect reply.bytes() == "error {message}; goodbye\n" and reply.is_closed()
}

fn is_connected(caller: Str) -> Bool { not write_bytes(caller, "", 100ms).is_closed() }

test "a caller has one minute to sign in, even if they keep typing" {
  with_server(() => {
    typed = each("", "l")
    _ = write_bytes("stranger", "", 100ms)
    for _ in 0..2 {
      wait(29s)
      expect not write_bytes("stranger", typed, 500ms).is_closed()
    }

    expect_hang_up("stranger", "", "you were idle for too long")
  })
}

test "an administrator who signs in at the last moment has 30 silent minutes after each command" {
  with_server(() => {
    expect is_connected("ben")
    wait(59s)
    sign_in("ben")
    wait(30m - 1s)
    expect send("ben", "lists") == "ok 0 lists"
    wait(30m - 1s)
    expect is_connected("ben")
    expect_hang_up("ben", "", "you were idle for too long")
  })
}

test "a command can have 1,024 bytes, and no part of a longer one is run" {
  with_server(() => {
    ending = each("", "\r")
    expect send("ada", "allow a.example ".pad_end(1_024, 'x') + ending) == "ok a.example is allowed"
    too_long = "allow b.example ".pad_end(1_025, 'x')
    expect_hang_up("ada", "{too_long}{ending}\nallow c.example\n", "that's too long")
    sign_in("ben")
    expect send("ben", "policy").ends_with("ok 1 rule in force")
  })
}

test "a slip of the fingers doesn't end an administrator's session" {
  with_server(() => {
    expect send("ada", "\r\nfolow") == no_such_command
    expect send("ada", "follow ann") == "error usage: follow FOLLOWER FOLLOWED"
    expect send("ada", "help").contains("  quit ")
    expect write_bytes("ada", "quit\r\n", 1s).is_closed()
  })
}

test "there's nothing to cancel or skip at first, and quit says goodbye" {
  with_server(() => {
    expect send("ada", "cancel") == nothing_waits
    expect send("ada", "skip") == not_reviewing
    reply = write_bytes("ada", "quit\n", 1s)
    expect reply.bytes() == "ok goodbye, ada\n" and reply.is_closed()
  })
}

test "a shutdown doesn't wait for an idle administrator" {
  with_server(() => {
    since = checkpoint()
    send_sigterm()
    expect since.exit_codes() == [0]
    expect checkpoint().at - since.at < 1000
  })
}

// ## Batches

const batch_prompt = "nothing is accepted yet; type cancel, hold DOMAIN, or"

test "a batch shows its proposals and follows, and accepts them all with one confirmation" {
  with_proposals(() => {
    reply = send("ada", "accept-all")
    expect reply == """
        suspend bad.example (now allowed)
        suspend chat.bad.example (now allowed)
        silence loud.example (now allowed)
        suspend worse.loud.example (now allowed)
        allow old.example (now suspended)
        suspend spam.example (now allowed)
        ann follows bob@chat.bad.example
        bea is followed by cy@worse.loud.example
        Accepting 6 proposals: 4 to suspend, 1 to silence, 1 to allow; 0 left out.
        This cuts 2 follows of 2 members. No cut can be undone.
        This expires if you're idle for 2 minutes.
      ok nothing is accepted yet; type cancel, hold DOMAIN, or {confirmation_in(reply)}
      """
    expect totals("ada") == totals_at_first

    summary = "accepted 6 proposals; cut 2 follows of 2 members"
    expect send("ada", confirmation_in(reply)) == "ok {summary}"
    expect server_log(0).any(line => line.contains("ada") and line.contains(summary))
    expect send("ada", confirmation_in(reply)) == nothing_waits

    restart_and_sign_in("ben")
    expect send("ben", "follows\nproposals\npolicy") == """
        ann follows dee@friend.bad.example
        ann follows eve@ok.bad.example
        bea follows gus@loud.example
        bea follows fay@notbad.example
      ok 4 follows
      ok 0 proposals
        allow friend.bad.example (decided by ada)
        suspend bad.example (imported by ada)
        silence loud.example (imported by ada)
        allow ok.bad.example (imported by ada)
        suspend spam.example (imported by ada)
        suspend worse.loud.example (imported by ada)
      ok 6 rules in force
      """
  })
}

test "a batch waits to be confirmed even if it suspends nothing" {
  with_proposals(() => {
    reply = send("ada", "accept-all OLD.example.")
    expect reply.lines()[..3] == [
      "  allow old.example (now suspended)",
      "  Accepting 1 proposal: 0 to suspend, 0 to silence, 1 to allow; 5 left out.",
      "  This cuts no follows. No cut can be undone.",
    ]
    expect totals("ada") == totals_at_first
    expect send("ada", confirmation_in(reply)) == "ok accepted 1 proposal; cut no follows"
  })
}

test "a batch whose proposals or follows have changed has to be confirmed again" {
  with_proposals(() => {
    confirm = confirmation_in(send("ada", "accept-all"))
    (meanwhile, summary) = each(
      ("follow ann hal@spam.example", "6 proposals; cut 3 follows of 2 members"),
      ("unfollow ann bob@chat.bad.example", "6 proposals; cut 1 follow of 1 member"),
      (
        "unfollow ann bob@chat.bad.example\nfollow bea bob@chat.bad.example",
        "6 proposals; cut 2 follows of 1 member",
      ),
      ("silence spam.example\nforget spam.example", "6 proposals; cut 2 follows of 2 members"),
      ("allow loud.example", "4 proposals; cut 1 follow of 1 member"),
      (
        "subscribe new 100\n" + scripted("paste new", "z.example"),
        "7 proposals; cut 2 follows of 2 members",
      ),
    )
    sign_in("ben")
    _ = send("ben", meanwhile)
    saved = all_that_is_saved("ben")

    reply = send("ada", confirm)
    expect reply.ends_with("\n{has_changed} {batch_prompt} {confirmation_in(reply)}")
    expect send("ada", confirm) == wrong_code
    expect all_that_is_saved("ben") == saved
    expect send("ada", confirmation_in(reply)) == "ok accepted {summary}"
  })
}

test "a change that alters neither its proposals nor its follows doesn't stop a batch" {
  with_proposals(() => {
    confirm = confirmation_in(send("ada", "accept-all bad.example"))
    sign_in("ben")
    _ = send("ben", "allow spam.example\nallow new.bad.example\nfollow ann hal@new.bad.example")
    expect send("ada", confirm) == "ok accepted 2 proposals; cut 1 follow of 1 member"
    expect totals("ada") == "ok 6 rules in force, ok 3 proposals, ok 6 follows"
  })
}

test "a batch that a local decision has emptied does nothing" {
  with_proposals(() => {
    confirm = confirmation_in(send("ada", "accept-all spam.example"))
    sign_in("ben")
    _ = send("ben", "allow spam.example")
    expect send("ada", confirm) == "{has_changed} nothing to accept; 5 left out"
    expect send("ada", confirm) == nothing_waits
    expect send("ada", "why spam.example").ends_with("ok spam.example is allowed")
  })
}

test "the harmless proposals can be accepted together, and cut no follow" {
  with_proposals(() => {
    reply = send("ada", "accept-harmless")
    expect reply == """
        silence loud.example (now allowed)
        allow old.example (now suspended)
        suspend spam.example (now allowed)
        Accepting 3 proposals: 1 to suspend, 1 to silence, 1 to allow; 3 left out.
        This cuts no follows. No cut can be undone.
        This expires if you're idle for 2 minutes.
      ok {batch_prompt} {confirmation_in(reply)}
      """
    expect send("ada", confirmation_in(reply)) == "ok accepted 3 proposals; cut no follows"
    expect follow_count() == "ok 6 follows"
    expect send("ada", "proposals") == """
        suspend bad.example (now allowed)
        suspend chat.bad.example (now allowed)
        suspend worse.loud.example (now silenced)
      ok 3 proposals
      """
    expect send("ada", "accept-harmless") == "ok nothing to accept; 3 left out"
  })
}

test "a harmless batch can be limited to a domain" {
  with_proposals(() => {
    expect send("ada", "accept-harmless loud.example").lines()[..2] == [
      "  silence loud.example (now allowed)",
      "  Accepting 1 proposal: 0 to suspend, 1 to silence, 0 to allow; 5 left out.",
    ]
  })
}

test "a proposal that's no longer harmless leaves the batch, which is shown again" {
  with_proposals(() => {
    confirm = confirmation_in(send("ada", "accept-harmless"))
    sign_in("ben")
    _ = send("ben", "follow ann hal@spam.example")
    reply = send("ada", confirm)
    expect reply == """
        silence loud.example (now allowed)
        allow old.example (now suspended)
        Accepting 2 proposals: 0 to suspend, 1 to silence, 1 to allow; 4 left out.
        This cuts no follows. No cut can be undone.
        This expires if you're idle for 2 minutes.
      {has_changed} {batch_prompt} {confirmation_in(reply)}
      """
    expect totals("ben") == "ok 2 rules in force, ok 6 proposals, ok 7 follows"

    _ = send("ben", "follow ann ivy@far.example")
    expect send("ada", confirmation_in(reply)) == "ok accepted 2 proposals; cut no follows"
    expect follow_count() == "ok 8 follows"
  })
}

test "holds drop proposals from a batch, add up, and end with it" {
  with_proposals(() => {
    first = confirmation_in(send("ada", "accept-all"))
    reply = send("ada", "hold chat.bad.example")
    expect reply == """
        silence loud.example (now allowed)
        suspend worse.loud.example (now allowed)
        allow old.example (now suspended)
        suspend spam.example (now allowed)
        bea is followed by cy@worse.loud.example
        Accepting 4 proposals: 2 to suspend, 1 to silence, 1 to allow; 2 left out.
        This cuts 1 follow of 1 member. No cut can be undone.
        This expires if you're idle for 2 minutes.
      ok {batch_prompt} {confirmation_in(reply)}
      """
    expect send("ada", first) == wrong_code

    latest = send("ada", "hold loud.example")
    expect latest.lines()[..3] == [
      "  allow old.example (now suspended)",
      "  suspend spam.example (now allowed)",
      "  Accepting 2 proposals: 1 to suspend, 0 to silence, 1 to allow; 4 left out.",
    ]
    expect send("ada", "hold notspam.example") == "error that holds back nothing in this batch"
    expect send("ada", confirmation_in(latest)) == "ok accepted 2 proposals; cut no follows"
    expect send("ada", "policy") == """
        allow friend.bad.example (decided by ada)
        suspend spam.example (imported by ada)
      ok 2 rules in force
      """
    expect send("ada", "accept-all").lines().filter(line => line.contains("(now ")) == [
      "  suspend bad.example (now allowed)",
      "  suspend chat.bad.example (now allowed)",
      "  silence loud.example (now allowed)",
      "  suspend worse.loud.example (now allowed)",
    ]
  })
}

test "nothing waits once a hold has emptied a batch" {
  with_proposals(() => {
    _ = send("ada", "review")
    reply = send("ada", "accept-all loud.example")
    expect reply.lines()[..4] == [
      "  silence loud.example (now allowed)",
      "  suspend worse.loud.example (now allowed)",
      "  bea is followed by cy@worse.loud.example",
      "  Accepting 2 proposals: 1 to suspend, 1 to silence, 0 to allow; 4 left out.",
    ]
    expect send("ada", "hold worse.loud.example") == "ok nothing to accept; 6 left out"
    expect send("ada", confirmation_in(reply)) == nothing_waits
    expect send("ada", "hold spam.example") == "error no batch is waiting"
    expect send("ada", "accept") == not_reviewing
  })
}

test "a hold also keeps out later proposals, unless it was refused" {
  with_proposals(() => {
    _ = send("ada", "accept-all")
    confirm = confirmation_in(send("ada", "hold spam.example"))
    _ = send("ada", "hold z.example")
    _ = paste("garden", "{batch_edition}\nmore.spam.example\nz.example")
    reply = send("ada", confirm)
    expect reply.contains("  suspend z.example (now allowed)\n") and not reply.contains("spam")

    _ = paste("garden", "{batch_edition}\nother.spam.example\nz.example")
    expect send("ada", confirmation_in(reply)).starts_with("ok accepted 6 proposals")
  })
}

test "a hold slips no new proposal into a batch" {
  with_proposals(() => {
    _ = send("ada", "accept-all")
    _ = paste("garden", "{batch_edition}\nz.example")
    reply = send("ada", "hold spam.example")
    expect reply.contains("Accepting 5 proposals") and not reply.contains("z.example")
    expect send("ada", confirmation_in(reply)).contains(has_changed)
  })
}

test "a follow that races a batch is refused or shown, and never cut unseen" {
  with_proposals(() => {
    sign_in("ben")
    confirm = confirmation_in(send("ada", "accept-all spam.example"))
    (confirmed, followed) = simulate(only: [], () => {
      tasks.all(() => send("ada", confirm), () => send("ben", "follow ann hal@spam.example"))
    })

    if followed == "ok recorded" {
      expect confirmed.contains("  ann follows hal@spam.example\n")
      expect follow_count() == "ok 7 follows"
    } else {
      expect followed == "error that account's domain is suspended"
      expect confirmed == "ok accepted 1 proposal; cut no follows"
    }
  })
}

test "when two administrators confirm the same batch at once, the slower one is told" {
  with_proposals(() => {
    sign_in("ben")
    adas = confirmation_in(send("ada", "accept-all"))
    bens = confirmation_in(send("ben", "accept-all"))
    (to_ada, to_ben) =
      simulate(only: [], () => { tasks.all(() => send("ada", adas), () => send("ben", bens)) })

    expect [to_ada, to_ben].sorted() == [
      "{has_changed} nothing to accept; 0 left out",
      "ok accepted 6 proposals; cut 2 follows of 2 members",
    ]
    expect totals("ada") == totals_after_all
  })
}

// ## Exporting

const garden_export = """
    {csv_header}
    zed.club,suspend,false,false,,false
    loud.example,silence,false,false,,false
    worse.loud.example,suspend,false,false,,false
    spam.example,suspend,false,false,,false
  ok 4 rows
  """

test "export is in the help, takes no argument, and is only for administrators" {
  with_server(() => {
    expect send("ada", "export") == empty_export
    expect send("ada", "export spam.example") == "error usage: export"
    expect send("ada", "help").contains("\n  export ")
    reply = write_bytes("stranger", "export\n", 1s)
    expect reply.bytes().cut('\n').1 == "error sign in first\n".bytes and reply.is_closed()
  })
}

test "a batch is exported only once it's confirmed, and the same after a restart" {
  with_garden(() => {
    confirm = confirmation_in(send("ada", "accept-all"))
    expect send("ada", "export") == empty_export
    expect send("ada", confirm) == "ok accepted 4 proposals; cut no follows"
    expect send("ada", "export") == garden_export

    restart_and_sign_in("ben")
    expect send("ben", "export") == garden_export
  })
}

test "an export leaves out names, reasons and what's simply allowed, and changes nothing" {
  with_garden(() => {
    send_and_confirm("accept-all")
    _ = send("ada", `silence spam.example ann said "wait", so we wait`)
    _ = send("ada", "allow zed.club\nallow pal.example")
    saved = all_that_is_saved("ada")
    expect send("ada", "export") == """
        {csv_header}
        loud.example,silence,false,false,,false
        worse.loud.example,suspend,false,false,,false
        spam.example,silence,false,false,,false
      ok 3 rows
      """
    expect all_that_is_saved("ada") == saved and saved.contains("ok 5 rules in force")
  })
}

test "a block is exported even if a wider one says the same" {
  with_server(() => {
    send_and_confirm("suspend Chat.Bad.Example.")
    send_and_confirm("suspend bad.example")
    expect send("ada", "export") == """
        {csv_header}
        bad.example,suspend,false,false,,false
        chat.bad.example,suspend,false,false,,false
      ok 2 rows
      """
  })
}

test "a block that has outlived its list is exported until it's lifted" {
  with_garden(() => {
    send_and_confirm("accept-all")
    _ = send("ada", "unsubscribe garden")
    expect send("ada", "export") == garden_export
    send_and_confirm("accept-all")
    expect send("ada", "export") == empty_export
  })
}

test "an export spares the exceptions to a suspension, whose follows nobody was shown" {
  with_proposals(() => {
    send_and_confirm("accept-all bad.example")
    expect send("ada", "export") == """
        {csv_header}
        bad.example,suspend,false,false,,false
        friend.bad.example,noop,false,false,,false
        ok.bad.example,noop,false,false,,false
        old.example,suspend,false,false,,false
      ok 4 rows
      """
  })
}

test "our exception to a silence is exported, whoever made the silence" {
  with_garden(() => {
    send_and_confirm("accept-all")
    _ = send("ada", "allow pal.loud.example")
    expect send("ada", "export").contains("\n  pal.loud.example,noop,false,false,,false\n")
    _ = send("ada", "silence loud.example")
    expect send("ada", "export").contains("\n  pal.loud.example,noop,false,false,,false\n")
  })
}

test "an allow gets a row just if the nearest row above it blocks, even after a rejection" {
  with_server(() => {
    add_trusted_list("quiet.example silence\npal.quiet.example allow")
    send_and_confirm("accept-all")
    _ = send("ada", "silence loud.example\nallow pal.loud.example")
    _ = send("ada", "allow my.pal.loud.example\nallow free.example")
    rows = """
        {csv_header}
        loud.example,silence,false,false,,false
        pal.loud.example,noop,false,false,,false
        quiet.example,silence,false,false,,false
        pal.quiet.example,noop,false,false,,false
      ok 4 rows
      """
    expect send("ada", "export") == rows

    _ = paste("garden", "quiet.example")
    expect send("ada", "review quiet.example").contains("suspend quiet.example (now silenced)")
    expect send("ada", "reject").starts_with("  quiet.example is silenced\n")
    expect send("ada", "export") == rows
  })
}

test "an export that races a batch has all of it or none" {
  with_garden(() => {
    sign_in("ben")
    confirm = confirmation_in(send("ada", "accept-all"))
    (_, exported) = simulate(only: [], () => {
      tasks.all(() => send("ada", confirm), () => send("ben", "export"))
    })

    expect exported == empty_export or exported == garden_export
    expect send("ben", "export") == garden_export
  })
}
