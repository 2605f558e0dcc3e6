// These tests run the real main on a simulated network, disk and clock.
import server/scenarios { checkpoint, power_loss, send_sigterm, set_disk_fault, start, write_bytes }
import ./console { send, sign_in }

with scenarios

// Runs a scene in which Ada has signed in.
fn with_server(scene: fn()) {
  scenarios.run(main, settings: console.arguments.map(it => it[..]), () => {
    sign_in("ada")
    scene()
  })
}

// ## Connections

test "a stranger is hung up on, and none of their commands are run" {
  with_server(() => {
    (first_line, answer) = each(("follows", "sign in first"), ("login no", "that token is wrong"))
    reply = write_bytes("stranger", "{first_line}\nfollow ann bob@far.example\n", 1s)
    expect reply.bytes() == "ok blocklist console; sign in with: login TOKEN\nerror {answer}\n"
    expect reply.is_closed()
    expect send("ada", "follows") == "ok 0 follows"
  })
}

test "a slip of the fingers doesn't end an administrator's session" {
  with_server(() => {
    expect send("ada", "\r\nfolow") == "error there's no such command; try help"
    expect send("ada", "follow ann") == "error usage: follow FOLLOWER FOLLOWED"
    expect send("ada", "help").contains("  quit ")
    expect write_bytes("ada", "quit\r\n", 1s).is_closed()
  })
}

test "a shutdown doesn't wait for an idle administrator" {
  with_server(() => {
    since = checkpoint()
    send_sigterm()
    expect since.exit_codes() == [0]
    expect checkpoint().at - since.at < 1000
  })
}

// ## Follows

test "follows go both ways, count once and survive a power failure" {
  with_server(() => {
    for pair in ["ann bob@far.example", "@Ann @Bob@FAR.example.", "bob@far.example ann"] {
      expect send("ada", "follow {pair}") == "ok recorded"
    }

    power_loss()
    start([])
    sign_in("ben")
    expect send("ben", "follows") == """
        ann follows bob@far.example
        ann is followed by bob@far.example
      ok 2 follows
      """
  })
}

test "a follow can be found by its domain, and ended" {
  with_server(() => {
    _ = send("ada", "follow ann bob@a.bad.example\nfollow ann cy@notbad.example")
    expect send("ada", "follows bad.example") == "  ann follows bob@a.bad.example\nok 1 follow"
    expect send("ada", "unfollow ann bob@a.bad.example") == "ok removed"
    expect send("ada", "unfollow ann bob@a.bad.example") == "error there's no such follow"
    expect send("ada", "follows") == "  ann follows cy@notbad.example\nok 1 follow"
  })
}

test "a follow needs one member and one remote account" {
  with_server(() => {
    for pair in ["ann bob", "a@x.example b@y.example", "ann @far.example", "ann bob@far"] {
      expect send("ada", "follow {pair}").starts_with("error a follow joins")
    }
  })
}

test "a change that can't be saved is reported, and isn't seen later" {
  with_server(() => {
    set_disk_fault(:full)
    expect send("ada", "follow ann bob@far.example")
      == "error that couldn't be saved, so nothing changed"
    expect send("ada", "follows") == "ok 0 follows"
  })
}

// ## Local decisions

test "a decision reaches subdomains, unless they have their own" {
  with_server(() => {
    _ = send("ada", "allow kind.bad.example\nsilence BAD.example. too much spam")
    expect send("ada", "why a.bad.example") == """
        silence bad.example (decided by ada: too much spam)
      ok a.bad.example is silenced
      """
    expect send("ada", "why a.kind.bad.example").ends_with("ok a.kind.bad.example is allowed")
    expect send("ada", "why notbad.example") == "  no rule covers it\nok notbad.example is allowed"
    expect send("ada", "policy").ends_with("ok 2 rules in force")
  })
}

test "a reason can't take over another administrator's terminal" {
  with_server(() => {
    expect send("ada", "allow a.example \u{1b}[2J")
      == "error a reason can't hold control characters"
  })
}
