// These tests run the real main on a simulated network, disk and clock.
import server/scenarios { checkpoint, power_loss, send_sigterm, set_disk_fault, start, write_bytes }
import ./console { send, sign_in }

with scenarios

// Runs a scene in which Ada has signed in.
fn with_server(scene: fn()) {
  scenarios.run(main, settings: console.arguments.map(it => it[..]), () => {
    sign_in("ada")
    scene()
  })
}

// ## Connections

test "a stranger is hung up on, and none of their commands are run" {
  with_server(() => {
    (first_line, answer) = each(("follows", "sign in first"), ("login no", "that token is wrong"))
    reply = write_bytes("stranger", "{first_line}\nfollow ann bob@far.example\n", 1s)
    expect reply.bytes() == "ok blocklist console; sign in with: login TOKEN\nerror {answer}\n"
    expect reply.is_closed()
    expect send("ada", "follows") == "ok 0 follows"
  })
}

test "a slip of the fingers doesn't end an administrator's session" {
  with_server(() => {
    expect send("ada", "\r\nfolow") == "error there's no such command; try help"
    expect send("ada", "follow ann") == "error usage: follow FOLLOWER FOLLOWED"
    expect send("ada", "help").contains("  quit ")
    expect write_bytes("ada", "quit\r\n", 1s).is_closed()
  })
}

test "a shutdown doesn't wait for an idle administrator" {
  with_server(() => {
    since = checkpoint()
    send_sigterm()
    expect since.exit_codes() == [0]
    expect checkpoint().at - since.at < 1000
  })
}

// ## Follows

test "follows go both ways, count once and survive a power failure" {
  with_server(() => {
    for pair in ["ann bob@far.example", "@Ann @Bob@FAR.example.", "bob@far.example ann"] {
      expect send("ada", "follow {pair}") == "ok recorded"
    }

    power_loss()
    start([])
    sign_in("ben")
    expect send("ben", "follows") == """
        ann follows bob@far.example
        ann is followed by bob@far.example
      ok 2 follows
      """
  })
}

test "a follow needs one member and one remote account" {
  with_server(() => {
    for pair in ["ann bob", "a@x.example b@y.example", "ann @far.example", "ann bob@far"] {
      expect send("ada", "follow {pair}").starts_with("error a follow joins")
    }
  })
}

test "a change that can't be saved is reported, and isn't seen later" {
  with_server(() => {
    set_disk_fault(:full)
    expect send("ada", "follow ann bob@far.example")
      == "error that couldn't be saved, so nothing changed"
    expect send("ada", "follows") == "ok 0 follows"
  })
}
