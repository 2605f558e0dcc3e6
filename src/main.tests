// A scene runs the real main on a simulated network, disk and clock. These are about connecting and
// signing in, and scenes/ has a file for each other subject.
import server/scenarios { checkpoint, send_sigterm, server_log, wait, write_bytes }
import ./scenes/console { no_such_command, not_reviewing, nothing_waits, send, sign_in }
import ./scenes/fixtures { add_follows, add_lists }

with scenarios

// Runs a scene in which Ada has signed in.
pub fn with_server(scene: fn()) {
  scenarios.run(main, settings: console.arguments.map(it => it[..]), () => {
    sign_in("ada")
    scene()
  })
}

test "a stranger is hung up on, and none of their commands are run" {
  with_server(() => {
    (first_line, answer) = each(("follows", "sign in first"), ("login no", "that token is wrong"))
    reply = write_bytes("stranger", "{first_line}\nfollow ann bob@far.example\n", 1s)
    expect reply.bytes() == "ok blocklist console; sign in with: login TOKEN\nerror {answer}\n"
    expect reply.is_closed()
    expect send("ada", "follows") == "ok 0 follows"
  })
}

test "a token that's nearly right shows nothing that's saved, and gets no second try" {
  with_server(() => {
    add_follows()
    add_lists()
    _ = send("ada", "silence loud.example")
    token = "token-of-ada-0123456789"
    guess: Text =
      each("ada", "ada:{token}", "{token}0", token.trim_suffix("9"), token.upper_ascii())
    reply = write_bytes("stranger", "login {guess}\nlogin {token}\nfollows\n", 1s)
    expect reply.bytes().cut('\n').1 == "error that token is wrong\n".bytes and reply.is_closed()
  })
}

test "a short token gets a warning, and still works" {
  scenarios.run(main, settings: ["--listen", "127.0.0.1:8090", "ADMINS=ada:x"], () => {
    expect server_log(0).any(line => line.contains("ADMINS has a token under 16 bytes"))
    expect send("ada", "login x").ends_with("ok hello, ada; help lists the commands")
  })
}

// Sends text as it is, and expects the server to hang up with this message.
fn expect_hang_up(caller: Str, text: Str, message: Str) {
  reply = write_bytes(caller, text, 2s)
  expect reply.bytes() == "error {message}; goodbye\n" and reply.is_closed()
}

fn is_connected(caller: Str) -> Bool { not write_bytes(caller, "", 100ms).is_closed() }

test "a caller has one minute to sign in, even if they keep typing" {
  with_server(() => {
    typed = each("", "l")
    _ = write_bytes("stranger", "", 100ms)
    for _ in 0..2 {
      wait(29s)
      expect not write_bytes("stranger", typed, 500ms).is_closed()
    }

    expect_hang_up("stranger", "", "you were idle for too long")
  })
}

test "an administrator who signs in at the last moment has 30 silent minutes after each command" {
  with_server(() => {
    expect is_connected("ben")
    wait(59s)
    sign_in("ben")
    wait(30m - 1s)
    expect send("ben", "lists") == "ok 0 lists"
    wait(30m - 1s)
    expect is_connected("ben")
    expect_hang_up("ben", "", "you were idle for too long")
  })
}

test "a command can have 1,024 bytes, and no part of a longer one is run" {
  with_server(() => {
    ending = each("", "\r")
    expect send("ada", "allow a.example ".pad_end(1_024, 'x') + ending) == "ok a.example is allowed"
    too_long = "allow b.example ".pad_end(1_025, 'x')
    expect_hang_up("ada", "{too_long}{ending}\nallow c.example\n", "that's too long")
    sign_in("ben")
    expect send("ben", "policy").ends_with("ok 1 rule in force")
  })
}

test "a slip of the fingers doesn't end an administrator's session" {
  with_server(() => {
    expect send("ada", "\r\nfolow") == no_such_command
    expect send("ada", "follow ann") == "error usage: follow FOLLOWER FOLLOWED"
    expect send("ada", "help").contains("  quit ")
    expect write_bytes("ada", "quit\r\n", 1s).is_closed()
  })
}

test "there's nothing to cancel or skip at first, and quit says goodbye" {
  with_server(() => {
    expect send("ada", "cancel") == nothing_waits
    expect send("ada", "skip") == not_reviewing
    reply = write_bytes("ada", "quit\n", 1s)
    expect reply.bytes() == "ok goodbye, ada\n" and reply.is_closed()
  })
}

test "a shutdown doesn't wait for an idle administrator" {
  with_server(() => {
    since = checkpoint()
    send_sigterm()
    expect since.exit_codes() == [0]
    expect checkpoint().at - since.at < 1000
  })
}
