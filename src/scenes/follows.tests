// Recording the follows.
import server/scenarios
import ../main { with_server }
import ./console { restart_and_sign_in, scripted, send, send_and_confirm }

with scenarios

test "follows go both ways, count once and survive a power failure" {
  with_server(() => {
    for pair in ["ann bob@far.example", "@Ann @Bob@FAR.example.", "bob@far.example ann"] {
      expect send("ada", "follow {pair}") == "ok recorded"
    }

    restart_and_sign_in("ben")
    expect send("ben", "follows") == """
        ann follows bob@far.example
        ann is followed by bob@far.example
      ok 2 follows
      """
  })
}

test "a follow can be found by its domain, and ended" {
  with_server(() => {
    _ = send("ada", "follow ann bob@a.bad.example\nfollow ann cy@notbad.example")
    expect send("ada", "follows bad.example") == "  ann follows bob@a.bad.example\nok 1 follow"
    expect send("ada", "unfollow ann bob@a.bad.example") == "ok removed"
    expect send("ada", "unfollow ann bob@a.bad.example") == "error there's no such follow"
    expect send("ada", "follows") == "  ann follows cy@notbad.example\nok 1 follow"
  })
}

test "follows can be pasted, apart from those with suspended domains" {
  with_server(() => {
    send_and_confirm("suspend bad.example")
    expect send("ada", scripted("paste-follows", "ann cy@far.example\nann"))
      .ends_with("error line 2 isn't a follow, so none of the paste was taken")
    expect send("ada", scripted("paste-follows", "ann bob@far.example\n\nbob@bad.example ann"))
      .ends_with("ok recorded 1 follow; left out 1 with suspended domains")
    expect send("ada", "follows") == "  ann follows bob@far.example\nok 1 follow"
  })
}

test "a follow that's pasted twice is counted twice, and kept once" {
  with_server(() => {
    expect send("ada", scripted("paste-follows", "ann bob@far.example\n@Ann @Bob@FAR.example"))
      .ends_with("\nok recorded 2 follows")
    expect send("ada", "follows") == "  ann follows bob@far.example\nok 1 follow"
  })
}

test "a follow needs one member and one remote account" {
  with_server(() => {
    for pair in ["ann bob", "a@x.example b@y.example", "ann @far.example", "ann bob@far"] {
      expect send("ada", "follow {pair}").starts_with("error a follow joins")
    }
  })
}
