// What drops a waiting suspension or batch, what keeps it, and when it expires.
import server/scenarios { close, move_clock, set_disk_fault, wait }
import ../main { with_server }
import ./console {
  bad_marker, confirmation_in, csv_header, empty_export, expect_last_replies, expect_thrown_away,
  follow_count, has_expired, list_goodbye, no_such_command, not_reviewing, not_saved, nothing_waits,
  own_marker, scripted, send, sign_in, totals, wrong_code,
}
import ./fixtures {
  add_follows, add_lists, add_trusted_list, guessable_pastes, hostile_edition, totals_at_first,
  with_garden, with_proposals,
}

with scenarios

// ## What drops a confirmation

test "a confirmation needs its code, on the connection that asked for it" {
  with_server(() => {
    add_follows()
    confirm = confirmation_in(send("ada", "suspend bad.example"))
    expect send("ada", "confirm bad.example") == wrong_code
    close("ada")
    for admin in ["ada", "ben"] {
      sign_in(admin)
      expect send(admin, confirm) == nothing_waits
    }

    expect follow_count() == "ok 4 follows"
  })
}

test "canceling, or asking for another change, drops a confirmation" {
  with_server(() => {
    add_follows()
    confirm = confirmation_in(send("ada", "suspend bad.example"))
    _ = send("ada", each("cancel", "silence other.example"))
    expect send("ada", confirm) == nothing_waits
    expect follow_count() == "ok 4 follows"
  })
}

test "moving on in a review drops a confirmation" {
  with_server(() => {
    add_lists()
    confirm = confirmation_in(send("ada", "review\naccept"))
    expect send("ada", each("skip", "review loud.example")).contains("silence loud.example")
    expect send("ada", confirm) == nothing_waits
  })
}

test "asking for a batch, even an empty one, ends a review and drops a confirmation" {
  with_proposals(() => {
    confirm = confirmation_in(send("ada", each("review\naccept", "accept-all")))
    expect send("ada", "accept-all am.example") == "ok nothing to accept; 6 left out"
    expect send("ada", confirm) == nothing_waits
    expect send("ada", "accept") == not_reviewing
  })
}

test "a batch is dropped as a suspension is, and belongs to its connection" {
  with_proposals(() => {
    confirm = confirmation_in(send("ada", "accept-all"))
    sign_in("ben")
    expect send("ben", confirm) == nothing_waits
    _ = send("ada", each("cancel", "review", "allow friend.bad.example"))
    expect send("ada", confirm) == nothing_waits
    expect totals("ada") == totals_at_first
  })
}

test "a list's line drops a confirmation, along with the connection" {
  with_server(() => {
    confirm = confirmation_in(send("ada", "suspend bad.example spam, see #12."))
    expect_last_replies(each("bad.example", "bad.example\n{confirm}"), list_goodbye)
    expect send("ada", confirm) == nothing_waits
    expect send("ada", "policy") == "ok 0 rules in force"
  })
}

// ## What keeps it

test "a slip doesn't drop a confirmation" {
  with_server(() => {
    confirm = confirmation_in(send("ada", "suspend bad.example spam, see #12."))
    expect send("ada", "reveiw\nwyh bad.example\nfollow ann")
      == "{no_such_command}\n{no_such_command}\nerror usage: follow FOLLOWER FOLLOWED"
    expect send("ada", confirm) == "ok bad.example is suspended"
  })
}

test "a paste that's thrown away doesn't drop a confirmation" {
  with_server(() => {
    confirm = confirmation_in(send("ada", "suspend other.example"))
    expect_thrown_away("{each(guessable_pastes)}\n{hostile_edition}", bad_marker)
    expect send("ada", confirm) == "ok other.example is suspended"
  })
}

test "a single suspension is no batch, and a hold leaves it waiting" {
  with_server(() => {
    confirm = confirmation_in(send("ada", "suspend bad.example"))
    expect send("ada", "hold bad.example") == "error no batch is waiting"
    expect send("ada", confirm) == "ok bad.example is suspended"
  })
}

const no_such_decision = "error there's no local decision on exactly that domain"

test "a refused forget leaves a batch and its holds, or a suspension, waiting" {
  with_server(() => {
    add_trusted_list("a.example\nb.example")
    _ = send("ada", "accept-all")
    batch = confirmation_in(send("ada", "hold a.example"))
    expect send("ada", "forget pal.exmaple") == no_such_decision
    expect send("ada", batch) == "ok accepted 1 proposal; cut no follows"

    suspension = confirmation_in(send("ada", "suspend bad.example"))
    expect send("ada", "forget pal.exmaple") == no_such_decision
    expect send("ada", suspension) == "ok bad.example is suspended"

    dropped = confirmation_in(send("ada", "silence c.example\nsuspend d.example"))
    expect send("ada", "forget c.example") == "ok c.example is silenced"
    expect send("ada", dropped) == nothing_waits
  })
}

test "any refused change leaves a confirmation waiting, and counts against going idle" {
  with_server(() => {
    add_lists()
    confirm = confirmation_in(send("ada", "review loud.example\nsuspend bad.example"))
    sign_in("ben")
    _ = send("ben", "allow loud.example")
    wait(100s)
    expect send("ada", each("accept", "reject", "forget pal.example")).starts_with("error")
    wait(100s)
    expect send("ada", confirm) == "ok bad.example is suspended"
  })
}

test "a decision that can't be saved leaves a confirmation waiting" {
  with_server(() => {
    _ = send("ada", "suspend bad.example")
    set_disk_fault(:full)
    expect send("ada", "{each("allow", "silence")} a.example") == not_saved
    expect send("ada", "cancel") == "ok canceled"
  })
}

test "an export keeps an administrator's place in a review, and their confirmation" {
  with_garden(() => {
    _ = send("ada", "review")
    expect send("ada", "export") == empty_export
    confirm = confirmation_in(send("ada", "accept"))
    expect send("ada", "export") == empty_export
    expect send("ada", confirm).lines()[..2]
      == ["  zed.club is suspended", "  == 2 of 4: silence loud.example (now allowed)"]
    expect send("ada", "export") == """
        {csv_header}
        zed.club,suspend,false,false,,false
      ok 1 row
      """
  })
}

// ## Going idle

test "a confirmation expires once its caller is idle, and nothing revives it" {
  with_server(() => {
    add_follows()
    _ = send("ada", "subscribe garden 60")
    confirm = confirmation_in(send("ada", "suspend bad.example"))
    wait(1m)

    // A blank line could be a client's keep-alive, and the others could be stray input.
    stray: Text = each(
      "",
      "folow",
      "why",
      "why com",
      scripted("paste garden", ""),
      scripted("paste-follows", ""),
    )
    _ = send("ada", stray)
    move_clock(-1h)
    wait(1m)
    expect follow_count() == "ok 4 follows"
    expect send("ada", confirm) == has_expired
    expect follow_count() == "ok 4 follows"
  })
}

test "a batch expires once its caller is idle" {
  with_proposals(() => {
    confirm = confirmation_in(send("ada", "accept-all"))
    wait(2m)
    if each(true, false) {
      expect send("ada", "hold {each("spam.example", "notspam.example")}") == has_expired
    }

    expect send("ada", confirm) == has_expired
    expect totals("ada") == totals_at_first
  })
}

test "neither another administrator nor a slow paste keeps a confirmation alive" {
  with_server(() => {
    sign_in("ben")
    confirm = confirmation_in(send("ada", "suspend bad.example"))
    _ = send("ada", "paste-follows {own_marker}")
    for line in ["ann bob@far.example", own_marker] {
      wait(1m)
      _ = send("ben", "why bad.example")
      _ = send("ada", line)
    }

    expect send("ada", confirm) == has_expired
    expect send("ada", "policy") == "ok 0 rules in force"
  })
}

test "a paste that's thrown away doesn't keep a confirmation alive" {
  with_server(() => {
    confirm = confirmation_in(send("ada", "suspend bad.example"))
    wait(1m)
    expect_thrown_away("paste garden fence", bad_marker)
    wait(1m)
    expect send("ada", confirm) == has_expired
  })
}

test "a confirmation lasts while its caller keeps looking into it" {
  with_server(() => {
    confirm = confirmation_in(send("ada", "suspend bad.example"))
    for command in ["why bad.example", "confirm wrong", "why bad.example"] {
      wait(119s)
      _ = send("ada", command)
    }

    expect send("ada", confirm) == "ok bad.example is suspended"
  })
}

test "a batch outlasts slips, and lasts while its caller keeps looking into it" {
  with_proposals(() => {
    confirm = confirmation_in(send("ada", "accept-all"))
    for command in ["why bad.example", "confirm wrong", "accept", "hold notspam.example"] {
      wait(119s)
      _ = send("ada", "accept-al\naccept-all com\n{command}")
    }

    expect send("ada", confirm) == "ok accepted 6 proposals; cut 2 follows of 2 members"
  })
}

test "an export counts against going idle, but revives no confirmation" {
  with_garden(() => {
    (pause, answer) = each((119s, "ok accepted 4 proposals; cut no follows"), (2m, has_expired))
    confirm = confirmation_in(send("ada", "accept-all"))
    wait(pause)
    expect send("ada", "export") == empty_export
    wait(119s)
    expect send("ada", confirm) == answer
  })
}
