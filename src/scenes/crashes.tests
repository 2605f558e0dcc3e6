// A change is saved whole or not at all, and one that was reported is kept.
import server/scenarios { set_disk_fault }
import ../main { with_server }
import ./console {
  all_that_is_saved, confirmation_in, not_saved, restart_and_sign_in, scripted, send, sign_in,
  totals,
}
import ./fixtures { add_follows, add_lists, totals_after_all, totals_at_first, with_proposals }

with scenarios

test "a change that can't be saved is reported, and isn't seen later" {
  with_server(() => {
    set_disk_fault(:full)
    expect send("ada", "follow ann bob@far.example") == not_saved
    expect send("ada", "follows") == "ok 0 follows"
  })
}

test "whatever fails, a suspension happens whole or not at all, and a reported one is kept" {
  with_server(() => {
    add_follows()
    confirm = confirmation_in(send("ada", "suspend bad.example"))
    reply = simulate(() => send("ada", confirm))

    sign_in("ben")
    seen = send("ben", "why bad.example\nfollows").lines().filter(line => line.starts_with("ok"))
    was_saved = seen == ["ok bad.example is suspended", "ok 1 follow"]
    was_dropped = seen == ["ok bad.example is allowed", "ok 4 follows"]
    expect was_saved or (was_dropped and not reply.starts_with("ok"))
  })
}

test "whatever fails, a batch happens whole or not at all, and a reported one is kept" {
  with_proposals(() => {
    confirm = confirmation_in(send("ada", "accept-all"))
    reply = simulate(() => send("ada", confirm))

    restart_and_sign_in("ben")
    seen = totals("ben")
    expect seen == totals_after_all or (seen == totals_at_first and not reply.starts_with("ok"))
  })
}

// Each of these edits several rows.
const wide_changes: List<Text> = [
  scripted("paste harbor", "new.example\nloud.example\nrude.example\nrumor.example\nbad.example"),
  scripted("paste garden", "new.example\nbad.example silence"),
  scripted("paste-follows", "ann bob@far.example\nann cy@far.example"),
  "unsubscribe garden",
  "tie garden harbor",
  "forget kind.bad.example",
]

fn prepare_for_wide_change() {
  add_lists()
  _ = send("ada", "silence kind.bad.example")
}

test "whatever fails, any other change is saved whole or not at all, and a reported one is kept" {
  set_time_limit(120s)
  command = each(wide_changes)
  var whole = ""
  with_server(() => {
    prepare_for_wide_change()
    _ = send("ada", command)
    whole = all_that_is_saved("ada")
  })

  with_server(() => {
    prepare_for_wide_change()
    untouched = all_that_is_saved("ada")
    expect untouched != whole
    reply = simulate(() => send("ada", command))
    was_reported =
      reply.lines().any(line => line.starts_with("ok") and not line.starts_with("ok paste"))

    restart_and_sign_in("ben")
    seen = all_that_is_saved("ben")
    expect seen == whole or (seen == untouched and not was_reported)
  })
}
