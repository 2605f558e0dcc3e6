// Exporting the blocks that are in force.
import tasks
import server/scenarios { write_bytes }
import ../main { with_server }
import ./console {
  all_that_is_saved, confirmation_in, csv_header, empty_export, paste, restart_and_sign_in, send,
  send_and_confirm, sign_in,
}
import ./fixtures { add_trusted_list, with_garden, with_proposals }

with scenarios

const garden_export = """
    {csv_header}
    zed.club,suspend,false,false,,false
    loud.example,silence,false,false,,false
    worse.loud.example,suspend,false,false,,false
    spam.example,suspend,false,false,,false
  ok 4 rows
  """

test "export is in the help, takes no argument, and is only for administrators" {
  with_server(() => {
    expect send("ada", "export") == empty_export
    expect send("ada", "export spam.example") == "error usage: export"
    expect send("ada", "help").contains("\n  export ")
    reply = write_bytes("stranger", "export\n", 1s)
    expect reply.bytes().cut('\n').1 == "error sign in first\n".bytes and reply.is_closed()
  })
}

test "a batch is exported only once it's confirmed, and the same after a restart" {
  with_garden(() => {
    confirm = confirmation_in(send("ada", "accept-all"))
    expect send("ada", "export") == empty_export
    expect send("ada", confirm) == "ok accepted 4 proposals; cut no follows"
    expect send("ada", "export") == garden_export

    restart_and_sign_in("ben")
    expect send("ben", "export") == garden_export
  })
}

test "an export leaves out names, reasons and what's simply allowed, and changes nothing" {
  with_garden(() => {
    send_and_confirm("accept-all")
    _ = send("ada", `silence spam.example ann said "wait", so we wait`)
    _ = send("ada", "allow zed.club\nallow pal.example")
    saved = all_that_is_saved("ada")
    expect send("ada", "export") == """
        {csv_header}
        loud.example,silence,false,false,,false
        worse.loud.example,suspend,false,false,,false
        spam.example,silence,false,false,,false
      ok 3 rows
      """
    expect all_that_is_saved("ada") == saved and saved.contains("ok 5 rules in force")
  })
}

test "a block is exported even if a wider one says the same" {
  with_server(() => {
    send_and_confirm("suspend Chat.Bad.Example.")
    send_and_confirm("suspend bad.example")
    expect send("ada", "export") == """
        {csv_header}
        bad.example,suspend,false,false,,false
        chat.bad.example,suspend,false,false,,false
      ok 2 rows
      """
  })
}

test "a block that has outlived its list is exported until it's lifted" {
  with_garden(() => {
    send_and_confirm("accept-all")
    _ = send("ada", "unsubscribe garden")
    expect send("ada", "export") == garden_export
    send_and_confirm("accept-all")
    expect send("ada", "export") == empty_export
  })
}

test "an export spares the exceptions to a suspension, whose follows nobody was shown" {
  with_proposals(() => {
    send_and_confirm("accept-all bad.example")
    expect send("ada", "export") == """
        {csv_header}
        bad.example,suspend,false,false,,false
        friend.bad.example,noop,false,false,,false
        ok.bad.example,noop,false,false,,false
        old.example,suspend,false,false,,false
      ok 4 rows
      """
  })
}

test "our exception to a silence is exported, whoever made the silence" {
  with_garden(() => {
    send_and_confirm("accept-all")
    _ = send("ada", "allow pal.loud.example")
    expect send("ada", "export").contains("\n  pal.loud.example,noop,false,false,,false\n")
    _ = send("ada", "silence loud.example")
    expect send("ada", "export").contains("\n  pal.loud.example,noop,false,false,,false\n")
  })
}

test "an allow gets a row just if the nearest row above it blocks, even after a rejection" {
  with_server(() => {
    add_trusted_list("quiet.example silence\npal.quiet.example allow")
    send_and_confirm("accept-all")
    _ = send("ada", "silence loud.example\nallow pal.loud.example")
    _ = send("ada", "allow my.pal.loud.example\nallow free.example")
    rows = """
        {csv_header}
        loud.example,silence,false,false,,false
        pal.loud.example,noop,false,false,,false
        quiet.example,silence,false,false,,false
        pal.quiet.example,noop,false,false,,false
      ok 4 rows
      """
    expect send("ada", "export") == rows

    _ = paste("garden", "quiet.example")
    expect send("ada", "review quiet.example").contains("suspend quiet.example (now silenced)")
    expect send("ada", "reject").starts_with("  quiet.example is silenced\n")
    expect send("ada", "export") == rows
  })
}

test "an export that races a batch has all of it or none" {
  with_garden(() => {
    sign_in("ben")
    confirm = confirmation_in(send("ada", "accept-all"))
    (_, exported) = simulate(only: [], () => {
      tasks.all(() => send("ada", confirm), () => send("ben", "export"))
    })

    expect exported == empty_export or exported == garden_export
    expect send("ben", "export") == garden_export
  })
}
