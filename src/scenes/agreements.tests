// When a block that the lists agree on for a domain holds for the names under it.
import server/scenarios
import ../main { with_server }
import ./console { csv_header, paste, send, send_and_confirm }

with scenarios

const list_a = "bad.example\none.example"

// Runs a scene in which a and b, which are each tied to base, agree on bad.example.
fn with_agreement(scene: fn()) {
  with_server(() => {
    _ = send("ada", "subscribe base 0\nsubscribe a 50\nsubscribe b 50\ntie a base\ntie b base")
    _ = paste("a", list_a)
    _ = paste("b", "bad.example\ntwo.example")
    scene()
  })
}

test "one more vote to suspend a subdomain doesn't exempt it" {
  with_agreement(() => {
    _ = paste("base", "worst.bad.example")
    expect send("ada", "proposals") == """
        suspend bad.example (now allowed)
        suspend worst.bad.example (now allowed)
      ok 2 proposals
      """
    send_and_confirm("accept-all")
    expect send("ada", "proposals") == "ok 0 proposals"
    expect send("ada", "export")
      == "  {csv_header}\n  bad.example,suspend,false,false,,false\nok 1 row"
  })
}

test "nor does it lift a suspension that's in force" {
  with_agreement(() => {
    send_and_confirm("accept-all")
    _ = paste("base", "worst.bad.example")
    expect send("ada", "proposals") == "ok 0 proposals"
  })
}

test "an agreement stops where one of its lists asks for less, or the lists count once on it" {
  with_agreement(() => {
    _ = paste("base", "worst.bad.example")
    send_and_confirm("accept-all")
    for milder in ["silence", "allow"] {
      _ = paste("a", "{list_a}\nworst.bad.example {milder}")
      expect send("ada", "proposals")
        == "  {milder} worst.bad.example (now suspended)\nok 1 proposal"
    }

    _ = paste("a", list_a)
    expect send("ada", "proposals") == "ok 0 proposals"
    _ = paste("base", "bad.example\nworst.bad.example")
    expect send("ada", "proposals") == """
        allow bad.example (now suspended)
        allow worst.bad.example (now suspended)
      ok 2 proposals
      """
  })
}

test "why and review name the domain whose agreement gives more than a name's own votes" {
  with_agreement(() => {
    _ = paste("base", "worst.bad.example")
    votes = """
        a, trust 50, says suspend
        b, trust 50, says suspend (not counted: it's tied to one that is)
        base, trust 0, says suspend (not counted: it's tied to one that is)
        support: 50 to suspend, 50 to silence, 100 needed
        the lists agree on bad.example, with 100 to suspend, which holds here too
      """
    expect send("ada", "review worst.bad.example").contains("(now allowed)\n{votes}\n")
    send_and_confirm("accept-all")
    expect send("ada", "why worst.bad.example")
      == "{votes}\n  suspend bad.example (imported by ada)\nok worst.bad.example is suspended"
    expect not send("ada", "why bad.example\nwhy other.bad.example").contains("agree")
  })
}

test "they name the nearest domain whose agreement gives the harshest block" {
  with_agreement(() => {
    _ = paste("base", "worst.mid.bad.example")
    (entries, agreed) = each(
      ("mid.bad.example", "mid.bad.example, with 100 to suspend"),
      ("", "mid.bad.example, with 100 to suspend"),
      ("worst.mid.bad.example silence", "mid.bad.example, with 100 to silence"),
      ("mid.bad.example silence\nworst.mid.bad.example", "bad.example, with 100 to suspend"),
    )
    _ = paste("a", "{list_a}\n{entries}")
    expect send("ada", "why a.worst.mid.bad.example").contains("  the lists agree on {agreed},")
  })
}

test "any list that asks for a wider block can ask for less on a name, whatever its trust" {
  with_agreement(() => {
    _ = send("ada", "subscribe c 0")
    _ = paste("base", "worst.bad.example")
    _ = paste("c", "worst.bad.example allow\nthree.example")
    expect send("ada", "proposals").ends_with("ok 2 proposals")
    _ = paste("c", "bad.example\nworst.bad.example allow\nthree.example")
    expect send("ada", "proposals") == "  suspend bad.example (now allowed)\nok 1 proposal"
  })
}

test "once a list asks for less on a name, one more vote to suspend it can lift its suspension" {
  with_agreement(() => {
    _ = send("ada", "subscribe c 0")
    _ = paste("c", "bad.example\nworst.bad.example allow\nthree.example")
    send_and_confirm("accept-all")
    expect send("ada", "proposals") == "ok 0 proposals"

    _ = paste("base", "worst.bad.example")
    expect send("ada", "proposals") == "  allow worst.bad.example (now suspended)\nok 1 proposal"
    expect send("ada", "lists").contains("  base: trust 0, edition 1, 1 entry, tied to a and b\n")
    expect send("ada", "unsubscribe c\nproposals") == "ok unsubscribed\nok 0 proposals"
  })
}
