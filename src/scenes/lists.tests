// Subscribing to lists, pasting their editions and finding the copies among them.
import server/scenarios { close }
import ../main { with_server }
import ./console { paste, restart_and_sign_in, send, send_and_confirm }
import ./fixtures { add_trusted_list }

with scenarios

// ## Subscriptions and editions

test "a subscription needs a free name and a trust in range" {
  with_server(() => {
    _ = send("ada", "subscribe garden 60")
    expect send("ada", "subscribe Garden 10") == "error there's already a subscription to that list"
    expect send("ada", "trust garden 101") == "error trust is a whole number from 0 to 100"
    expect send("ada", "trust harbor 10") == "error there's no subscription to that list"
  })
}

test "a new edition replaces the old one, unless it's refused" {
  with_server(() => {
    _ = send("ada", "subscribe garden 60")
    expect paste("garden", "a.example\nb.example\nc.example")
      == "ok 3 entries: 3 added, 0 changed, 0 dropped"
    expect paste("garden", "a.example silence\nb.example\nd.example\ne.example\nf**.example") == """
        left out 1 entry with a masked name
      ok 4 entries: 2 added, 1 changed, 1 dropped
      """
    expect paste("garden", "a.example\ncom")
      == "error line 2 has no valid domain, so none of the paste was taken"
    expect send("ada", "trust garden 70") == "ok garden has trust 70"
    expect send("ada", "lists") == "  garden: trust 70, edition 2, 4 entries\nok 1 list"
    expect send("ada", "policy") == "ok 0 rules in force"

    _ = send("ada", "unsubscribe garden\nsubscribe garden 60")
    expect paste("garden", "a.example") == "ok 1 entry: 1 added, 0 changed, 0 dropped"
  })
}

test "masking a name counts as dropping it, so lifting its block is proposed" {
  with_server(() => {
    add_trusted_list("bad.example")
    send_and_confirm("accept-all")
    expect paste("garden", "b*d.example") == """
        left out 1 entry with a masked name
      ok 0 entries: 0 added, 0 changed, 1 dropped
      """
    expect send("ada", "proposals") == "  allow bad.example (now suspended)\nok 1 proposal"
  })
}

test "a CSV whose severities may be under another name is refused, and suspends nothing" {
  with_server(() => {
    _ = send("ada", "subscribe garden 100")
    refusal = "error line 1 has no severity column, so none of the paste was taken"
    expect paste("garden", "#domain,# severity\nloud.example,silence\npal.example,noop") == refusal
    expect paste("garden", "domain,action\nloud.example,silence") == refusal
    expect send("ada", "proposals") == "ok 0 proposals"

    expect paste("garden", "#domain,#Public_Comment\nloud.example,silence").starts_with("ok")
    expect send("ada", "proposals") == "  suspend loud.example (now allowed)\nok 1 proposal"
    expect paste("garden", "domain,action,severity\nloud.example,x,silence").starts_with("ok")
    expect send("ada", "proposals") == "  silence loud.example (now allowed)\nok 1 proposal"
  })
}

test "a list votes once on a name, by its nearest entry" {
  with_server(() => {
    _ = send("ada", "subscribe garden 60")
    _ = paste("garden", "bad.example\na.bad.example silence\nb.a.bad.example")
    _ = paste("garden", "bad.example\na.bad.example silence")
    expect send("ada", "why b.a.bad.example") == """
        garden, trust 60, says silence
        support: 0 to suspend, 60 to silence, 100 needed
        no rule covers it
      ok b.a.bad.example is allowed
      """
    expect not send("ada", "why notbad.example").contains("garden")
  })
}

// ## Copies

// Lines of an edition, such as d0.example and d1.example.
fn numbered(prefix: Str, first: Size = 0, count: Size = 10) -> Text {
  List.filled_by(count, n => "{prefix}{first + n}.example\n").join("")
}

test "two lists of 100 names are tied if they share 80, and not if they share 79" {
  with_server(() => {
    _ = send("ada", "subscribe garden 60\nsubscribe harbor 60")
    _ = paste("garden", numbered("d", first: 0, count: 100))
    _ = paste("harbor", numbered("d", first: 21, count: 100))
    expect not send("ada", "lists").contains("tied")
    expect send("ada", "proposals").ends_with("\nok 79 proposals")

    expect paste("harbor", numbered("d", first: 20, count: 100)) == """
        it looks like garden, so the two are tied
      ok 100 entries: 1 added, 0 changed, 1 dropped
      """
    expect send("ada", "proposals") == "ok 0 proposals"
  })
}

test "a mirror stays tied when it falls behind, until an administrator unties it" {
  with_server(() => {
    _ = send("ada", "subscribe garden 60\nsubscribe mirror 60")
    _ = paste("garden", "a.example\nb.example")
    expect paste("mirror", "B.example silence\n*.a.example")
      .starts_with("  it looks like garden, so the two are tied\n")
    expect send("ada", "untie garden mirror") == "error their editions still look like copies"

    _ = paste("garden", "a.example\nc.example")
    expect send("ada", "lists").contains("mirror: trust 60, edition 1, 2 entries, tied to garden")
    expect send("ada", "untie garden mirror") == "ok untied"
    expect not send("ada", "lists").contains("tied")
  })
}

test "a mirror that's already behind when it's first pasted is no second opinion" {
  with_server(() => {
    _ = send("ada", "subscribe garden 60\nsubscribe mirror 60")
    last_week = "a.example\nb.example\nc.example"
    _ = paste("garden", last_week)
    _ = paste("garden", "{last_week}\nd.example")
    close("ada")
    restart_and_sign_in("ada")
    expect paste("mirror", last_week)
      .starts_with("  it looks like an earlier edition of garden, so the two are tied\n")
    expect send("ada", "proposals") == "ok 0 proposals"
  })
}

test "a paste into the wrong list doesn't tie it again once it's been untied" {
  with_server(() => {
    _ = send("ada", "subscribe garden 60\nsubscribe harbor 60")
    for list in ["garden", "harbor"] { _ = paste(list, "a.example\nb.example") }
    _ = paste("harbor", "a.example\nc.example")
    expect send("ada", "untie {each("garden harbor", "harbor garden")}") == "ok untied"
    _ = paste("garden", "a.example\nb.example")
    expect send("ada", "proposals") == "  suspend a.example (now allowed)\nok 1 proposal"
  })
}

test "an untie doesn't excuse the editions of a new subscription with the same name" {
  with_server(() => {
    _ = send("ada", "subscribe garden 60\nsubscribe mirror 60")
    for edition in ["x.example", "y.example"] { _ = paste("garden", edition) }
    expect send("ada", "tie garden mirror\nuntie garden mirror") == "ok tied\nok untied"
    _ = send("ada", "unsubscribe garden\nsubscribe garden 60")
    last_week = "a.example\nb.example\nc.example"
    _ = paste("garden", last_week)
    _ = paste("garden", "{last_week}\nd.example")
    expect paste("mirror", last_week)
      .starts_with("  it looks like an earlier edition of garden, so the two are tied\n")
    expect send("ada", "proposals") == "ok 0 proposals"
  })
}

test "two copies stay tied when their original is removed" {
  with_server(() => {
    for list in ["garden", "east", "west"] { _ = send("ada", "subscribe {list} 60") }
    expect send("ada", "tie east east") == "error that takes two different lists"
    _ = send("ada", "tie east garden\ntie west garden\nunsubscribe garden")
    expect send("ada", "lists") == """
        east: trust 60, edition 0, 0 entries, tied to west
        west: trust 60, edition 0, 0 entries, tied to east
      ok 2 lists
      """
  })
}

// East and west each import core, and aren't tied to each other.
fn add_importers() {
  _ = send("ada", "subscribe core 0")
  _ = paste("core", numbered("core"))
  for list in ["east", "west"] {
    _ = send("ada", "subscribe {list} 60")
    _ = paste(list, "{numbered("core")}{numbered(list)}both.example")
  }
}

test "lists that import the same one count once on its entries, even after it drops them" {
  with_server(() => {
    add_importers()
    expect send("ada", "why both.example").contains("support: 120 to suspend")
    expect send("ada", "why core0.example").contains("support: 60 to suspend")
    _ = paste("core", numbered("core").replace("core0.example", ""))
    expect send("ada", "why core0.example").contains("support: 60 to suspend")
  })
}

test "a copy's new entry counts once if its original's new edition is pasted first" {
  with_server(() => {
    add_importers()
    _ = paste("core", "{numbered("core")}new.example")
    for list in ["east", "west"] {
      _ = paste(list, "{numbered("core")}{numbered(list)}new.example")
    }

    expect send("ada", "why new.example").contains("support: 60 to suspend")
  })
}

test "a list that merges two others cancels their agreement, until it's gone and they're untied" {
  with_server(() => {
    for list in ["east", "west"] {
      _ = send("ada", "subscribe {list} 60")
      _ = paste(list, "{numbered(list)}both.example")
    }

    agreed = "  suspend both.example (now allowed)\nok 1 proposal"
    expect send("ada", "proposals") == agreed
    _ = send("ada", "subscribe merged 0")
    _ = paste("merged", "{numbered("east")}{numbered("west")}both.example")
    expect send("ada", "proposals") == "ok 0 proposals"
    expect send("ada", "unsubscribe merged\nproposals") == "ok unsubscribed\nok 0 proposals"
    expect send("ada", "untie east west\nproposals") == "ok untied\n{agreed}"
  })
}
