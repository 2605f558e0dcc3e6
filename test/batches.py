#!/usr/bin/env python3
"""Runs the largest batches through the built server, which has 10 seconds for each reply."""
from console import Console, confirmation_in, longest_follow, longest_name, start

WAITING = "ok nothing is accepted yet"


def accept_one_too_many(console):
    console.ask("accept-all", "ok nothing to accept; 0 left out\n")
    names = [f"d{n:05}.example" for n in range(20_000)]
    console.ask("subscribe garden 100", "ok")
    console.paste("paste garden", names, "ok 20,000 entries")
    console.ask("subscribe harbor 100", "ok")
    console.paste("paste harbor", ["z.example"], "ok 1 entry")

    # The limit counts just the harmless proposals, and a hold makes no room under it.
    console.ask("follow ann bob@d00000.example", "ok")
    assert "  suspend z.example (now allowed)\n" in console.ask_in_time("accept-harmless", WAITING)
    console.ask("unfollow ann bob@d00000.example", "ok")
    console.ask_in_time("accept-all", WAITING)
    assert console.ask_in_time("hold d00000.example", WAITING)[-4].endswith("; 2 left out.\n")

    reply = console.ask_in_time("accept-all", WAITING)
    assert reply[:-3] == [
        *(f"  suspend {name} (now allowed)\n" for name in names),
        "  No follows are on record.\n",
        "  Accepting 20,000 proposals: 20,000 to suspend, 0 to silence, 0 to allow; 1 left out.\n",
    ]
    console.ask_in_time(confirmation_in(reply), "ok accepted 20,000 proposals; cut no follows\n")
    assert console.ask("proposals", "ok 1 proposal")[0] == "  suspend z.example (now allowed)\n"

    console.ask("unsubscribe garden", "ok")
    console.ask_in_time("accept-all", WAITING)
    reply = console.ask_in_time("hold d00000.example", WAITING)
    console.ask_in_time(confirmation_in(reply), "ok accepted 19,999 proposals; cut no follows\n")


def accept_deep_chains(console):
    """No proposal settles another here, and each has up to 99 under it."""
    severities = ["suspend", "silence"]
    entries = (
        f"{'a.' * depth}{chain}.deep.example {severities[depth % 2]}"
        for chain in range(200)
        for depth in range(100)
    )
    console.ask("subscribe deep 100", "ok")
    console.paste("paste deep", entries, "ok 20,000 entries")
    reply = console.ask_in_time("accept-all deep.example", WAITING)
    console.ask_in_time(confirmation_in(reply), "ok accepted 20,000 proposals; cut no follows\n")
    console.ask("proposals deep.example", "ok 0 proposals")
    console.ask("unsubscribe deep", "ok")
    console.ask("allow deep.example", "ok")


def accept_under_distant_agreement(console):
    """Ten lists agree on a domain, and count once on 20,000 names that are 116 entries below it."""
    lists = [f"list{n}" for n in range(10)]
    for name in ["base", "noise"]:
        console.ask(f"subscribe {name} 0", "ok")
    for name in lists:
        console.ask(f"subscribe {name} 10", "ok")
        console.ask(f"tie {name} base", "ok")
        console.paste(f"paste {name}", ["far.example", f"{name}.example"], "ok 2 entries")
    between = (f"{'a.' * depth}far.example allow" for depth in range(1, 117))
    console.paste("paste noise", between, "ok 116 entries")
    names = (f"{n}.{'a.' * 116}far.example" for n in range(20_000))
    console.paste("paste base", names, "ok 20,000 entries")

    reply = console.ask_in_time("accept-all", WAITING)
    console.ask_in_time(confirmation_in(reply), "ok accepted 20,000 proposals; cut no follows\n")
    console.ask_in_time("proposals", "ok 0 proposals")
    assert console.ask("export", "ok 1 row")[1].startswith("  far.example,suspend,")
    for name in [*lists, "base", "noise"]:
        console.ask(f"unsubscribe {name}", "ok")
    console.ask("allow far.example", "ok")


def cut_every_follow(console):
    for first in range(0, 100_000, 20_000):
        follows = (longest_follow(n, user=first) for n in range(20_000))
        console.paste("paste-follows", follows, "ok recorded")
    console.ask("subscribe long 100", "ok")
    console.paste("paste long", map(longest_name, range(20_000)), "ok 20,000 entries")

    console.ask_in_time("accept-harmless bad.example", "ok nothing to accept; 20,002 left out\n")
    assert len(console.ask_in_time("accept-all bad.example", WAITING)) == 120_004
    assert len(console.ask_in_time(f"hold {longest_name(0)}", WAITING)) == 119_998
    reply = console.ask_in_time("accept-all bad.example", WAITING)
    summary = "ok accepted 20,000 proposals; cut 100,000 follows of 500 members\n"
    console.ask_in_time(confirmation_in(reply), summary)


server = start()
try:
    console = Console()
    accept_under_distant_agreement(console)
    accept_one_too_many(console)
    accept_deep_chains(console)
    cut_every_follow(console)

    server.kill()
    server.wait()
    server = start()
    console = Console()
    console.ask("follows", "ok 0 follows")
    console.ask("proposals bad.example", "ok 0 proposals")
finally:
    server.kill()
