#!/usr/bin/env python3
"""Fills the built server to its limits, runs each heavy command, and kills and restarts it."""
from console import Console, confirmation_in, longest_follow, longest_name, start


def fill_and_remove_one_list(console):
    name = "l" * 32
    console.ask(f"subscribe {name} 100", "ok")
    for first in range(0, 100_000, 20_000):
        entries = map(longest_name, range(first, first + 20_000))
        console.paste(f"paste {name}", entries, "ok 20,000 entries: 20000 added")

    # This is refused only after its edits, none of which may be kept.
    console.paste(f"paste {name}", ["more.example"], "error there's only room for 100,000 past")
    assert console.ask("lists", "ok")[0] == f"  {name}: trust 100, edition 5, 20,000 entries\n"
    console.ask("proposals", "ok 20,000 proposals")

    # An entry that comes back takes no more room.
    summary = "ok 1 entry: 1 added, 0 changed, 20000 dropped"
    console.paste(f"paste {name}", [longest_name(0)], summary)
    console.ask(f"unsubscribe {name}", "ok")
    console.ask("proposals", "ok 0 proposals")


def fill(console):
    for first in range(0, 100_000, 20_000):
        follows = map(longest_follow, range(first, first + 20_000))
        console.paste("paste-follows", follows, "ok recorded")
    console.ask("follow ann bob@far.example", "error there's only room for 100,000")

    for n in range(32):
        console.ask(f"subscribe list{n} 100", "ok")
    console.ask("subscribe more 100", "error there's only room for 32")
    for n in range(25):
        parent = "bad.example" if n == 0 else f"list{n}.example"
        names = [f"server{i}.{parent}" for i in range(19_999)]
        console.paste(f"paste list{n}", ["bad.example", *names], "ok 20,000 entries")
    console.paste("paste list25", ["more.example"], "error there's only room for 500,000")


def suspend_everything(console):
    console.ask("follows", "ok 100,000 follows")
    console.ask("proposals", "ok 499,976 proposals")
    console.ask("review", "ok type accept")
    warning = console.ask("accept", "ok nothing is suspended yet")
    assert sum(".bad.example" in line for line in warning) == 100_000
    done = console.ask(confirmation_in(warning), "ok type accept")
    assert done[0] == "  bad.example is suspended; cut 100,000 follows of 500 members\n"
    assert done[1].startswith("  == 20001 of 499976: suspend server0.list1.example")


def lift_block_over_listed_subdomains(console, lists):
    """Leaves 20,000 imported rules under bad.example for each list."""
    console.ask("silence bad.example", "ok")
    console.ask("forget bad.example", "ok bad.example is silenced")
    for n in range(lists):
        console.ask(f"subscribe list{n} 100", "ok")
        names = map(longest_name, range(n * 20_000, (n + 1) * 20_000))
        console.paste(f"paste list{n}", (f"{name} silence" for name in names), "ok 20,000 entries")
    console.ask("review", "ok type accept")
    console.ask("accept", "ok nothing more to review")
    for n in range(lists):
        console.ask(f"unsubscribe list{n}", "ok")


def overrule_many_rules(console):
    lift_block_over_listed_subdomains(console, 14)
    assert len(console.ask("allow bad.example", "ok bad.example is allowed")) == 280_001
    console.ask("forget bad.example", "ok bad.example is allowed")
    console.ask("policy", "ok 0 rules")


def throw_away_largest_pastes():
    for line, limit in [("#" * 1023, 8192), ("", 100_000)]:
        console = Console()
        for extra, expected in enumerate(["ok nothing was taken", "error that's too long"]):
            marker = console.ask("paste list0 END", "error a marker is")[-1].split()[-1]
            console.ask("\n".join([*[line] * (limit + extra), marker]), expected)


def send_list_without_paste():
    """The goodbye has to arrive, though the server leaves nearly all of the list unread."""
    console = Console()
    lines = ["#" * 1024, *["unsubscribe list0".ljust(82)] * 99_999]
    console.ask("\n".join(lines), "error that looks like a list")
    assert console.lines.read() == ""


server = start()
try:
    console = Console()
    overrule_many_rules(console)
    fill_and_remove_one_list(console)
    fill(console)
    suspend_everything(console)
    console.paste("paste list31", ["#" * 1023] * 8192, "ok 0 entries")
    console.paste("paste list31", [""] * 100_000, "ok 0 entries")
    Console().paste("paste list0", ["#" * 1023] * 8193, "error that's too long")
    Console().paste("paste list0", [""] * 100_001, "error that's too long")
    throw_away_largest_pastes()
    send_list_without_paste()

    server.kill()
    server.wait()
    server = start()
    console = Console()
    console.ask("follows", "ok 0 follows")
    console.ask("why a.bad.example", "ok a.bad.example is suspended")
    console.ask("untie list0 list1", "ok")
    console.ask("unsubscribe list0", "ok")

    server.terminate()
    assert server.wait(30) == 0
finally:
    server.kill()
