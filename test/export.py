#!/usr/bin/env python3
"""Exports 100,000 rules from the built server, which has 10 seconds for each reply."""
import sys

from console import Console, confirmation_in, start

HEADER = "  #domain,#severity,#reject_media,#reject_reports,#public_comment,#obfuscate\n"
PARENTS = [f"p{n}.x" for n in range(5)]

# Either brings a name to 253 bytes.
PREFIX = "a." * 122 if "--deep" in sys.argv else f"{'a' * 60}." * 4


def export_in_time(parent_severity, child_severity, child_row):
    server = start()
    try:
        console = Console()
        rows = []
        for parent in PARENTS:
            names = [f"{PREFIX}{n:04x}.{parent}" for n in range(19_999)]
            entries = [f"{parent} {parent_severity}", *(f"{n} {child_severity}" for n in names)]
            console.ask(f"allow {parent}", "ok")  # This clears what the last round left.
            console.ask(f"forget {parent}", "ok")
            console.ask("subscribe garden 100", "ok")
            console.paste("paste garden", entries, "ok 20,000 entries")
            reply = console.ask(f"accept-all {parent}", "ok")
            console.ask(confirmation_in(reply), "ok accepted")
            console.ask("unsubscribe garden", "ok")
            rows.append(f"{parent},{parent_severity}")
            rows += (f"{name},{child_row}" for name in names)
        console.ask("policy", "ok 100,000 rules in force\n")

        reply = console.ask_in_time("export", f"ok {len(rows):,} rows\n")
        assert reply[:-1] == [HEADER, *(f"  {row},false,false,,false\n" for row in rows)]
    finally:
        server.kill()
        server.wait()


export_in_time("suspend", "silence", "silence")
export_in_time("suspend", "allow", "noop")
export_in_time("silence", "allow", "noop")
