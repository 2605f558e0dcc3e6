# Notes

## Open questions
- **Should one list's exemption end an agreement that the others reach without it?** Say that a and b, each tied to base, suspend bad.example, and that c, even at trust 0, suspends it too but allows worst.bad.example. That name is still suspended, by a's and b's own votes, until base suspends it as well. Then they count once there, and c keeps the agreement from holding, so lifting it is proposed. That's the ticket's rule to the letter, but it's also a vote to suspend that leads to a lifting, against rule 15. The other way is to let an agreement hold while the lists that still ask for it add up.

## Rules that must always hold
1. What we decided here is never overridden by somebody else's list.
2. A list that copies another never counts as a second opinion, whatever was untied under an earlier subscription.
3. Blocking a domain reaches it and its subdomains, and never another name with the same ending.
4. The follows that are removed are exactly those that I was shown when I confirmed.
5. Nothing is suspended without a separate confirmation, and I can't give that once I've gone idle.
6. Only an administrator can see or change anything.
7. A change that I was told is done survives a crash, and no change is ever half done.
8. No text that `paste` would take as an edition ever runs a command, even if the command before it was mistyped, incomplete or left out, and whether or not I pressed Enter.
9. A slip such as `reveiw`, a bad marker or a refused `forget` doesn't cost me my connection, my place in a review or a waiting confirmation.
10. A batch goes ahead only once I've confirmed it in time, and then whole or not at all, even in a crash. The follows removed are exactly those that I was shown.
11. `accept-harmless` never cuts a follow. A domain that I held, and its subdomains, stand as they did and lose no follow.
12. A batch never alters or overrides a local decision, and never does what a review couldn't have done.
13. Every name stands in the export, by its nearest row, just as `why` says. Every block in force is there, once, at its own severity. Nothing is there because it's merely proposed, or waiting to be confirmed.
14. Exporting changes nothing.
15. A vote to suspend never lifts a wider suspension from a subdomain. The open question has the one exception.

## Other rules
- A domain has at least two labels, so a whole top-level domain can't be blocked. Case and a final dot don't matter, and a non-ASCII name has to be given in its `xn--` form. A name whose last label is a number has to be a whole IPv4 address, which covers only itself.
- One bad or contradictory line refuses a whole paste. A masked name, such as `b*d.example`, is counted and left out. `*.bad.example` means `bad.example`, `limit` means `silence`, and `noop` means `allow`.
- With no marker, a `paste` into an ill-formed or unknown list is read as usual, and refused at its end.
- `paste-follows` counts a follow as recorded each time it's given, but keeps it once.
- A list's `allow` only withholds its own vote, and keeps any wider agreement that it's part of from holding there. It's part of one even if its vote isn't counted, or its trust is 0.
- The domain that `why` and `review` name for an agreement is the nearest whose votes add up to the harshest block, even if the lists' entries are for a domain above it.
- A tie lasts until `untie`, which is refused while the latest editions still look alike. Editions that were replaced before an `untie` don't tie that pair again, until either list is unsubscribed from. Unsubscribing from a list ties its partners to each other, and leaves its accepted blocks in force until they're reviewed.
- A batch is limited to its first 20,000 proposals before its holds apply, so a `hold` makes no room for others.
- `hold` is judged by the batch as it was last shown, and never adds a proposal to it. It shows those of the rest that still qualify, with the follows that they would cut by then. One that has come to qualify meanwhile is reported as a change at `confirm`.
- A batch's counts include the proposals that an earlier one in it settles.
- Accepting a proposal never takes a subdomain further than the lists ask, or the wrong way. Such a subdomain gets an imported rule that keeps it as it was.
- `reject` is a local decision that the domain and its subdomains stay as they are. Nothing more is proposed under a local decision.
- A local decision deletes the imported rules that it outranks. After `forget`, a wider local decision takes over, with a confirmation if that suspends the domain. If there's none, the domain stays as it is, under an imported rule, until a review changes it.
- A suspension is confirmed even if it cuts nothing. If its follows, or the rule that it replaces, have changed by then, it's shown again with a new code.
- A confirmation belongs to one connection, and is dropped by that caller's next change to the policy, move in a review or request for a batch, unless that's refused or can't be saved. It expires after two minutes without a command. A refused one counts, as a wrong code does, but blank lines, pastes and commands that can't be read, such as `allow com`, don't.
- An export's `noop` rows are ordered and counted like the rest.
- Lifting a suspension restores no follows.
- A token under 16 bytes gets a warning in the log when the server starts, and still works.
- A caller has one try and one minute in all to sign in, and an administrator is hung up on after 30 silent minutes. All administrators have the same powers.
- There's room for 100,000 follows, 32 lists and 20,000 entries in an edition. Counting dropped entries, which are remembered until `unsubscribe`, there's room for 100,000 in a list and 500,000 in all.
- An earlier edition is remembered until `unsubscribe`, or until the list's later pastes have added and dropped over 100,000 domains in all.
- A command over 1,024 bytes, or a paste over 8 MiB or 100,000 lines, ends the connection.
- In telling a list from a command, a `"`, a byte order mark or another blank that stands alone isn't the first word. A line that's too long, or comes before signing in, gets the goodbye for that, even if it looks like a list.
