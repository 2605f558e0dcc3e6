# Notes

## Rules that must always hold
1. What we decided here is never altered or overridden by somebody else's list, whether its proposals are accepted in a review or in a batch.
2. A list that copies another never counts as a second opinion, whatever was untied under an earlier subscription.
3. Blocking a domain reaches it and its subdomains, and never another name with the same ending.
4. A vote to suspend never lifts a wider suspension from a subdomain, unless a list that asks for the wider suspension asks for less on that name. The name then stands by its own votes, and one more can make two of them count once.
5. Nothing is suspended, and no batch goes ahead, without a separate confirmation, which I can't give once I've gone idle. The follows that are removed are exactly those that I was shown when I confirmed.
6. A batch never does what a review couldn't have done. `accept-harmless` never cuts a follow. A domain that I held, and its subdomains, stand as they did and lose no follow.
7. Every name stands in the export, by its nearest row, just as `why` says. Every block in force is there, once, at its own severity, and nothing is there because it's merely proposed or waiting to be confirmed. Exporting changes nothing.
8. Only an administrator can see or change anything.
9. A change that I was told is done survives a crash, and no change or batch is ever half done.
10. No text that `paste` would take as an edition ever runs a command, even if the command before it was mistyped, incomplete or left out, and whether or not I pressed Enter.
11. A slip such as `reveiw`, a bad marker or a refused `forget` doesn't cost me my connection, my place in a review or a waiting confirmation.

## Other rules

### Names and pastes
- A domain has at least two labels, so a whole top-level domain can't be blocked. Case and a final dot don't matter, and a non-ASCII name has to be given in its `xn--` form. A name whose last label is a number has to be a whole IPv4 address, which covers only itself.
- One bad or contradictory line refuses a whole paste.
- In an edition, `*.bad.example` means `bad.example`, `limit` means `silence`, and `noop` means `allow`.
- `paste-follows` counts a follow as recorded each time it's given, but keeps it once.
- In telling a list from a command, a `"`, a byte order mark or another blank that stands alone isn't the first word.

### Votes and ties
- A list's `allow` doesn't count against the other lists' votes on that name.
- The domain that `why` and `review` name for an agreement is the nearest whose votes add up to the harshest block, even if the lists' entries are for a domain above it.
- A tie lasts until `untie`, which is refused while the latest editions still look alike. Editions that were replaced before an `untie` don't tie that pair again, until either list is unsubscribed from.
- Unsubscribing from a list ties its partners to each other, and leaves its accepted blocks in force until they're reviewed.
- An earlier edition is remembered until `unsubscribe`, or until the list's later pastes have added and dropped over 100,000 domains in all.

### Changing the policy
- Accepting a proposal never takes a subdomain further than the lists ask, or the wrong way. Such a subdomain gets an imported rule that keeps it as it was.
- A local decision deletes the imported rules that it outranks. After `forget`, a wider local decision takes over, with a confirmation if that suspends the domain. If there's none, the domain stays as it is, under an imported rule, until a review changes it.
- Lifting a suspension restores no follows.

### Confirmations and batches
- A suspension is confirmed even if it cuts nothing. If its follows, or the rules that it replaces, have changed by then, it's shown again with a new code.
- A confirmation belongs to one connection. It's dropped by that caller's next change to the policy, move in a review or request for a batch, unless that's refused or can't be saved.
- A refused command counts against going idle, as a wrong code does. Blank lines, pastes and commands that can't be read, such as `allow com`, don't.
- A batch is limited to its first 20,000 proposals before its holds apply, so a `hold` makes no room for others.
- `hold` is judged by the batch as it was last shown, and never adds a proposal to it. It shows those of the rest that still qualify, with the follows that they would cut by then. One that has come to qualify meanwhile is reported as a change at `confirm`.
- A batch's counts include the proposals that an earlier one in it settles.

### Connections and room
- A caller has one try and one minute in all to sign in, and an administrator is hung up on after 30 silent minutes. All administrators have the same powers.
- A command over 1,024 bytes, or a paste over 8 MiB or 100,000 lines, ends the connection.
- There's room for 100,000 follows, 32 lists and 20,000 entries in an edition. Counting dropped entries, which are remembered until `unsubscribe`, there's room for 100,000 in a list and 500,000 in all.
