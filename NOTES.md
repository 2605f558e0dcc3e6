# Notes

## Open questions
SPEC.md is a short brief. These are the answers that the program assumes.

- **How does the console reach the social server?** It doesn't. It keeps its own record of the follows, which administrators enter, and its own policy, which they can print.
- **What makes a list a copy?** A large overlap, or an administrator's word. Overlap can't tell copying from honest agreement, so a doubtful pair counts once: too few votes can be mended, and a suspension can't.
- **What of a copy that can't be recognized?** It counts as a second opinion until it's tied by hand. That's so for a copy of an edition that the console never saw or has forgotten, and for a padded or trimmed copy that shares fewer than ten domains. The alternative is to count a new list only once an administrator has vouched for it.
- **Should a list that merges two others cancel their agreement?** It does, even at a trust of 0: both are tied to it, so they count once, and lifting their blocks may be proposed. Overlap can't tell that from two excerpts of one original. The alternative is to let an administrator say which list copies which.
- **Should two copies count once on a name that their original doesn't have?** They count twice, unless they're tied to each other, so paste the original's new edition first. The alternative would discount all that they found themselves.
- **Is `good.co.uk` unrelated to `co.uk`?** It's treated as a subdomain, so blocking `co.uk` reaches it. Refusing that takes a copy of the Public Suffix List, kept up to date.
- **How long is idle?** Two minutes without a command. A refused one, such as a wrong code, still shows that the caller is there. The alternative is to count only those that succeed.
- **Can many proposals be accepted at once?** No, since the brief has each one presented. That makes the first review of a long list slow.
- **Does a local decision on a domain outrank a list's entry for one of its subdomains?** Yes, since the brief says "always".

## Rules that must always hold
1. What we decided here is never overridden by somebody else's list.
2. A list that copies another never counts as a second opinion, whatever was untied under an earlier subscription.
3. Blocking a domain reaches it and its subdomains, and never another name with the same ending.
4. The follows that are removed are exactly those that I was shown when I confirmed.
5. Nothing is suspended without a separate confirmation, and I can't give that once I've gone idle.
6. Only an administrator can see or change anything.
7. A change that I was told is done survives a crash, and no change is ever half done.
8. No text that `paste` would take as an edition ever runs a command, even if the command before it was mistyped, incomplete or left out.
9. A slip such as `reveiw` doesn't cost me my connection, my place in a review or a waiting confirmation.

## Other rules
- A domain has at least two labels, so a whole top-level domain can't be blocked. Case and a final dot don't matter, and a non-ASCII name has to be given in its `xn--` form. A name whose last label is a number has to be a whole IPv4 address, which covers only itself.
- One bad or contradictory line refuses a whole paste. A masked name, such as `b*d.example`, is counted and left out. `*.bad.example` means `bad.example`, `limit` means `silence`, and `noop` means `allow`.
- A CSV edition with no `severity` column suspends each of its domains.
- `paste-follows` counts a follow as recorded each time it's given, but keeps it once.
- A list's `allow` only withholds its own vote.
- A tie lasts until `untie`, which is refused while the latest editions still look alike. Editions that were replaced before an `untie` don't tie that pair again, until either list is unsubscribed from. Unsubscribing from a list ties its partners to each other, and leaves its accepted blocks in force until they're reviewed.
- Accepting a proposal never takes a subdomain further than the lists ask, or the wrong way. Such a subdomain gets an imported rule that keeps it as it was.
- `reject` is a local decision that the domain and its subdomains stay as they are. Nothing more is proposed under a local decision.
- A local decision deletes the imported rules that it outranks. After `forget`, a wider local decision takes over, with a confirmation if that suspends the domain. If there's none, the domain stays as it is, under an imported rule, until a review changes it.
- A suspension is confirmed even if it cuts nothing. If its follows, or the rule that it replaces, have changed by then, it's shown again with a new code.
- A confirmation belongs to one connection, and is dropped by that caller's next change to the policy or move in a review. Other commands keep it alive, even if they're refused, as a wrong code is. Blank lines, mistyped commands and pastes don't.
- Lifting a suspension restores no follows.
- A caller has one try and one minute in all to sign in, and an administrator is hung up on after 30 silent minutes. All administrators have the same powers.
- There's room for 100,000 follows, 32 lists and 20,000 entries in an edition. Counting dropped entries, which are remembered until `unsubscribe`, there's room for 100,000 in a list and 500,000 in all.
- An earlier edition is remembered until `unsubscribe`, or until the list's later pastes have added and dropped over 100,000 domains in all.
- A command over 1,024 bytes, or a paste over 8 MiB or 100,000 lines, ends the connection.
- In telling a list from a command, a byte order mark or other blank that stands alone isn't the first word. A line that's too long, or comes before signing in, gets the goodbye for that, even if it looks like a list.
