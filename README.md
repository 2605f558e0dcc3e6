# Server Blocklist Review Console

A TCP console where a small social server's administrators combine shared blocklists, and see which follows a suspension would cut before they confirm it. It keeps its own record of the follows and the policy, and doesn't connect to the social server.

## Running it

    stet build
    token=$(python3 -c 'import secrets; print(secrets.token_hex(16))'); echo "$token"
    ADMINS="ada:$token" tmp/main --listen 127.0.0.1:7000 --data data

`ADMINS` holds `name:token` pairs, with commas between them. Connect with any line client, such as `nc 127.0.0.1 7000`, and type `login TOKEN`. Nothing is encrypted, so reach it from elsewhere through an SSH tunnel.

A reply is any number of indented lines, and then one that begins with `ok` or `error`. Here `>` marks what you type, and your markers and code will differ.

    > follow ann bob@chat.bad.example
    ok recorded
    > follow cy@notbad.example ann
    ok recorded
    > subscribe garden 60
    ok subscribed; give it its entries with: paste garden
    > paste garden
    ok paste it now, and then type on a line of its own: end-5be1c07a93d2
    > bad.example
    > rumor.example
    > end-5be1c07a93d2
    ok 2 entries: 2 added, 0 changed, 0 dropped
    > subscribe harbor 50
    ok subscribed; give it its entries with: paste harbor
    > paste harbor
    ok paste it now, and then type on a line of its own: end-0c44f1d8e67b
    > bad.example
    > loud.example silence
    > end-0c44f1d8e67b
    ok 2 entries: 2 added, 0 changed, 0 dropped
    > review
      == 1 of 1: suspend bad.example (now allowed)
      garden, trust 60, says suspend
      harbor, trust 50, says suspend
      support: 110 to suspend, 110 to silence, 100 needed
      ann follows bob@chat.bad.example
      This would cut 1 follow of 1 member.
    ok type accept, reject or skip
    > accept
      ann follows bob@chat.bad.example
      Suspending bad.example cuts 1 follow of 1 member. No cut can be undone.
      This expires if you're idle for 2 minutes.
    ok nothing is suspended yet; type cancel, or confirm 482913
    > confirm 482913
      bad.example is suspended; cut 1 follow of 1 member
    ok nothing more to review

## Commands

`help` describes each one.

| For | Commands |
|-|-|
| Lists | `subscribe LIST TRUST`, `paste LIST [MARKER]`, `trust LIST TRUST`, `unsubscribe LIST`, `tie LIST LIST`, `untie LIST LIST`, `lists` |
| Review | `proposals [DOMAIN]`, `review [DOMAIN]`, `accept`, `reject [REASON]`, `skip` |
| Local decisions | `allow`, `silence` or `suspend DOMAIN [REASON]`, `forget DOMAIN` |
| Suspension | `confirm CODE`, `cancel` |
| The policy | `policy`, `why DOMAIN` |
| Follows | `follow` or `unfollow FOLLOWER FOLLOWED`, `paste-follows [MARKER]`, `follows [DOMAIN]` |

An edition is Mastodon's CSV export with its header, or lines of `DOMAIN [allow|silence|suspend]`, where the default is `suspend` and `#` begins a comment. A script may choose the marker that ends its paste. Make it one that the list's author can't guess, since the lines after it are run as commands.

Outside a paste, a line whose first word holds a `.`, `,`, `#` or `*` gets `error that looks like a list, outside a paste; goodbye`, and the connection ends. Nothing sent after it is run, even if it has already arrived. Every edition begins with such a line, so none is run as commands if its `paste` is mistyped or left out. Those characters are fine in a command's later words, and any other mistyped command just gets an error.

That rule has a limit: text that begins with a command is no valid edition, and can't be told from typing, so it's run. So is a list's first line, if you send it on the same line as a command that you haven't ended with Enter. A list of follows is no edition either, and is only stopped at a line whose first word has one of those characters.

## How lists are combined

- **Trust and agreement.** Each list has a trust from 0 to 100. A block is proposed when the trust of the lists that ask for it adds up to 100, and lifting it is proposed when it no longer does. A vote to suspend also backs silencing. Nothing that a list says takes effect until it's accepted in a review.
- **Subdomains.** An entry covers its subdomains, unless the list has a nearer one.
- **Copies.** Two lists are *tied* once a new edition of one and any remembered edition of the other share 80% of the longer one's domains, or 80% of the shorter one's and at least ten. You can tie others by hand. Among the lists that cover a name, or once did, those that are tied directly or through each other count once, at their highest trust. So if two lists both import a third, subscribe to that too, with a trust of 0.
- **Local decisions** outrank every list, on the domain and all its subdomains. Among them, the nearest wins.

## Limits

- **A copy that can't be recognized counts until it's tied by hand.** That's so for a copy of an edition that the console never saw or has forgotten, and for a padded or trimmed one that shares fewer than ten domains. If you know that one list copies another, `tie` them.
- **A list that merges two others cancels their agreement,** even at a trust of 0. Both are tied to it, so they count once, and lifting their blocks may be proposed. The way out is to `unsubscribe` from it, and then `untie` the two.
- **Two copies that aren't tied to each other count twice on a name that their original lacks.** So paste the original's new edition first.
- **The console doesn't know public suffixes,** so blocking `co.uk` reaches all that's under it. Block the servers' own names instead, or first `allow` those that you want to spare. If the lists propose such a block, `skip` it, since `reject` would overrule them on every name under it.

## What's proved

These take the libraries for the store, the listener and tokens on trust. They're numbered as the rules in NOTES.md are. Some rest on facts that are proved of a new server and of every change, but aren't checked when saved data is loaded.

1. **Local decisions.** Where a local decision covers a name, the nearest one settles how it stands, and nothing is proposed for it. A decision or a `forget` that's done has set or removed just its own domain's decision, and a rejection has made one. Accepting a proposal never alters a local decision. Subscribing, pasting an edition, changing a trust, tying, untying and unsubscribing leave the policy and the follows alone.
2. **Copies.**
   - A proposed block has 100 trust behind it, from different lists that each ask for at least that by their nearest entry, and no two of which are tied.
   - Votes on a name count once if they're tied, directly or through other votes on it, and one that's tied to no other always counts.
   - A paste leaves its list with just that edition's entries, and the other lists with theirs.
   - A paste ties its list to just those whose latest edition it looks like, and those that are found to have had such an edition. It undoes no tie. Removing a list keeps the others' ties, and ties its partners to each other.
   - Removing a list forgets its earlier editions and every `untie` that it was in, and no others.
   - Accepting a proposal leaves the subdomains that were found to need sparing as they stood.
   - *Only tested:* reading an edition, remembering and searching the earlier ones, what `trust`, `tie` and `untie` do to the lists, that a review leaves out no proposal, and finding the subdomains to spare.
3. **Same endings.** Where there's no local decision, the nearest imported rule settles a name, and one that no rule covers is allowed. A change to a domain's policy alters no name, and cuts no follow, outside that domain and its subdomains. Reading a name changes only its case and a final dot. *Only tested:* finding the name in a command, an edition or an account, and which names are refused.
4. **Exactly those shown.** A request for confirmation begins with a line for each follow that would be cut, and ends with the code. Giving that code removes exactly those follows, or else changes nothing. Once the code is accepted, it does go ahead, unless its preview would now differ or be refused, or the save fails. No other change to the policy removes a follow, and none is ever left with a suspended domain. *Only tested:* the rest of the warning, including its counts, and the follows that a review lists before you accept.
5. **Confirmation.** No decision, `forget`, `accept` or `reject` suspends a name until it's confirmed. That takes the right code, with no gap of two minutes between commands since it was shown. *Only tested:* that each command is given the clock's time, that blank lines, mistyped commands and pastes aren't commands, and what drops a confirmation.
6. **Administrators only.** Saved data is read or changed only for a connection that has given a valid token, and it gets one try. *Only tested:* the limits on a connection's time and on the size of its lines.
7. **Crashes.** A command that changes something succeeds only after the store has said that it's saved. *Only tested:* that a change survives a crash whole or not at all.
8. **Stray lists.** Once a line has been found to look like a list, its connection runs no further command or paste. *Only tested:* which lines look like one, that every edition begins with such a line, and that the connection ends.

That no follow is added with a suspended domain is also checked at every save.

The rest is only tested, including what a slip leaves in place, the quotas and administrators who act at the same time. Random histories of changes are compared with a plain model, and test/largest.py runs the built server at its limits.
