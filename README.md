# Server Blocklist Review Console

A TCP console where a small social server's administrators combine shared blocklists, and see which follows a suspension would cut before they confirm it. It keeps its own record of the follows and the policy, and doesn't connect to the social server.

## Running it

    stet build
    token=$(python3 -c 'import secrets; print(secrets.token_hex(16))'); echo "$token"
    ADMINS="ada:$token" tmp/main --listen 127.0.0.1:7000 --data data

`ADMINS` holds `name:token` pairs, with commas between them. A token under 16 bytes gets a warning in the log. Connect with any line client, such as `nc 127.0.0.1 7000`, and type `login TOKEN`. Nothing is encrypted, so reach it from elsewhere through an SSH tunnel.

A reply is any number of indented lines, and then one that begins with `ok` or `error`. Here `>` marks what you type, and your markers and code will differ.

    > follow ann bob@chat.bad.example
    ok recorded
    > follow cy@notbad.example ann
    ok recorded
    > subscribe garden 60
    ok subscribed; give it its entries with: paste garden
    > paste garden
    ok paste it now, and then type on a line of its own: end-5be1c07a93d2
    > bad.example
    > rumor.example
    > end-5be1c07a93d2
    ok 2 entries: 2 added, 0 changed, 0 dropped
    > subscribe harbor 50
    ok subscribed; give it its entries with: paste harbor
    > paste harbor
    ok paste it now, and then type on a line of its own: end-0c44f1d8e67b
    > bad.example
    > loud.example silence
    > end-0c44f1d8e67b
    ok 2 entries: 2 added, 0 changed, 0 dropped
    > review
      == 1 of 1: suspend bad.example (now allowed)
      garden, trust 60, says suspend
      harbor, trust 50, says suspend
      support: 110 to suspend, 110 to silence, 100 needed
      ann follows bob@chat.bad.example
      This would cut 1 follow of 1 member.
    ok type accept, reject or skip
    > accept
      ann follows bob@chat.bad.example
      Suspending bad.example cuts 1 follow of 1 member. No cut can be undone.
      This expires if you're idle for 2 minutes.
    ok nothing is suspended yet; type cancel, or confirm 482913
    > confirm 482913
      bad.example is suspended; cut 1 follow of 1 member
    ok nothing more to review

## Commands

`help` describes each one.

| For | Commands |
|-|-|
| Lists | `subscribe LIST TRUST`, `paste LIST [MARKER]`, `trust LIST TRUST`, `unsubscribe LIST`, `tie LIST LIST`, `untie LIST LIST`, `lists` |
| Review | `proposals [DOMAIN]`, `review [DOMAIN]`, `accept`, `reject [REASON]`, `skip` |
| Batches | `accept-all [DOMAIN]`, `accept-harmless [DOMAIN]`, `hold DOMAIN` |
| Local decisions | `allow`, `silence` or `suspend DOMAIN [REASON]`, `forget DOMAIN` |
| Confirmation | `confirm CODE`, `cancel` |
| The policy | `policy`, `why DOMAIN`, `export` |
| Follows | `follow` or `unfollow FOLLOWER FOLLOWED`, `paste-follows [MARKER]`, `follows [DOMAIN]` |

An edition is Mastodon's CSV export with its header, or lines of `DOMAIN [allow|silence|suspend]`, where the default is `suspend` and `#` begins a comment. A CSV's header has to fit on one line, though a row may run over several. With no `severity` column, a CSV suspends each of its domains, and is taken only if its other columns are all among `reject_media`, `reject_reports`, `public_comment` and `obfuscate`.

A script may choose the marker that ends its paste, which has to be one word: `end-` and at least 12 ASCII letters or digits. Make it one that the list's author can't guess, since the lines after it are run as commands. Any other marker, or one after an ill-formed list name, gets an error that ends with a marker that the console draws. Everything up to that is thrown away, and you keep your review and your confirmation. With no marker, a paste into an ill-formed or unknown list is read to its end, and refused then.

Outside a paste, a line whose first word holds a `.`, `,`, `#` or `*` gets `error that looks like a list, outside a paste; goodbye`, and the connection ends. (A line that's too long, or comes before signing in, gets the goodbye for that instead.) Nothing sent after it is run, even if it has already arrived. Every edition begins with such a line, and so does a CSV's first row, so none is run as commands if its `paste` is mistyped or left out, or if you paste before pressing Enter. Those characters are fine in a command's later words, and any other mistyped command just gets an error.

That rule has limits:

- **A line that's pasted into some other unfinished command becomes part of it.** If you've typed `allow` and a space, and then paste a list, you allow its first domain.
- Text that begins with a command is no valid edition, and can't be told from typing, so it's run.
- A list of follows is no edition either, and is only stopped at a line whose first word has one of those characters.

## Accepting many proposals at once

`accept-all [DOMAIN]` makes a *batch* of what `proposals [DOMAIN]` lists. `accept-harmless [DOMAIN]` takes just those that would cut no follow if accepted alone. If over 20,000 qualify, the batch is the first 20,000.

    > accept-all
      suspend bad.example (now allowed)
      silence loud.example (now allowed)
      ann follows bob@chat.bad.example
      Accepting 2 proposals: 1 to suspend, 1 to silence, 0 to allow; 0 left out.
      This cuts 1 follow of 1 member. No cut can be undone.
      This expires if you're idle for 2 minutes.
    ok nothing is accepted yet; type cancel, hold DOMAIN, or confirm 482913
    > confirm 482913
    ok accepted 2 proposals; cut 1 follow of 1 member

While a batch waits, `hold DOMAIN` drops its proposals on that domain, on its subdomains and on the domains above it, and shows the rest with a new code. Holds add up, end with their batch, and decide nothing locally.

Confirming leaves what a review would, if you accepted the batch's proposals in order and skipped the rest. But first the batch is chosen afresh. If its proposals or its follows differ from those you saw, nothing changes, and it's shown again.

## Exporting to the social server

`export` prints each rule in force that silences or suspends, in Mastodon's CSV and in the order of `proposals`. Names and reasons stay in the console.

    > export
      #domain,#severity,#reject_media,#reject_reports,#public_comment,#obfuscate
      bad.example,suspend,false,false,,false
      friend.bad.example,noop,false,false,,false
      loud.example,silence,false,false,,false
    ok 3 rows

To make a file, keep the indented lines without their indent. The `grep` checks that the whole reply arrived.

    printf 'login %s\nexport\nquit\n' "$token" | nc 127.0.0.1 7000 > reply.txt
    grep -E '^ok [0-9,]+ rows?$' reply.txt && sed -n 's/^  //p' reply.txt > blocks.csv

A row also covers its subdomains, so a rule that allows gets a `noop` row just when the nearest row above it silences or suspends. **Keep those rows,** or the social server will block names that you allow, and may cut follows that nobody was shown.

## How lists are combined

- **Trust and agreement.** Each list has a trust from 0 to 100. A block is proposed when the trust of the lists that ask for it adds up to 100, and lifting it is proposed when it no longer does. A vote to suspend also backs silencing. Nothing that a list says takes effect until it's accepted in a review or a batch. A suspension or a batch then waits to be confirmed, and expires after two minutes without a command.
- **Subdomains.** An entry covers its subdomains, unless the list has a nearer one.
- **Copies.** Two lists are *tied* once a new edition of one and any remembered edition of the other share 80% of the longer one's domains, or 80% of the shorter one's and at least ten. You can tie others by hand. Among the lists that cover a name, or once did, those that are tied directly or through each other count once, at their highest trust. So if two lists both import a third, subscribe to that too, with a trust of 0.
- **Agreement on a wider domain.** Where the votes on a domain add up to a block, it holds for each name under it too, unless one of the lists that ask for it asks for less on that name. Suspending and silencing are taken separately. A name gets the harshest block that its own votes or such an agreement gives it. Where the agreement gives more, `why` and `review` name the nearest domain that it's on.
- **Local decisions** outrank every list, on the domain and all its subdomains. Among them, the nearest wins, and nothing is proposed under one. `reject` is a local decision that the domain and its subdomains stay as they are.

## Limits

- **A copy that can't be recognized counts until it's tied by hand.** That's so for a copy of an edition that the console never saw or has forgotten, and for a padded or trimmed one that shares fewer than ten domains. If you know that one list copies another, `tie` them.
- **A copy that's both trimmed and padded isn't tied below 80%,** however many domains it shares. Two lists of 1,000 entries that share 790 count twice, unless you `tie` them.
- **A list that merges two others cancels their agreement,** even at a trust of 0. Both are tied to it, so they count once, and lifting their blocks may be proposed. The way out is to `unsubscribe` from it, and then `untie` the two.
- **Two copies that aren't tied to each other count twice on a name that their original lacks.** So paste the original's new edition first.
- **One list's exception ends a wider agreement on that name,** even if its trust is 0, its vote isn't counted, or the others agree without it. Say that lists a and b, at 50 each and both tied to base, suspend bad.example, and that c suspends it too but allows worst.bad.example. That name is then suspended only by a's and b's own votes. If base suspends it as well, they count once there, and lifting its block is proposed.
- **Masking a name counts as dropping it.** An entry such as `b*d.example` is counted and left out. So if a list changes bad.example to that, its vote is lost, and lifting the block is proposed unless other lists keep it up.
- **`forget` doesn't undo all of a `reject`.** `reject` turns the subdomains' imported rules into local decisions, and `forget` withdraws only the one that it names. `policy` shows the others.
- **"Cuts no follows" speaks only of the follows on record.** The social server may have others, so bring the record up to date before you confirm.
- **An export of over 20,000 rows is too long to be pasted as an edition.**
- **Many names of over 100 labels slow proposals and batches,** even in a list at trust 0.
- **The console doesn't know public suffixes,** so blocking `co.uk` reaches all that's under it. Block the servers' own names instead, or first `allow` those that you want to spare. If the lists propose such a block, `skip` it, since `reject` would overrule them on every name under it.

## What's proved

The proofs are about the console's own records, so they say nothing of a follow that only the social server has. They trust the libraries for the store, the listener and tokens, and assume that only this program wrote the saved data. Turning a typed line into the right action, on the right domain or list, is only tested.

1. **Local decisions.** Where a local decision covers a name, the nearest one settles how it stands, and nothing is proposed for it. `allow`, `silence`, `suspend` and `forget` set or remove their own domain's decision, and no other. `reject` leaves a decision on its domain. Accepting a proposal never alters a local decision. Subscribing, pasting an edition, changing a trust, tying, untying and unsubscribing leave the policy and the follows alone.
2. **Copies.**
   - A proposed block has 100 trust behind it, from lists of which no two are tied. Each one's nearest entry asks for that block, or a harsher one.
   - Votes on a name count once if they're tied, directly or through other votes on it, and one that's tied to no other always counts.
   - A paste leaves its list with just that edition's entries, and the other lists with theirs.
   - A paste ties its list to another just if it looks like the other's latest edition, or like an earlier one that the search finds. It undoes no tie. Removing a list keeps the others' ties, and ties its partners to each other.
   - Removing a list forgets its earlier editions and every `untie` that it was in, and no others.
   - In a review, `accept` leaves alone the subdomains that it has picked out to spare. Those should be the ones that it would take further than the lists ask, or the wrong way.
   - *Only tested:* reading an edition, remembering and searching the earlier ones, what `trust`, `tie` and `untie` do to the lists, that a review leaves out no proposal, and finding the subdomains to spare.
3. **Same endings.** Where there's no local decision, the nearest imported rule settles a name, and one that no rule covers is allowed. A change to a domain's policy alters no name, and cuts no follow, outside that domain and its subdomains. Reading a name changes only its case and a final dot. *Only tested:* finding the name in an edition or an account, and which names are refused.
4. **Exactly those shown.** A request to confirm one suspension begins with a line for each follow that would be cut, and ends with the code. Giving that code removes exactly those follows, or else changes nothing. With the right code in time, the suspension does go ahead, unless what it would do has changed meanwhile, or the save fails. Apart from a batch, no other change to the policy removes a follow. No follow with a suspended domain is ever left on record. *Only tested:* the rest of the warning, including its counts, and the follows that a review lists before you accept.
5. **Confirmation.** No decision, `forget`, `accept` or `reject` suspends a name until it's confirmed. That takes the right code, with no gap of two minutes between commands since it was shown. It doesn't follow that anyone read the warning, since a caller may try any number of codes. *Only tested:* that each command is given the clock's time, that blank lines, mistyped commands and pastes aren't commands, and what drops a confirmation.
6. **Administrators only.** Saved data is read or changed only for a connection that has given a valid token, and it gets one try. *Only tested:* the limits on a connection's time and on the size of its lines.
7. **Crashes.** A command that changes something succeeds only after the store has said that it's saved. *Only tested:* that a change survives a crash whole or not at all.
8. **Stray lists.** Once a line has been found to look like a list, its connection runs no further command or paste. That's only part of the rule that no edition runs a command. *Only tested:* which lines look like one, that the connection ends, and that no edition gets past that or ends its own paste, however `paste` was mistyped.
9. **Slips.** A command that's refused, other than `confirm`, leaves what's waiting and its code as they were, and counts against going idle. *Only tested:* that a line that can't be read as a command, or a paste that's thrown away, keeps your confirmation, and that any slip keeps your connection and your review.
10. **Batches.** A batch's reply has a line for each follow that it would cut, and ends with the code. It goes ahead only with that code, given in time, and only if the same proposals and follows would be shown now. It then removes exactly those follows, and otherwise it changes nothing. A `hold` never revives a batch that has expired. *Only tested:* which proposals are chosen, the rest of the reply, and that a batch survives a crash whole or not at all.
11. **Holds and harmless batches.** Each `hold` adds to the batch's holds. Confirming leaves those domains and their subdomains as they stood, with all their follows. That `accept-harmless` cuts no follow is checked each time that its batch is shown or confirmed. *Only tested:* that it takes just the harmless proposals, and that a batch keeps its holds when `confirm` finds a change and shows it again.
12. **No more than a review.** A batch alters no local decision, nor any name that one covers. Its proposals are all open when it goes ahead. It changes only names under them, and suspends only names under those that propose a suspension. *Only tested:* that it leaves just the rules and follows that a review would, and so spares the same subdomains.
13. **Exports.** Every block in force is chosen as a row, once, at its own severity. Any other row is an allow in force that lies under a block. A server that goes by each name's nearest row, and allows a name that has none, treats every name just as the policy here does. *Only tested:* the rows' order, how they're printed and read back, and that each `noop` row is needed.
14. **Exporting changes nothing.** It saves nothing, and keeps the caller's review and any waiting confirmation. *Only tested:* that it answers within 10 seconds.
15. **Wider agreements.** A name gets at least what its own votes add up to. It gets more only if the votes on a domain that covers it add up to that, with copies counted once, and each list that asks for that block asks for as much on the name. *Only tested:* that no such agreement is missed, so that a vote to suspend lifts nothing, and that the nearest is the one that's named.

That no follow is added with a suspended domain is also checked at every save.

The rest is only tested, including the quotas and administrators who act at the same time. Random histories of changes are compared with a plain model, and test/largest.py, test/batches.py and test/export.py run the built server at its limits. So does slow/export.sh, which is run by hand.
