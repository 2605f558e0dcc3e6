# Server Blocklist Review Console

This program helps the volunteers who run a small social server to decide which other servers to block. They paste in the blocklists that other communities publish, and the console proposes the blocks that enough trusted lists agree on. Suspending a server cuts the members' follows with it for good, so the console first shows those follows and asks for a confirmation.

The console is a TCP server that administrators type commands into. It doesn't connect to the social server. You give it the follows, and it gives you the blocks as a CSV file for the social server to import.

## Starting it

Build the program, make a token for an administrator called ada, and start it. It keeps all that it knows in the folder `data`.

    stet build
    token=$(python3 -c 'import secrets; print(secrets.token_hex(16))'); echo "$token"
    ADMINS="ada:$token" tmp/main --listen 127.0.0.1:7000 --data data

In another terminal, connect with a line client such as `nc 127.0.0.1 7000`, and type `login` and the token. Nothing is encrypted, so use an SSH tunnel to reach the console from another machine.

For several administrators, put commas between the `name:token` pairs. A token under 16 bytes gets a warning in the log.

## From pasting a list to exporting

The examples in this section are one session on a new server. `>` marks what you type. A reply is any number of indented lines, and then one that begins with `ok` or `error`. The console draws each confirmation code at random, so type the one that you're shown.

**First, record the follows,** so that the console can show what a suspension would cut. The follower comes first. `paste-follows` takes many such pairs at once, one on each line.

    > follow ann bob@chat.bad.example
    ok recorded
    > follow cy@notbad.example ann
    ok recorded

**Next, subscribe to each list and paste its latest edition.** The number is how much you trust the list, from 0 to 100. A paste ends at a *marker*, which the console draws at random too, so type the one that you're shown.

    > subscribe garden 60
    ok subscribed; give it its entries with: paste garden
    > paste garden
    ok paste it now, and then type on a line of its own: end-5be1c07a93d2
    > bad.example
    > loud.example
    > spam.example
    > rumor.example
    > end-5be1c07a93d2
    ok 4 entries: 4 added, 0 changed, 0 dropped
    > subscribe harbor 50
    ok subscribed; give it its entries with: paste harbor
    > paste harbor
    ok paste it now, and then type on a line of its own: end-0c44f1d8e67b
    > bad.example
    > loud.example silence
    > spam.example
    > end-0c44f1d8e67b
    ok 3 entries: 3 added, 0 changed, 0 dropped

**Then review the proposals.** A block is proposed when the lists that ask for it have 100 trust between them, so garden's word against rumor.example isn't enough. Silencing a domain keeps its follows. Suspending it cuts them, and so has to be confirmed before you've gone two minutes without a command.

    > review
      == 1 of 3: suspend bad.example (now allowed)
      garden, trust 60, says suspend
      harbor, trust 50, says suspend
      support: 110 to suspend, 110 to silence, 100 needed
      ann follows bob@chat.bad.example
      This would cut 1 follow of 1 member.
    ok type accept, reject or skip
    > accept
      ann follows bob@chat.bad.example
      Suspending bad.example cuts 1 follow of 1 member. No cut can be undone.
      This expires if you're idle for 2 minutes.
    ok nothing is suspended yet; type cancel, or confirm 482913
    > confirm 482913
      bad.example is suspended; cut 1 follow of 1 member
      == 2 of 3: silence loud.example (now allowed)
      garden, trust 60, says suspend
      harbor, trust 50, says silence
      support: 60 to suspend, 110 to silence, 100 needed
      This would cut no follows.
    ok type accept, reject or skip

**You can also accept the rest together,** as a *batch* with one confirmation.

    > accept-all
      silence loud.example (now allowed)
      suspend spam.example (now allowed)
      Accepting 2 proposals: 1 to suspend, 1 to silence, 0 to allow; 0 left out.
      This cuts no follows. No cut can be undone.
      This expires if you're idle for 2 minutes.
    ok nothing is accepted yet; type cancel, hold DOMAIN, or confirm 705126
    > confirm 705126
    ok accepted 2 proposals; cut no follows

**Last, make any decisions of your own, and export.** Your own *local decisions* outrank every list.

    > allow friend.loud.example they're our neighbors
    ok friend.loud.example is allowed
    > export
      #domain,#severity,#reject_media,#reject_reports,#public_comment,#obfuscate
      bad.example,suspend,false,false,,false
      loud.example,silence,false,false,,false
      friend.loud.example,noop,false,false,,false
      spam.example,suspend,false,false,,false
    ok 4 rows

To save the export as blocks.csv, set `token` in your shell and run these lines. The `grep` checks that the whole reply arrived, and the `sed` keeps the indented lines without their indent.

    printf 'login %s\nexport\nquit\n' "$token" | nc 127.0.0.1 7000 > reply.txt
    grep -E '^ok [0-9,]+ rows?$' reply.txt && sed -n 's/^  //p' reply.txt > blocks.csv

**Keep the `noop` rows when you import the file.** They're your exceptions. Without them, the social server will block names that you allow, and may cut follows that nobody was shown.

## What's proved, and what's only tested

Stet's prover checks the code's claims for every input, while a test tries only some. The proofs are about the console's own records, so they say nothing of a follow that only the social server has. They trust the libraries for storage, connections and tokens, and assume that only this program wrote the saved data. Turning a typed line into the right action, on the right domain or list, is only tested.

### Your own decisions come first
It's proved that the nearest local decision that covers a name settles how it stands, and that nothing is proposed for that name. `allow`, `silence`, `suspend` and `forget` set or remove the decision on their own domain and no other, and `reject` leaves a decision on its domain. Accepting a proposal never alters a local decision. Commands about the lists, including a paste, leave the policy and the follows alone.

### A copied list is no second opinion
Lists that copy each other are *tied*. These things are proved:

- A proposed block has 100 trust behind it, from lists of which no two are tied. Each one's nearest entry asks for that block or a harsher one.
- Votes on a name count once if their lists are tied, directly or through other lists that vote on it. A vote that's tied to no other always counts.
- A paste leaves its list with just that edition's entries, and the other lists with theirs.
- A paste ties its list to another just if it looks like the other's latest edition, or like an earlier one that the console finds. It undoes no tie.
- Unsubscribing from a list keeps the others' ties, and ties its partners to each other. It forgets that list's earlier editions and every `untie` that it was in, and no others.

Reading an edition is only tested, and so is remembering and searching the earlier ones. So is what `trust`, `tie` and `untie` do to the lists, and that a review leaves out no proposal.

### A block reaches only its domain and subdomains
It's proved that a change to a domain's policy alters no name, and cuts no follow, outside that domain and its subdomains. So blocking bad.example never catches notbad.example. Where there's no local decision, the nearest rule that was accepted from the lists settles a name, and a name that no rule covers is allowed. Reading a name changes only its case and a final dot. Finding the name in an edition or an account is only tested, as is which names are refused.

Accepting a proposal should spare any subdomain that it would take further than the lists ask, or the wrong way. It's proved that `accept` leaves alone the subdomains that it has picked out to spare. Picking them out is only tested.

It's proved that a name gets at least the block that its own votes add up to. It gets more only if the votes on a domain above it add up to that, with copies counted once, and each list that asks for that block asks for as much on the name. It's only tested that no such agreement is missed, so that a vote to suspend lifts no block (the limits below give the one exception), and that `why` names the nearest agreement.

### The follows that are cut are those that you saw
It's proved that a request to confirm a suspension begins with a line for each follow that would be cut, and ends with the code. Giving that code removes exactly those follows, or else changes nothing. Apart from a batch, no other change to the policy removes a follow, and no follow with a suspended domain is ever left on record. The rest of the warning, including its counts, is only tested. So are the follows that a review lists before you accept.

### Nothing is suspended until you confirm it
It's proved that no decision, `forget`, `accept` or `reject` suspends a name until it's confirmed. That takes the right code, with no gap of two minutes between commands since it was shown. The suspension then does go ahead, unless what it would do has changed meanwhile, or the save fails. It doesn't follow that anyone read the warning, since a caller may try any number of codes.

It's also proved that a refused command, other than `confirm`, leaves what's waiting and its code as they were, and counts against going idle.

It's only tested that each command is given the clock's time, and that blank lines, pastes and lines that can't be read as a command neither count against going idle nor cost you a confirmation. Which commands do drop one is only tested too, and so is that a slip keeps your connection and your place in a review.

### A batch does just what it showed
These things are proved:

- A batch's reply has a line for each follow that it would cut, and ends with the code.
- It goes ahead only with that code, given in time, and only if the same proposals and follows would be shown now. It then removes exactly those follows, and otherwise it changes nothing.
- It alters no local decision, nor any name that one covers. Its proposals are all open when it goes ahead. It changes only names under them, and suspends only names under those that propose a suspension.
- Each `hold` adds to its holds, and never revives a batch that has expired. Confirming leaves the held domains and their subdomains as they stood, with all their follows.

That `accept-harmless` cuts no follow is checked each time that its batch is shown or confirmed.

Which proposals a batch takes is only tested, as is the rest of its reply. It's also only tested that a batch keeps its holds when it's shown again, and that it leaves just the rules and follows that a review would.

### The export says what the policy does
It's proved that every block in force is chosen as a row, once, at its own severity, and that any other row is an allow in force that lies under a block. A server that goes by each name's nearest row, and allows a name that has none, treats every name just as the policy here does. Exporting saves nothing, and keeps your review and any waiting confirmation.

The rows' order is only tested, as is how they're printed and read back, that each `noop` row is needed, and that the reply comes within 10 seconds.

### Only administrators get in, and their changes are kept
It's proved that saved data is read or changed only for a connection that has given a valid token, and that a connection gets one try. A command that changes something succeeds only after the store has said that it's saved. It's only tested that a change or a batch survives a crash whole or not at all.

### A list can't run commands
It's proved that once a line has been found to look like a list outside a paste, its connection runs no further command or paste. Which lines look like one is only tested, as is that the connection ends. So it's only tested that no edition runs a command or ends its own paste, however `paste` was mistyped.

### The rest
Everything else is only tested, including the limits on time and size, and administrators who act at the same moment. Random histories of changes are compared with a plain model, and the scripts in test/ and slow/ run the built server at its limits. To check all but slow/, run `stet prove --thorough` and then `stet test --thorough --scripts`.

## Commands

`help` describes each one.

| For | Commands |
|-|-|
| Lists | `subscribe LIST TRUST`, `paste LIST [MARKER]`, `trust LIST TRUST`, `unsubscribe LIST`, `tie LIST LIST`, `untie LIST LIST`, `lists` |
| Review | `proposals [DOMAIN]`, `review [DOMAIN]`, `accept`, `reject [REASON]`, `skip` |
| Batches | `accept-all [DOMAIN]`, `accept-harmless [DOMAIN]`, `hold DOMAIN` |
| Local decisions | `allow`, `silence` or `suspend DOMAIN [REASON]`, `forget DOMAIN` |
| Confirmation | `confirm CODE`, `cancel` |
| The policy | `policy`, `why DOMAIN`, `export` |
| Follows | `follow` or `unfollow FOLLOWER FOLLOWED`, `paste-follows [MARKER]`, `follows [DOMAIN]` |

## How lists are combined

- **Trust and agreement.** Each list has a trust from 0 to 100. A block is proposed when the trust of the lists that ask for it adds up to 100, and lifting it is proposed when it no longer does. A vote to suspend also backs silencing. Nothing that a list says takes effect until it's accepted in a review or a batch.
- **Subdomains.** An entry covers its subdomains, unless the list has a nearer one.
- **Copies.** Two lists are *tied* once a new edition of one and any remembered edition of the other share 80% of the longer one's domains, or 80% of the shorter one's and at least ten. You can tie others by hand. Among the lists that cover a name, or once did, those that are tied directly or through each other count once, at their highest trust. So if two lists both import a third, subscribe to that too, with a trust of 0.
- **Agreement on a wider domain.** Where the votes on a domain add up to a block, it holds for each name under it too, unless one of the lists that ask for it asks for less on that name. Suspending and silencing are taken separately. A name gets the harshest block that its own votes or such an agreement gives it. Where the agreement gives more, `why` and `review` name the nearest domain that it's on.
- **Local decisions** outrank every list, on the domain and all its subdomains. Among them, the nearest wins, and nothing is proposed under one. `reject` is a local decision that the domain and its subdomains stay as they are.

## Batches

`accept-all [DOMAIN]` makes a batch of what `proposals [DOMAIN]` lists. `accept-harmless [DOMAIN]` takes just those that would cut no follow if accepted alone. If over 20,000 qualify, the batch is the first 20,000.

While a batch waits, `hold DOMAIN` drops its proposals on that domain, on its subdomains and on the domains above it, and shows the rest with a new code. Holds add up, end with their batch, and decide nothing locally.

Confirming leaves what a review would, if you accepted the batch's proposals in order and skipped the rest. But first the batch is chosen afresh. If its proposals or its follows differ from those you saw, nothing changes, and it's shown again.

## Exports

`export` prints Mastodon's CSV, with a row for each rule in force that silences or suspends. A row also covers its subdomains, so a rule that allows gets a `noop` row just when the nearest row above it silences or suspends. All the rows are in the order of `proposals`. Administrators' names and reasons stay in the console.

## Editions, markers and stray lists

An edition is Mastodon's CSV export with its header, or lines of `DOMAIN [allow|silence|suspend]`, where the default is `suspend` and `#` begins a comment. A CSV's header has to fit on one line, though a row may run over several. With no `severity` column, a CSV suspends each of its domains, and is taken only if its other columns are all among `reject_media`, `reject_reports`, `public_comment` and `obfuscate`.

A script may choose the marker that ends its paste, which has to be one word: `end-` and at least 12 ASCII letters or digits. Make it one that the list's author can't guess, since the lines after it are run as commands. Any other marker, or one after an ill-formed list name, gets an error that ends with a marker that the console draws. Everything up to that is thrown away, and you keep your review and your confirmation. If you give no marker, a paste into an ill-formed or unknown list is read to its end, and refused then.

Outside a paste, a line whose first word holds a `.`, `,`, `#` or `*` gets `error that looks like a list, outside a paste; goodbye`, and the connection ends. Nothing sent after it is run, even if it has already arrived. Every edition begins with such a line, and so does a CSV's first row, so none is run as commands if its `paste` is mistyped or left out, or if you paste before pressing Enter. Those characters are fine in a command's later words, and any other mistyped command just gets an error. A line that's too long, or comes before signing in, gets the goodbye for that instead.

That rule has limits:

- **A line that's pasted into some other unfinished command becomes part of it.** If you've typed `allow` and a space, and then paste a list, you allow its first domain.
- Text that begins with a command is no valid edition, and can't be told from typing, so it's run.
- A list of follows is no edition either, and is only stopped at a line whose first word has one of those characters.

## Limits

- **A copy that can't be recognized counts until it's tied by hand.** That's so for a copy of an edition that the console never saw or has forgotten, and for a padded or trimmed one that shares fewer than ten domains. If you know that one list copies another, `tie` them.
- **A copy that's both trimmed and padded isn't tied below 80%,** however many domains it shares. Two lists of 1,000 entries that share 790 count twice, unless you `tie` them.
- **A list that merges two others cancels their agreement,** even at a trust of 0. Both are tied to it, so they count once, and lifting their blocks may be proposed. The way out is to `unsubscribe` from it, and then `untie` the two.
- **Two copies that aren't tied to each other count twice on a name that their original lacks.** So paste the original's new edition first.
- **A list that asks for a wider block, and for less on one name, ends the agreement on that name.** That's so even if its trust is 0, its vote isn't counted, or the others agree without it. Say that lists a and b, at 50 each and both tied to base, suspend bad.example, and that c suspends it too but allows worst.bad.example. That name is then suspended only by a's and b's own votes. If base suspends it as well, they count once there, and lifting its block is proposed.
- **Masking a name counts as dropping it.** An entry such as `b*d.example` is counted and left out. So if a list changes bad.example to that, its vote is lost, and lifting the block is proposed unless other lists keep it up.
- **`forget` doesn't undo all of a `reject`.** `reject` turns the subdomains' imported rules into local decisions, and `forget` withdraws only the one that it names. `policy` shows the others.
- **"Cuts no follows" speaks only of the follows on record.** The social server may have others, so bring the record up to date before you confirm.
- **An export of over 20,000 rows is too long to be pasted as an edition.** The console prints it whole, and gives no warning.
- **Many names of over 100 labels slow proposals and batches,** even in a list at trust 0.
- **The console doesn't know public suffixes,** so blocking `co.uk` reaches all that's under it. Block the servers' own names instead, or first `allow` those that you want to spare. If the lists propose such a block, `skip` it, since `reject` would overrule them on every name under it.
