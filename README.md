# Server Blocklist Review Console

A TCP console where a small social server's administrators combine shared blocklists, and see which follows a suspension would cut before they confirm it. It keeps its own record of the follows and the policy, and doesn't connect to the social server.

## Running it

    stet build
    token=$(python3 -c 'import secrets; print(secrets.token_hex(16))'); echo "$token"
    ADMINS="ada:$token" tmp/main --listen 127.0.0.1:7000 --data data

`ADMINS` holds `name:token` pairs, with commas between them. Connect with any line client, such as `nc 127.0.0.1 7000`, and type `login TOKEN`. Nothing is encrypted, so reach it from elsewhere through an SSH tunnel.

A reply is any number of indented lines, and then one that begins with `ok` or `error`. Here `>` marks what you type, and your markers and code will differ.

    > follow ann bob@chat.bad.example
    ok recorded
    > follow cy@notbad.example ann
    ok recorded
    > subscribe garden 60
    ok subscribed; give it its entries with: paste garden
    > paste garden
    ok paste it now, and then type on a line of its own: end-5be1c07a93d2
    > bad.example
    > rumor.example
    > end-5be1c07a93d2
    ok 2 entries: 2 added, 0 changed, 0 dropped
    > subscribe harbor 50
    ok subscribed; give it its entries with: paste harbor
    > paste harbor
    ok paste it now, and then type on a line of its own: end-0c44f1d8e67b
    > bad.example
    > loud.example silence
    > end-0c44f1d8e67b
    ok 2 entries: 2 added, 0 changed, 0 dropped
    > review
      == 1 of 1: suspend bad.example (now allowed)
      garden, trust 60, says suspend
      harbor, trust 50, says suspend
      support: 110 to suspend, 110 to silence, 100 needed
      ann follows bob@chat.bad.example
      This would cut 1 follow of 1 member.
    ok type accept, reject or skip
    > accept
      ann follows bob@chat.bad.example
      Suspending bad.example cuts 1 follow of 1 member. No cut can be undone.
      This expires if you're idle for 2 minutes.
    ok nothing is suspended yet; type cancel, or confirm 482913
    > confirm 482913
      bad.example is suspended; cut 1 follow of 1 member
    ok nothing more to review

## Commands

`help` describes each one.

| For | Commands |
|-|-|
| Lists | `subscribe LIST TRUST`, `paste LIST [MARKER]`, `trust LIST TRUST`, `unsubscribe LIST`, `tie LIST LIST`, `untie LIST LIST`, `lists` |
| Review | `proposals [DOMAIN]`, `review [DOMAIN]`, `accept`, `reject [REASON]`, `skip` |
| Local decisions | `allow`, `silence` or `suspend DOMAIN [REASON]`, `forget DOMAIN` |
| Suspension | `confirm CODE`, `cancel` |
| The policy | `policy`, `why DOMAIN` |
| Follows | `follow` or `unfollow FOLLOWER FOLLOWED`, `paste-follows [MARKER]`, `follows [DOMAIN]` |

An edition is Mastodon's CSV export with its header, or lines of `DOMAIN [allow|silence|suspend]`, where the default is `suspend` and `#` begins a comment. A script may choose the marker that ends its paste. Make it one that the list's author can't guess, since the lines after it are run as commands.

## How lists are combined

- **Trust and agreement.** Each list has a trust from 0 to 100. A block is proposed when the trust of the lists that ask for it adds up to 100, and lifting it is proposed when it no longer does. A vote to suspend also backs silencing. Nothing that a list says takes effect until it's accepted in a review.
- **Subdomains.** An entry covers its subdomains, unless the list has a nearer one.
- **Copies.** Two lists are *tied* once they share 80% of the longer one's domains, or 80% of the shorter one's and at least ten. You can tie others by hand. Among the lists that cover a name, or once did, those that are tied directly or through each other count once, at their highest trust. So if two lists both import a third, subscribe to that too, with a trust of 0.
- **Local decisions** outrank every list, on the domain and all its subdomains. Among them, the nearest wins.

## What's proved

These take the store's library on trust.

- Where a local decision covers a name, the nearest one settles how it stands, whatever has been imported. Accepting a proposal never alters a local decision.
- Two votes on a name never both count if their lists are tied, or are both tied to a third that votes on it. Finding the ties and collecting the votes are only tested.
- A change to a domain's policy alters no name, and cuts no follow, outside that domain and its subdomains. Reading a typed name is only tested.
- A confirmation removes exactly the follows in its preview, or else changes nothing. No other change to the policy removes any. Printing the preview is only tested.
- A decision or an acceptance suspends nothing until it's confirmed. That takes the right code, less than two minutes after the last recorded activity. Recording it at each command is only tested.

That no follow is added with a suspended domain is checked at every save.

The rest is only tested. That includes sign-in, that independent lists add up and longer chains of ties count once, what's proposed, that `forget` and `reject` suspend nothing unconfirmed, administrators who act at the same time, and that a change survives a crash whole or not at all.
