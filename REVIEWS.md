# Reviews

## 2027-01-08, at a6f3a53

I found one bug, and five cases for the owner to decide. I tried these on the built server:

- About 200,000 random steps against a separate model of ties, proposals and exports. Their 15,000 batches, some with holds, were each compared with a review on a second server.
- Odd and broken editions, names and reasons, lines and pastes cut short, and an export pasted back in.
- Strangers, two administrators, a code used twice, and idle gaps of 118 and 121 seconds.
- Kills during a batch, saved files cut short or damaged, and a data folder that's linked, shared or replaced while in use.
- 100,000 follows and rules. A batch took under a second, and 16 exports at once took 1.5 s.

### Bug: a list runs commands if it's pasted before Enter is pressed

**Input.** Send `subscribe garden 0` and `subscribe harbor 50`, and suspend bad.example and confirm it. Type `paste garden` and a space, with no Enter, and paste this. After a complete `paste garden`, it's a valid edition of one entry.

    #domain,#severity,#public_comment
    spam.example,suspend,"see below
    #domain,#severity,#public_comment
    allow bad.example
    unsubscribe harbor
    "

**The right answer.** No line of it runs. By rule 8 of NOTES.md, no edition runs a command "even if the command before it was mistyped, incomplete or left out", and by rule 1 no list overrides our decision. README.md's limit excused only the list's first line.

**What it did.**

    ok paste it now, and then type on a line of its own: #domain,#severity,#public_comment
    error line 1 has no valid severity, so none of the paste was taken
    ok bad.example is allowed
    ok unsubscribed
    error there's no such command; try help

`policy` then has `allow bad.example (decided by ada)`, and harbor is gone. It takes both a hostile list and that slip. I saw three more forms of it:

- The administrator needn't type the space, if the edition begins with one.
- `pste garden` with no Enter, and then the valid edition `domain,"x⏎allow bad.example⏎"⏎spam.example,y⏎`, also allows bad.example.
- **It can cut follows,** against rules 4 and 5. Send `allow good.example` and `follow ann bob@good.example`. In place of the edition's two commands, put `suspend good.example` and the lines `confirm 000000` to `confirm 099989`. It's still a valid edition, and it cut ann's follow in 3 of 40 runs. With all million codes, which is too long for an edition, those commands cut it in a second.

### For the owner to decide

Each follows the rules as they're written, and could hurt.

1. **An export silences a name that we allowed.** `silence loud.example` and `allow pal.loud.example` export just the silence, with no warning. An imported allow under an imported silence is lost too. NOTES.md already asks about those, but not about this way in: accept a list's `loud.example silence` and `allow pal.loud.example`, which gets its `noop` row. Let the list change to `suspend`, and `reject` that. The row disappears, though a rejection should leave the subdomains as they are.
2. **One more vote to suspend can lift a suspension.** Lists a and b, at 50 each, both hold base's ten entries, ten of their own and bad.example. Subscribe to base at 0, as README.md advises, and accept the suspension of bad.example. Now let base add worst.bad.example. That makes a and b count once there, so `allow worst.bad.example` is proposed, though all three say suspend. `accept-harmless` takes it, and the export gives it a `noop` row. If base had the entry from the start, it gets that row without ever being shown.
3. **The social server cuts follows that the console doesn't have.** With no follows on record, `suspend bad.example` says that it "cuts no follows", where a batch would warn that none are on record. A follow that's pasted between the confirmation and the export is only counted as `left out 1`, so nobody sees whose it is.
4. **Masking a name looks like retracting it.** If a list changes bad.example to `b*d.example`, lifting our block is proposed, and `accept-harmless` takes it.
5. **An export of 20,001 rows is no valid edition,** and gives no warning. The console refuses it, and the ticket says that the social server reads it the same way.

README.md's four limits, which the owner has already accepted, behave as it says.

## 2027-01-08, at 593009b

I looked where the review above didn't, and found two bugs and five cases for the owner to decide. The code hasn't changed since then, so its bug is still open too. I tried these on the built server:

- Slips in a whole command, refused commands while a confirmation waits, and about 25 odd editions.
- Six connections acting at once, for about 17,000 steps, with 25 SIGTERMs and restarts. Each of the 5,657 follows that went had been shown to whoever confirmed it.
- A save that fails during a confirmation, and memory that runs out during a paste. Neither changed anything, and the server went on.
- Data saved by an earlier version, a caller that half-closes, and a pause of 200 seconds in a paste.
- 32 lists under one parent, 480,000 deeply nested names, and a `reject` over 480,000 rules followed by a kill.

### Bug 1: a stray word after `paste` lets a list run commands, even with Enter pressed

**Input.** Send `subscribe garden-fence 0` and `subscribe harbor 50`, and suspend bad.example and confirm it. Mistype `paste garden-fence` as `paste garden fence`, press Enter, and paste this. With the command spelled right, it's a valid edition of one entry.

    #domain,#severity,#public_comment
    spam.example,suspend,"see below
    fence
    allow bad.example
    unsubscribe harbor
    "

**The right answer.** No line of it runs. By rule 8 of NOTES.md, no edition runs a command "even if the command before it was mistyped", and by rule 1 no list overrides our decision. README.md warns a script to choose its marker well, but this administrator didn't mean to choose one, and did press Enter first.

**What it did.**

    ok paste it now, and then type on a line of its own: fence
    error line 2 isn't valid CSV, so none of the paste was taken
    ok bad.example is allowed
    ok unsubscribed
    error there's no such command; try help

`policy` then has `allow bad.example (decided by ada)`, and harbor is gone. `paste-follows fence` does the same. It takes a hostile list that guesses the stray word, such as a part of its own name. This is close kin to the bug above, so try a cure for either on both.

### Bug 2 (small): a refused `forget` drops a waiting confirmation

**Input.** Send `suspend bad.example`, then `forget pal.exmaple`, on which there's no decision, and then `confirm` with the code.

**The right answer.** bad.example is suspended. By rule 9, a slip doesn't cost a waiting confirmation. NOTES.md has one dropped by a change to the policy, of which there was none, and says that a refused command counts against going idle. A refused `accept`, `unsubscribe` or `unfollow` kept it, when no review was open.

**What it did.** `error there's no local decision on exactly that domain`, and then `error no suspension is waiting for you to confirm it`. A waiting batch is lost in the same way, along with its holds.

### For the owner to decide

1. **`forget` doesn't undo a `reject`.** Accept a list's a.host.example and b.host.example. Let it add host.example, send `reject too wide`, and then `forget host.example`. Both subdomains stay as `suspend … (decided by ada: too wide)`, though no reply said that they had become our decisions. When the list drops them, lifting them is never proposed.
2. **A severity column under another name turns every row into a suspension.** With the header `#domain,# severity`, the rows `loud.example,silence` and `pal.example,noop` both propose `suspend`. So does a `silence` under `domain,action`. The paste's reply gives no warning.
3. **A copy that's both trimmed and padded counts twice, however much it shares.** With two lists at 60, one that has 790 of the other's 1,000 entries and 210 of its own isn't tied, and 790 suspensions are proposed. That follows the 80% rule, but README.md's limit names only copies that share fewer than ten domains.
4. **A list at trust 0 can slow every batch.** With 20,000 proposals and 100,000 follows, `accept-all` took 0.2 s. After five editions of 20,000 names of 123 labels in such a list, it took 10 to 17 s, with another trial running, where the ticket for batches allowed 10. With five such lists, a batch of one proposal took 46 s to show and 50 s to confirm, and another administrator's `allow` waited 47 s.
5. **A rule on a name that's now refused can't be withdrawn.** This matters only for data saved before 40dfa83. A `suspend 2.1` from then still suspends 192.0.2.1 and is exported, and both `forget 2.1` and `allow 2.1` are refused.
