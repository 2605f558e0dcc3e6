# Notes

## Open questions
SPEC.md is a short brief. These are the answers that the program assumes.

- **How does the console reach the social server?** It doesn't. It keeps its own record of the follows, which administrators enter, and its own policy, which they can print.
- **What makes a list a copy?** A large overlap, or an administrator's word. Overlap can't tell copying from honest agreement, so a doubtful pair counts once: too few votes can be mended, and a suspension can't.
- **How long is idle?** Two minutes without a command.
- **Does a local decision on a domain outrank a list's entry for one of its subdomains?** Yes, since the brief says "always".

## Rules that must always hold
1. What we decided here is never overridden by somebody else's list.
2. A list that copies another never counts as a second opinion.
3. Blocking a domain reaches it and its subdomains, and never another name with the same ending.
4. The follows that are removed are exactly those that I was shown when I confirmed.
5. Nothing is suspended without a separate confirmation, and I can't give that once I've gone idle.
6. Only an administrator can see or change anything.
7. A change that I was told is done survives a crash, and no change is ever half done.
