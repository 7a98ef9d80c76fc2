# Notes

## Rules that must always hold
1. A sender that I pinned gets through, until I unpin it or retire the alias myself. A pin lets in
   just the address that I gave, or the domain and its subdomains. Whichever release stored it, it
   lets in the same senders as it did then, and I can unpin it.
2. A domain that merely looks like one that I trust gains nothing: only whole labels match.
3. No mail teaches my alias an ending, such as `co.uk`.
4. Mail confines my alias only for three bases that it doesn't know and that aren't delivery firms.
   However many hosts of one base write, they count as one.
5. A leaked alias still takes the senders that it knows, unless they're blocked, and no strangers.
6. My old alias isn't closed while a known sender is still writing to it. A move waits for every
   known domain that has written to it, even while it was closed.
7. Mail that's refused as `blocked` changes no alias and makes no notice, so it doesn't count as
   writing.
8. An address that was mine is never given to anyone else, and once retired it stays retired.
9. Mail never goes round in a circle between aliases.
10. No member can newly forward to a mailbox that a mail server may take for a command, a file or an
    option.
11. Nobody else can see or change my aliases, and no other member sees my notices, short of the
    admin resetting my password.
12. Only the admin makes an alias with a reserved name, or changes the list of blocked domains.
13. Whenever mail confines or closes my alias, there's exactly one notice of it, even across a
    crash. It waits until it's marked sent, the alias is reopened or retired, or I'm removed.
14. However much mail comes, an alias gets 13 notices at most until I reopen it.
15. A notice goes only to the mailbox that its alias delivers to, and has nothing of a sender but
    its domain.

## Other rules
These are the ones that neither SPEC.md nor README.md gives.

### Learning
- An alias knows at most 10 domains, counting its shop's. Past that, newcomers are strangers even in
  the opening period, so an alias that leaks while it's new is still confined.
- A leak in the opening period isn't undone. The spammers that were learned stay known, to the
  replacement too, until the owner forgets them. One that's forgotten while the alias is still
  learning is learned again at its next mail, unless it's blocked.
- Where known domains nest, a mail counts only for the narrowest that covers it.
- An alias is no evidence that its own shop is a delivery firm. Nor is a replacement, for a domain
  that it inherited, until that has written there.
- A sender with no readable domain is accepted only by an open alias, is never learned, and makes
  no burst. A domain that's spelled with full-width letters or a Kelvin sign isn't readable.

### Bursts
- The mail that completes a burst is refused.
- An alias shows its 20 latest strangers, and only those can count toward a burst.
- A stranger that's now known or a delivery firm is left out even if it's blocked too. It counts
  again if it's forgotten, or stops being a firm, within 24 hours of its mail as a stranger. Knowing
  just one host, such as `shop.toys.example`, doesn't leave out that host's base.
- Pinning a domain drops the strangers inside it. Pinning one host or address leaves its base a
  stranger, since others there may have written.

### Pins and blocks
- An alias may have 100 pins.
- A pinned sender isn't learned, and a move doesn't wait for one that isn't known too. If it is
  known, its mail counts as writing or moving even while its domain is blocked.
- Unpinning or forgetting a domain drops just that entry, and not the addresses or subdomains inside
  it.
- A block is kept as it was given, and isn't cut to its base. A subdomain of a blocked domain is an
  entry of its own. Unblocking an ending gets 204.

### Moves
- The offered address takes no mail until the offer is taken up, and nobody can make an alias of
  that name while it's on offer.
- A replacement starts with a copy of the old alias's shop, known domains, pins and forward, and has
  an opening period of its own.
- An old alias closes with no grace period. It doesn't wait for a domain that never wrote to it,
  even its shop's, but at least one has to have moved. A domain that writes to the old alias again
  before then has to move again.
- Mail to a replacement's replacement counts as moving, up to 20 replacements back.
- A test mail that's accepted as `own_mailbox` is no move, even for an old alias that knows its
  domain, but one that's `known` is. So if an alias knows `home.example`, Ann's test of its
  replacement can close it to a shop that never wrote. Forgetting `home.example` avoids that.
- When a known domain writes to a closed alias, its `habit` is shown as it was until the alias is
  reopened, and then as `writes_here`.
- Reopening works on any alias that isn't retired. It calls off a move, leaves the replacement as it
  is, and clears the strangers. It doesn't start a new opening period. A later move doesn't wait for
  a domain that wrote only to the replacement.

### Notices
- `stalled` comes within an hour of when it's due, or of the server's next start.
- Nothing that an owner does makes a notice on the spot.
- A notice that's been sent still counts toward its alias's limits, and is dropped just as an unsent
  one is. Only reopening, retiring and a removal drop one, so it may be mailed after its owner has
  acted on it.
- When one mail closes several aliases, the newest one's notice is made first.
- If there's no room to save a notice, its mail gets 507, and `stalled` waits until there is.

### Addresses and forwards
- Names, domains and pinned addresses ignore ASCII case. `boots+tag@` isn't the alias `boots`.
- A mail's addresses are matched without their quotes or source route, so a pin for `gran@` covers
  `"gran"@`. A pin is shown and unpinned as it was written.
- Only the alias that a mail is addressed to judges it. One that it's forwarded through just passes
  it on, even if that one is retired.
- An address at `ALIAS_DOMAIN` is never a mailbox, and the server won't start at a domain where an
  alias has its mailbox. It can't see a loop that an outside mailbox makes by forwarding mail back.
- Aliases are stored by name, so changing `ALIAS_DOMAIN` moves them all to the new domain. A notice
  keeps the `address` that it had.

### Members
- A member may have 10,000 aliases, counting retired ones.
- Members share one set of names and the evidence for delivery firms, so one can find out that a
  name is taken, or that a domain writes for three shops.
- Retiring an alias drops its known senders, pins and strangers. A removed member's aliases are
  retired moments later, which drops their notices, and where they forwarded to is dropped too.

### Data from an earlier release
It opens as it is. Back it up first, since an earlier release may refuse what a later one has saved.
- A known domain that was stored as a host, such as `a.mailer.com`, says nothing about
  `b.mailer.com`, for an alias or as a delivery firm. An ending that was stored covers every firm
  under it, in a replacement too, until the owner forgets it.
- Strangers that were stored as hosts are shown that way until their base next writes, which makes
  them one. They count toward a burst by base all along.
- A stored pin such as `*@bank.example` stays, and a replacement copies it. Pinning it again gets
  400, even while it's there.
- A stored forward to a mailbox that begins with `|`, `/` or `-` is still given as `deliver_to`, and
  a replacement copies it.
- A member who took a reserved name keeps that alias.
- Mail to a closed alias wasn't always recorded. Mail that wasn't doesn't count as writing.
- A move that was stored before there were notices gets `stalled`, counted from when it was
  replaced. Nothing else from that time gets a notice.
