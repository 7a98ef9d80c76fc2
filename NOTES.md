# Notes

## Rules that must always hold
1. A sender that I pinned gets through, until I unpin it or retire the alias myself.
2. A domain that merely looks like one that I trust gains nothing: only whole labels match.
3. An address that was mine is never given to anyone else, and once retired it stays retired.
4. Mail never goes round in a circle between aliases.
5. A leaked alias still takes the senders that it knows, unless they're blocked, and no strangers.
6. My old alias isn't closed while a known sender is still writing to it. A move waits for every
   known domain that has written to it, even while it was closed. Mail that's refused as `blocked`
   doesn't count as writing.
7. Nobody else can see or change my aliases, short of the admin resetting my password.
8. However many hosts of one base write to my alias, they count as one stranger at most.
9. No mail teaches my alias an ending, such as `co.uk`.
10. A pin lets in just the address that I gave, or the domain that I gave and its subdomains.
11. No member can newly forward to a mailbox that a mail server may take for a command, a file or an
    option.
12. Only the admin makes an alias with a reserved name, such as `postmaster`.
13. Whenever mail confines or closes my alias, there's exactly one notice of it, even across a
    crash. It waits until it's marked sent, the alias is reopened or retired, or I'm removed.
14. No other member sees my notices, and each goes only to the mailbox that its alias delivers to.
15. However much mail comes, an alias gets 13 notices at most until I reopen it.
16. Nothing of a sender but its domain gets into a notice.
17. Only the admin changes the list of blocked domains.
18. Mail that's refused as `blocked` changes no alias, and makes no notice.
19. Every stored pin lets in just the senders that it did before, and I can unpin it.
20. Mail confines my alias only for three bases that it doesn't know and that aren't delivery firms.

## Other rules
- The opening period is 14 days, a burst is 3 strangers in 24 hours, and a delivery firm needs 3
  shops.
- An alias that the service has closed still takes its pinned senders. Only its owner can retire it,
  which refuses everyone.
- A confined alias takes a delivery firm only if it's known or pinned.
- The admin makes the accounts, and may reset a member's password.
- The mail that completes a burst is refused.
- A stranger that's now known or a delivery firm is left out of a burst even if it's blocked too. It
  counts again if it's forgotten, or stops being a firm, within 24 hours of its mail as a stranger.
  Knowing just one host, such as `shop.toys.example`, doesn't leave out that host's base.
- An alias knows at most 10 domains, counting its shop's. Past that, newcomers are strangers even in
  the opening period, so an alias that leaks while it's new is still confined.
- A leak in the opening period isn't undone. The spammers that were learned stay known, to the
  replacement too, until the owner forgets them. One that's forgotten while the alias is still
  learning is learned again at its next mail, unless it's blocked.
- A known domain that an earlier release stored as a host, such as `a.mailer.com`, says nothing
  about `b.mailer.com`, for an alias or as a delivery firm. An ending that it stored covers every
  firm under it, in a replacement too, until the owner forgets it.
- Strangers that were stored as hosts are shown that way until their base next writes, which makes
  them one. They count toward a burst by base all along.
- Pinning a domain drops the strangers inside it. Pinning one host or address leaves its base a
  stranger, since others there may have written.
- A pinned sender isn't learned, and a move doesn't wait for one that isn't known too.
- A sender with no readable domain is accepted only by an open alias, is never learned, and makes
  no burst. A domain that's spelled with full-width letters or a Kelvin sign isn't readable.
- An old alias closes as soon as the last known domain writes to its replacement, with no grace
  period. It doesn't wait for a domain that never wrote to it, even its shop's, but at least one has
  to have moved. A domain that writes to the old alias again before then has to move again.
- Mail that's accepted as `own_mailbox` is no move, even for an old alias that knows its domain.
- A test mail that's `known` counts as a move. So if an alias knows `home.example`, Ann's test of
  its replacement can close it to a shop that never wrote. Forgetting `home.example` avoids that.
- Mail to a replacement's replacement counts as moving, up to 20 replacements back.
- A replacement starts with a copy of the old alias's shop, known domains, pins and forward, and has
  an opening period of its own. The offered address takes no mail until the offer is taken up, and
  nobody can make an alias of that name while it's on offer.
- Reopening works on any alias that isn't retired. It calls off a move, leaves the replacement as it
  is, and clears the strangers. It doesn't start a new opening period. In a later move, it waits
  again for each domain that had ever written to it, and not for one that wrote only to the
  replacement.
- A known domain's mail to a closed alias counts as writing, whether it's `pinned` or refused as
  `closed`. The domain's `habit` is shown as it was until the alias is reopened, and then as
  `writes_here`. An earlier release didn't record such mail, so none from then counts.
- Only the alias that a mail is addressed to judges it. One that it's forwarded through just passes
  it on, even if that one is retired.
- An address at `ALIAS_DOMAIN` is never a mailbox, and the server won't start at a domain where an
  alias has its mailbox. It can't see a loop that an outside mailbox makes by forwarding mail back.
- A forward to a mailbox that begins with `|`, `/` or `-` gets 400. One that an earlier release
  stored is still given as `deliver_to`, and a replacement still copies it.
- A member who took a reserved name under an earlier release keeps that alias.
- Aliases are stored by name, so changing `ALIAS_DOMAIN` moves them all to the new domain.
- Unpinning or forgetting a domain drops just that entry, and not the addresses or subdomains inside
  it.
- Where known domains nest, a mail counts only for the narrowest that covers it.
- A domain that a replacement inherited is no evidence of a delivery firm until it has written
  there.
- Names, domains and pinned addresses ignore ASCII case. `boots+tag@` isn't the alias `boots`.
- A mail's addresses are matched without their quotes or source route, so a pin for `gran@` covers
  `"gran"@`. A pin is shown and unpinned as it was written.
- A pin that an earlier release stored, such as `*@bank.example`, stays even if it would now get
  400, and a replacement still copies it. Pinning it again gets 400, even while it's there.
- Retiring an alias drops its known senders, pins and strangers. A removed member's aliases are
  retired moments later, and where they forwarded to is dropped too.
- Members share one set of names and the evidence for delivery firms, so one can find out that a
  name is taken, or that a domain writes for three shops.
- A member may have 10,000 aliases, counting retired ones. An alias may have 100 pins, and shows its
  20 latest strangers. Only those can count toward a burst.
- An alias gets a `leaked` notice when a mail confines it, and `closed` when a mail completes its
  move. It gets `stalled` if it's still moving 14 days after it was replaced, within an hour of that
  or of the server's next start. It gets `turned_away` when it refuses a delivery firm while it's
  confined, moving or closed, or refuses a sender that it knows while it's closed, unless
  that mail is `blocked`.
- Until it's reopened, an alias gets `stalled` once at most, and `turned_away` once for each base
  and ten times at most, sent or not. Nothing that an owner does makes a notice on the spot.
- Reopening or retiring an alias drops its notices, sent or not, and so does removing its owner,
  moments later. Nothing else does, so one may be mailed after its owner has acted on it.
- A move that an earlier release stored gets `stalled`, counted from when it was replaced. Nothing
  else that happened under an earlier release gets a notice.
- A notice keeps the `address` that its alias had when it was made, even if `ALIAS_DOMAIN` changes.
- When one mail closes several aliases, the newest one's notice is made first.
- If there's no room to save a notice, its mail gets 507, and `stalled` waits until there is.
- Mail from a blocked domain or its subdomains is refused as `blocked` by any alias that isn't
  retired, unless that alias has pinned the sender. That goes for a delivery firm, a known domain,
  the shop's, and a test from the alias's own mailbox.
- A pinned sender's mail is treated as if nothing were blocked, so it can count as writing or moved.
- Blocking and unblocking change no alias and no notice. A move still waits for a blocked domain
  that had written, until its owner forgets it. It doesn't wait for one whose only mail was blocked.
- The list holds 1,000 domains, each as it was given and not cut to its base. A subdomain of a
  blocked one is an entry of its own, and unblocking either leaves the other. An ending can't be
  blocked, and unblocking one gets 204.
