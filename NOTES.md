# Notes

## Open questions
- **Does closing a replaced alias shut out its pinned senders?** The spec has the service close an
  old alias, and also says that a pinned sender is never blocked automatically. So an alias that the
  service has *closed* still takes its pinned senders. Only its owner can *retire* it, which refuses
  everyone.
- **How long is the opening period, and what are "a burst" and "many shops"?** Here they are 14
  days, strangers from 3 domains within 24 hours, and 3 shops.
- **May a delivery firm write to a confined alias?** Only if that alias knows it. Spammers use the
  same bulk mailers as shops do, and the spec confines an alias "to known senders".
- **Who may have aliases?** The service is for one family, so its admin makes the accounts. Any
  member may take any free name, even `postmaster` or `admin`, which a certificate authority would
  write to. Those could be kept for the admin.
- **May the admin get into a member's aliases?** Today they can, by resetting the member's password
  and logging in. Without resets, a member who forgot their password would lose their aliases.
- **Should the service have a list of public suffixes?** It can't tell `mailer.com` from `co.uk`. So
  one mail from `x@co.uk` in the opening period makes every `.co.uk` domain known. A mailer that
  writes from many subdomains counts as many domains, and can set off a burst by itself. And the
  shop `www.boots.com` doesn't cover `boots.com`. A list would mend all three, but needs updating.
- **Should a leak in the opening period be undone?** The first nine spammers are learned, so the
  confined alias takes them and waits for them. Its replacement inherits them, and has no room to
  learn. One that's forgotten while the alias is still learning is learned again at its next mail.
  The alternative is to drop what was learned just before a burst, which may drop a real sender.
- **Should an old alias wait for a shop that hasn't written to it yet?** It doesn't, since many shops
  write only through a mailer. But if the owner's own test mail is all that it has had, one test of
  the replacement closes it to the shop.
- **Should mail with no sender's domain count toward a burst?** It doesn't, since bounces have none.
  So spam that's sent that way never confines an alias.
- **Should retiring an alias stop the mail that's forwarded through it?** It doesn't, so that
  retiring one alias can't silently cut off another's pinned senders.

## Rules that must always hold
1. A sender that I pinned gets through, until I unpin it or retire the alias myself.
2. A domain that merely looks like one that I trust gains nothing: only whole labels match.
3. An address that was mine is never given to anyone else, and once retired it stays retired.
4. Mail never goes round in a circle between aliases.
5. A leaked alias still takes the senders that it knows, and no strangers.
6. My old alias isn't closed while a known sender is still writing to it.
7. Nobody else can see or change my aliases, short of the admin resetting my password.

## Other rules
- The mail that completes a burst is refused. Many mails from one domain are one stranger.
- An alias knows at most 10 domains, counting its shop's. Past that, newcomers are strangers even in
  the opening period, so an alias that leaks while it's new is still confined. Its owner should then
  forget the spammers that it learned.
- Learning `a.mailer.com` says nothing about `b.mailer.com`, for an alias or as a delivery firm.
- A pinned sender isn't learned, and a move doesn't wait for one that isn't known too.
- A sender with no readable domain is accepted only by an open alias, and is never learned or
  counted. A domain that's spelled with full-width letters or a Kelvin sign isn't readable.
- An old alias closes as soon as the last known domain writes to its replacement, with no grace
  period. It doesn't wait for a domain that never wrote to it, but at least one has to have moved. A
  domain that writes to the old alias again before then has to move again.
- Mail to a replacement's replacement counts as moving, up to 20 replacements back.
- A replacement starts with a copy of the old alias's known domains, pins and forward, and has an
  opening period of its own. The offered address takes no mail until the offer is taken up, and
  nobody can make an alias of that name while it's on offer.
- Reopening works on any alias that isn't retired. It calls off a move, leaves the replacement as it
  is, and clears the strangers. It doesn't start a new opening period. In a later move, it waits
  again for each domain that had ever written to it, and not for one that wrote only to the
  replacement.
- Only the alias that a mail is addressed to judges it. One that it's forwarded through just passes
  it on, even if that one is retired.
- An address at `ALIAS_DOMAIN` is never a mailbox, and the server won't start at a domain where an
  alias has its mailbox. It can't see a loop that an outside mailbox makes by forwarding mail back.
- Aliases are stored by name, so changing `ALIAS_DOMAIN` moves them all to the new domain.
- Unpinning or forgetting a domain drops just that entry, and not the addresses or subdomains inside
  it.
- Where known domains nest, a mail counts only for the narrowest that covers it.
- A domain that a replacement inherited is no evidence of a delivery firm until it has written
  there.
- Names, domains and pinned addresses ignore ASCII case. `boots+tag@` isn't the alias `boots`.
- A mail's addresses are matched without their quotes or source route, so a pin for `gran@` covers
  `"gran"@`. A pin is shown and unpinned as it was written.
- Retiring an alias drops its known senders, pins and strangers. A removed member's aliases are
  retired moments later, and where they forwarded to is dropped too.
- Members share one set of names and the evidence for delivery firms, so one can find out that a
  name is taken, or that a domain writes for three shops.
- A member may have 10,000 aliases, counting retired ones. An alias may have 100 pins, and shows its
  20 latest strangers.
