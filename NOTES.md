# Notes

## Open questions
- **Does closing a replaced alias shut out its pinned senders?** The spec has the service close an
  old alias, and also says that a pinned sender is never blocked automatically. So an alias that the
  service has *closed* still takes its pinned senders. Only its owner can *retire* it, which refuses
  everyone.
- **How long is the opening period, and what are "a burst" and "many shops"?** Here they are 14
  days, strangers from 3 domains within 24 hours, and 3 shops.
- **May a delivery firm write to a confined alias?** Only if that alias knows it. Spammers use the
  same bulk mailers as shops do, and the spec confines an alias "to known senders".
- **Who may have aliases?** The service is for one family, so its admin makes the accounts.

## Rules that must always hold
1. A sender that I pinned gets through, until I unpin it or retire the alias myself.
2. A domain that merely looks like one that I trust gains nothing: only whole labels match.
3. An address that was mine is never given to anyone else, and once retired it stays retired.
4. Mail never goes round in a circle between aliases.
5. A leaked alias still takes the senders that it knows, and no strangers.
6. My old alias isn't closed while a known sender is still writing to it.
7. Nobody else can see or change my aliases.
