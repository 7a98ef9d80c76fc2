# Reviews

These describe the program as it was. The bug below has been fixed, and the owner has settled all 17
questions. README.md and NOTES.md say what holds today.

## 2027-01-09, at e4f56a3

**No bug found.**

### What was tried
On the built server, unless it says otherwise:
- Every alias, notice, block and admin route with no token, a bad one, the mail server's, another
  member's and the admin's. Old sessions, and a removed member's name given out again.
- Odd domains, senders, pins, forwards, member names and list cursors: international, quoted,
  source-routed and very long ones. The README's mail script, and 5,000 odd mailboxes in its `To`.
- 36,000 random steps that mix blocks, pins, moves and forwards, checking the reasons, that blocked
  mail changes nothing, and that each leak or closing has one notice.
- Repeats, and races to make a loop, complete a burst and take up an offer. Kills while busy, a
  second server on the same data, changed settings, and data from the first release and the last.
- Full memory at 64 to 512 MB, pages of the largest aliases, and a damaged data file.
- In a test that isn't committed: the edges of 14 days and 24 hours, and a restart ten years on.

### For the owner to decide
Each of these was seen, and could hurt a user. Each is documented, or could fairly be wanted.

1. **Should an unreadable sender get past a block?** With spam.example blocked, an open alias accepts
   `x@a+b.spam.example` and `x@☃.spam.example` as `no_domain`. Such mail makes no burst either, so
   only the mail server or confining by hand stops it. The ticket asks for this.
2. **Should an old alias have a grace period?** `o@boots.example` writes to a moving alias, and then
   `confirm@boots.example` writes once to its replacement. The old one closes at once, and refuses
   the next mail from `o@`. The owner gets `turned_away`, but that mail is lost.
3. **Should a shared provider be learned?** After one early mail from `seller@gmail.com`, a confined
   alias takes `spam@gmail.com` as `known`. When `courier@gmail.com` writes to the replacement, the
   old alias closes to the seller, who never moved.
4. **Should a stranger still count once it's a delivery firm, known or blocked?** To an alias that
   has stopped learning, parcels.example writes as a `stranger`. Three other shops' aliases learn it,
   and its next mail is `delivery_firm`. Then just two strangers confine the alias, and the `leaked`
   notice names parcels.example. README.md says that a firm doesn't count toward a burst, but it was
   a stranger when it first wrote. The same goes for one that has since been learned or blocked.
   Pinning a domain does drop it from the count.
5. **Should a firm whose name looks like an ending be blockable?** Blocking `me.de` gets 400, and
   `a.me.de`, `b.me.de` and `c.me.de` make a burst by themselves. Yet `go.jp`, a real ending, can be
   blocked with no warning.
6. **Should a pin outrank a block?** It does, as the open question in NOTES.md says.
7. **Should retiring an alias stop mail that's forwarded through it?** If `boots` forwards to `hub`
   and `hub` is retired, mail to `boots` still reaches `hub`'s mailbox.
8. **Should a pin that's badly pasted be refused?** `mailto:gran@h.example`, `*@h.example` and
   `a@b.example,c@d.example` each get 200, and are stored as one literal address.
9. **Should more names be reserved?** Any member can take `root`, `mailer-daemon` or `security`, for
   good.
10. **How is an admin replaced?** A new `ADMIN_PASSWORD` is ignored at a restart. A new `ADMIN_NAME`
    adds an admin, and the old one keeps the role and its sessions. README.md says neither.
11. **Should README.md ask for 112 MB of memory, and for backups?** On a full server with 64 MB, a
    login gets 503, so an admin with no session can't remove whoever filled it. With 128 MB it works.
    A data file that's cut in half is taken for a torn write: the server logs that and starts without
    the later changes, so a retired alias took mail again. Both are the server library's ways.

### What's called proved
In a scratch copy, `stet prove` still passed with all of these slips at once. None is in the program,
and README.md now calls these jobs only tested.
- `/pin`, `POST /blocks` and `DELETE /blocks/:domain` answer as usual, but skip their change.
- `GET /aliases/:name` shows anyone's alias, and `GET /outbox` is open to members.
- `/check` never tells an alias that a sender is a delivery firm.
- Names on offer are left out of the index that both the rule and the code consult.

## 2027-01-09, at fad730d

**One bug found.** It's rare, but it can cost a shop's mail.

### Bug: a later move doesn't wait for a domain that first wrote while the alias was closed
Seen on the built server. Ann has a new alias `boots` for boots.example, and pins
`orders@boots.example`.

1. x@parcels.example writes to `boots`, and is learned. Ann confines and replaces `boots`.
2. x@parcels.example writes to the replacement, and `boots` closes.
3. orders@boots.example writes to `boots`, and is accepted as `pinned`.
4. Ann reopens `boots`, and then confines and replaces it again.
5. x@parcels.example writes to the new replacement.
6. news@boots.example writes to `boots`.

**The right answer:** after step 5, `boots` is still `moving`, and step 6 is accepted as `known`.
boots.example is known, has written to `boots`, and has never written to a replacement. NOTES.md
says that after reopening, a later move "waits again for each domain that had ever written to it",
and rule 6 says that an alias isn't closed while a known sender still writes to it. README.md says
that it closes when "every known domain that wrote to it has since written to the replacement".

**What it did:** after step 3, boots.example was still shown as `expected`. Step 5 closed `boots`,
with a notice that "there's nobody left to wait for". Step 6 was refused as `closed`. If step 3
comes before step 2 instead, and Ann reopens then, the program gives the right answer.

It also closes at step 5 without the pin. Step 3 is then refused, and makes a `turned_away`, so Ann
has good reason to reopen. NOTES.md excepts only `blocked` mail from counting as writing. README.md's
list of proofs leaves closed aliases out of recording who wrote, but no rule does.

### What else was tried
This looked where the review above didn't. On the built server, unless it says otherwise:
- Paging through aliases and notices while the cursor's own row, and the next, were taken away.
- `Idempotency-Key` across members, routes, logins and a restart. `HEAD`, `OPTIONS` and odd queries.
- Removing members whose names look like another's, or need escaping. The admin removing themselves.
- Envelopes with a NUL, bad UTF-8, repeated fields or 65 KB of address. Domains in ten scripts,
  against Python's IDNA. Forwards that hold a mail header's encoded words.
- 100 notices behind a chain of 10,000 forwards with long names: the outbox took 0.3 s.
- 100,000 strangers' mails to an alias with 100 of the longest pins, from eight callers, with six
  kills. Every acknowledged retirement was kept, and the data stayed under 10 MB.
- The data folder reached through a link, and swapped for a copy while in use, when changes get 503.
- In tests that aren't committed: a stall that falls due on a full disk, 190 stalls at once with a
  kill and a removal, and a clock that's wrong by months.

### For the owner to decide
Each of these was seen, and could hurt a user. Each is documented, or could fairly be wanted.

12. **Should a wrong clock do lasting harm?** After a restart with the clock set back to before an
    alias's opening period ended, a 60-day-old alias learned spam.example, and still took it once it
    was confined. Strangers who wrote five days apart while the clock was fast both counted toward a
    burst once it was put back, so one more confined the alias. A machine with no clock battery can
    start with an old date. These two were seen in tests.
13. **Should spammers be able to become delivery firms?** Three spam domains that each write to three
    new aliases are learned, and so are firms for the whole family. All three then wrote to an alias
    that had stopped learning, and were accepted as `delivery_firm`. It stayed open, with no
    strangers and no notice, so nothing prompts the admin to block them.
14. **Should the `stalled` notice say what forgetting costs?** It says to forget a domain, "and it
    will stop waiting". But the old alias then refuses that domain too. And if that was the only one
    it knew, it stays `moving`, even after the shop writes to the replacement.
15. **Should a pin that's made during a move reach the replacement?** Ann pins `gran@h.example` on a
    moving alias. Its replacement, once it's confined, refuses Gran.
16. **Should a pinned address cover its tagged forms?** Some providers tag or rewrite the envelope's
    sender. With `gran@h.example` pinned, a moving alias refuses `prvs=1234abcd=gran@h.example` and
    `gran+x@h.example`. Rule 10 asks for that, but a member who trusts rule 1 wouldn't expect it.
17. **Should a shop's base be known?** A confined alias for `shop.toys.example` refuses
    `o@toys.example`, unless that wrote in the opening period. No notice tells its owner.
