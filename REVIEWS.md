# Reviews

## 2027-01-09, at e4f56a3

**No bug found.**

### What was tried
On the built server, unless it says otherwise:
- Every alias, notice, block and admin route with no token, a bad one, the mail server's, another
  member's and the admin's. Old sessions, and a removed member's name given out again.
- Odd domains, senders, pins, forwards, member names and list cursors: international, quoted,
  source-routed and very long ones. The README's mail script, and 5,000 odd mailboxes in its `To`.
- 36,000 random steps that mix blocks, pins, moves and forwards, checking the reasons, that blocked
  mail changes nothing, and that each leak or closing has one notice.
- Repeats, and races to make a loop, complete a burst and take up an offer. Kills while busy, a
  second server on the same data, changed settings, and data from the first release and the last.
- Full memory at 64 to 512 MB, pages of the largest aliases, and a damaged data file.
- In a test that isn't committed: the edges of 14 days and 24 hours, and a restart ten years on.

### For the owner to decide
Each of these was seen, and could hurt a user. Each is documented, or could fairly be wanted.

1. **Should an unreadable sender get past a block?** With spam.example blocked, an open alias accepts
   `x@a+b.spam.example` and `x@☃.spam.example` as `no_domain`. Such mail makes no burst either, so
   only the mail server or confining by hand stops it. The ticket asks for this.
2. **Should an old alias have a grace period?** `o@boots.example` writes to a moving alias, and then
   `confirm@boots.example` writes once to its replacement. The old one closes at once, and refuses
   the next mail from `o@`. The owner gets `turned_away`, but that mail is lost.
3. **Should a shared provider be learned?** After one early mail from `seller@gmail.com`, a confined
   alias takes `spam@gmail.com` as `known`. When `courier@gmail.com` writes to the replacement, the
   old alias closes to the seller, who never moved.
4. **Should a stranger still count once it's a delivery firm, known or blocked?** To an alias that
   has stopped learning, parcels.example writes as a `stranger`. Three other shops' aliases learn it,
   and its next mail is `delivery_firm`. Then just two strangers confine the alias, and the `leaked`
   notice names parcels.example. README.md says that a firm doesn't count toward a burst, but it was
   a stranger when it first wrote. The same goes for one that has since been learned or blocked.
   Pinning a domain does drop it from the count.
5. **Should a firm whose name looks like an ending be blockable?** Blocking `me.de` gets 400, and
   `a.me.de`, `b.me.de` and `c.me.de` make a burst by themselves. Yet `go.jp`, a real ending, can be
   blocked with no warning.
6. **Should a pin outrank a block?** It does, as the open question in NOTES.md says.
7. **Should retiring an alias stop mail that's forwarded through it?** If `boots` forwards to `hub`
   and `hub` is retired, mail to `boots` still reaches `hub`'s mailbox.
8. **Should a pin that's badly pasted be refused?** `mailto:gran@h.example`, `*@h.example` and
   `a@b.example,c@d.example` each get 200, and are stored as one literal address.
9. **Should more names be reserved?** Any member can take `root`, `mailer-daemon` or `security`, for
   good.
10. **How is an admin replaced?** A new `ADMIN_PASSWORD` is ignored at a restart. A new `ADMIN_NAME`
    adds an admin, and the old one keeps the role and its sessions. README.md says neither.
11. **Should README.md ask for 112 MB of memory, and for backups?** On a full server with 64 MB, a
    login gets 503, so an admin with no session can't remove whoever filled it. With 128 MB it works.
    A data file that's cut in half is taken for a torn write: the server logs that and starts without
    the later changes, so a retired alias took mail again. Both are the server library's ways.

### What's called proved
In a scratch copy, `stet prove` still passed with all of these slips at once. None is in the program,
and README.md now calls these jobs only tested.
- `/pin`, `POST /blocks` and `DELETE /blocks/:domain` answer as usual, but skip their change.
- `GET /aliases/:name` shows anyone's alias, and `GET /outbox` is open to members.
- `/check` never tells an alias that a sender is a delivery firm.
- Names on offer are left out of the index that both the rule and the code consult.
