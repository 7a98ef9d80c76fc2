# Addresses Given to Strangers

An HTTP service for a family's disposable email aliases. Each shop gets its own alias, and the mail
server asks the service whether to take each mail. The service learns who normally writes to an
alias, notices when it leaks, confines it, offers a replacement, and closes the old one once its
senders have moved. It keeps notices of what happened, for the mail server to send to the owner.

## Running it

    stet build
    ALIAS_DOMAIN=alias.example MAIL_TOKEN=[REDACTED] \
      ADMIN_NAME=admin ADMIN_PASSWORD='a long password' tmp/main

It listens on `HOST` and `PORT` (127.0.0.1:8080), and keeps its data in the folder `DATA` (data).
If it's reached by a name, list that in `HOSTS`. `GET /healthz` says whether it's up.

Log in, make an alias, and ask about a mail as the mail server would:

    TOKEN=$(curl -s 127.0.0.1:8080/login --json '{"name":"admin","password":"a long password"}' |
      sed 's/.*"token":"\([^"]*\)".*/\1/')
    curl 127.0.0.1:8080/aliases -H "Authorization: Bearer $TOKEN" \
      --json '{"name":"boots","shop":"boots.example","forward_to":"ann@home.example"}'
    curl 127.0.0.1:8080/check -H 'Authorization: Bearer [REDACTED]' \
      --json '{"sender":"news@boots.example","recipient":"boots@alias.example"}'

The last prints `{"accept":true,"reason":"known","deliver_to":"ann@home.example"}`.

### Looking after it

**The admin's password.** `ADMIN_PASSWORD` is used only when that admin is first made, and a new one
is ignored at a restart. A new `ADMIN_NAME` adds an admin, who can't remove the old one or reset its
password.
- If it's lost, restart with an `ADMIN_NAME` that has never been used, and a new password. The old
  admin's aliases still take mail, but nobody can change them.
- If it has leaked, log in and change it with `POST /password` at once, which ends that admin's
  other sessions. Then check the blocks, and reset the members' passwords. Adding an admin doesn't
  shut out a thief. If they've changed it first, restore a backup from before the leak, and change
  it before they can reach the server again.

**Memory.** Allow at least 128 MB, which is plenty for 10,000 ordinary aliases. The limit is
`STET_MEMORY`, as in `STET_MEMORY=256M`, or else the container's or the machine's. The aliases are
kept in memory, and should fit in half of it. One with 100 of the longest pins takes 60 KB, so a
member can use 600 MB, and about 200 MB more for notices. When memory or the disk is full, a request
that has something to save gets 507. Below 112 MB, a full server answers logins with 503, even the
admin's, so then restart it with more.

**Backups.** Stop the server, copy the whole `DATA` folder with `cp -a`, and start it again. Keep
the copy private, and on another machine. To restore, stop the server, put the copy in that folder's
place, and start it with `DATA_THERE=1`, so that it won't start empty by mistake. Every later change
is undone, so retire aliases, remove members and change passwords again as needed.

A data file that's cut short loses its later changes, so a retired alias may take mail again. After
a clean stop the server notices, and won't start. After a crash, it logs a line at most, and starts
without them. So don't copy the folder while the server is running, and try out each backup.

**The clock must be right** before the server starts, so have it wait for the time to be set. If the
clock is set back into an old alias's first 14 days, that alias learns again, and keeps any spammer
that it learns until its owner forgets them. A wrong clock can also make a false burst.

## An alias's life

| Status | Takes mail from | How it gets there |
|-|-|-|
| `open` | Anyone | It's new, or its owner reopens it. It knows its shop's domain from the start, and learns the base of each other sender in its first 14 days |
| `confined` | Known and pinned senders | Strangers from 3 bases write within 24 hours, or its owner confines it. Its `offer` is the address of a replacement |
| `moving` | Known and pinned senders | Its owner takes up the offer, and then gives the new address to the shop |
| `closed` | Pinned senders | Every known domain that wrote to it has since written to the replacement |
| `retired` | Nobody | Its owner retires it, or is removed. This is final |

A known or pinned domain covers its subdomains. A *delivery firm* is a domain that open aliases for
three different shops have learned. In every status, a sender that's blocked is refused unless it's
pinned (see Blocked domains).

When a stranger writes, the burst leaves out any base that the alias now knows, or that's now a
delivery firm, though that's still shown among its strangers. A stranger that has since been blocked
still counts.

A known domain that writes to a closed alias has written to it, whether its mail is `pinned` or
refused as `closed`. So if the alias is reopened, a later move waits for that domain.

### A sender's base

Senders are learned, and strangers are shown and counted, by their *base*. That's a domain's last
two labels, or its last three if it's longer and those two are an ending. An *ending* is one of
`ac`, `co`, `com`, `edu`, `gov`, `ltd`, `me`, `ne`, `net`, `or`, `org` and `plc`, and then any two
letters. So `mail1.atl.bulk.example` has the base `bulk.example`, and `mail.post.co.uk` has
`post.co.uk`. Pinning and forgetting take just the domain that's given.

An ending is never learned. Mail from one is judged as if the opening period were over.

No rule can always tell where a firm's name starts, and this one has limits:
- It misses other endings, such as `go.jp` and `sch.uk`, and hosts that many firms share, such as
  `myshopify.com`. Everyone under one of those has the same base. So one early mail makes them all
  known, any number of them are one stranger, and when one moves they all count as moved. To trust
  just one, forget the base and pin that one.
- A firm whose own name looks like an ending, as `me.de` would, has each subdomain counted apart,
  and is never learned as a whole. Pin it instead.

## Blocked domains

The admin can block up to 1,000 domains for the whole family. Any alias that isn't retired refuses
mail from one, or from its subdomains, as `blocked`. That goes for a delivery firm, a known domain
and the shop's own. Such mail changes no alias, and makes no notice.

**A pin outranks a block.** An alias still takes the senders that its owner has pinned.

Blocking and unblocking take effect with the next mail, and change no alias or notice. So a move
still waits for a blocked domain until its owner forgets it, and an alias that knew a domain takes
it again once it's unblocked.

## Notices

| `kind` | When | `domains` |
|-|-|-|
| `leaked` | A mail confines the alias | The bases that made the burst |
| `turned_away` | It's confined, moving or closed, and refuses a delivery firm. Or it's closed, and refuses a sender that it knows | That sender's base |
| `stalled` | It's still moving 14 days after it was replaced | The known domains that it's waiting for, if any |
| `closed` | A mail completes its move | The known domains that have moved |

A notice has `id`, `kind`, `address`, `at` and `domains`, which never change. Until it's reopened, an
alias gets `turned_away` once for each base and ten times at most, and each other kind once.
Reopening or retiring it drops its notices, and so does removing its owner.

A `stalled` that lists domains suggests forgetting them, with two warnings. The old address will
refuse a forgotten sender, unless that sender is pinned. And it closes only once some sender that it
still knows has used the new address, so if none will, its owner can retire it, which shuts out
everyone for good.

The service sends no mail itself. Run this on the mail server every few minutes, with `MAIL_TOKEN`
and `ALIAS_DOMAIN` set, and one run at a time. It marks a notice only after `sendmail` has taken it,
so a crash may repeat a notice, but can't lose one.

```python
import json, os, subprocess, urllib.request
from email.message import EmailMessage

def call(method, path):
    headers = {"Authorization": "Bearer " + os.environ["MAIL_TOKEN"]}
    request = urllib.request.Request("http://127.0.0.1:8080" + path, None, headers, method=method)
    return urllib.request.urlopen(request, timeout=60).read()

for notice in json.loads(call("GET", "/outbox"))["notices"]:
    to = notice["deliver_to"]
    mail = EmailMessage()
    mail["From"] = "postmaster@" + os.environ["ALIAS_DOMAIN"]
    mail["To"], mail["Subject"] = to, notice["subject"]
    mail.set_content(notice["text"])
    if subprocess.run(["sendmail", "-i", "--", to], input=bytes(mail)).returncode == 0:
        call("POST", f"/outbox/{notice['id']}/sent")
```

## Routes

Bodies are JSON, and a token is sent as `Authorization: Bearer TOKEN`. An error looks like
`{"error":"would_loop","message":"…"}`.

**The mail server** sends `POST /check` with `sender` and `recipient`, and gets `accept`, `reason`
and, if it accepts, the mailbox to `deliver_to`. It should defer the mail on any status but 200. The
service believes the sender that it's given, so ask after checking SPF.

- Accepted: `pinned`, `known`, `own_mailbox`, `learned`, `delivery_firm`, `stranger`, or `no_domain`
  as for a bounce.
- Refused: `blocked`, `confined`, `closed`, `retired`, `no_such_alias`, or `other_domain` for a
  recipient that isn't at `ALIAS_DOMAIN`.

A member can test an open alias from the mailbox that it delivers to. Unless that sender is pinned,
known or blocked, the reason is `own_mailbox`, and it isn't learned or counted as a stranger. An
alias that isn't open treats it as any other sender.

It also has two routes for notices:
- `GET /outbox` answers `{"notices":[…]}` with the family's 100 oldest unsent ones, oldest first.
  Each also has a `subject` and a `text` in plain ASCII, and the mailbox to `deliver_to`, which is
  where its alias leads now.
- `POST /outbox/:id/sent` takes one out of the outbox. It answers 204 even if it isn't there.

**A member** looks after their own aliases. The routes under `/aliases/:name` answer with the alias.

| Route | Body | What it does |
|-|-|-|
| `POST /aliases` | `shop`, `forward_to`, `name`? | Makes an alias for the shop at that domain, less one leading `www.` unless that leaves only an ending or one label. Without a name, it gets one that can't be guessed |
| `GET /aliases` | | Lists them. It takes `?status=confined`, `limit`, and `from`, which is the last page's `next` |
| `GET /aliases/:name` | | Shows its status, known senders, pins, latest strangers and offer |
| `PUT /aliases/:name/forward` | `forward_to` | Forwards it to a mailbox, or to another of the member's aliases. Here and in a new alias, a mailbox can't begin with `\|`, `/` or `-` |
| `POST /aliases/:name/pin`, `/unpin` | `sender` | Pins or unpins a domain or one address |
| `POST /aliases/:name/forget` | `domain` | Stops knowing a domain, and so stops waiting for it to move |
| `POST /aliases/:name/confine`, `/reopen`, `/retire` | | Changes its status |
| `POST /aliases/:name/replace` | | Takes up the offer, and answers with the new alias |
| `GET /notices` | | Lists their aliases' notices, newest first, each with whether it's `sent`. It takes `limit` and `from` too |
| `GET /blocks` | | Answers `{"domains":[…]}` with the family's blocked domains, sorted |
| `POST /login` | `name`, `password` | Answers with a `token`, which `POST /logout` ends |
| `POST /password` | `old_password`, `password` | Changes the member's password |

**A pin** is one address, or a domain for everyone there. It has no wildcards, and a pin for `gran@`
doesn't cover tagged forms such as `gran+x@`. Pinning an address gets 400 if the part before its
last `@`, less any source route, holds `*`, `:`, `,`, `;` or `@`, unless that part is one quoted
string. So for a whole bank, pin `bank.example` and not `*@bank.example`.

**The admin** is a member who also has `POST /members` (`name`, `password`),
`PUT /members/:name/password` (`password`) and `DELETE /members/:name`. Only the admin may make an
alias named `abuse`, `admin`, `administrator`, `hostmaster`, `postmaster` or `webmaster`. Anyone
else gets 403 `name_reserved`, even if the name is taken.

The admin blocks a domain with `POST /blocks` (`domain`), and unblocks just that entry with
`DELETE /blocks/:domain`. Each answers 204, even if there's nothing to do. An unreadable domain gets
400, and so does blocking an ending. Blocking a 1,001st gets 409 `too_many_blocks`.

## What's proved, and what's tested

**Proved of every route and job** (src/state.stet, src/main.stet). All but the forwarding loops are
also checked as each change is saved.
- An alias's name never passes to another member, and a retired alias stays retired.
- Only its owner retires an alias or changes its pins. Removing a member counts as their own act.
- A change that loses a pin either retires the alias, or drops that one pin and leaves the rest of
  the alias as it was.
- No member changes another's alias, or forwards through one.
- An alias replaces only an older one with the same owner, and no new alias has a name that's still
  on offer.
- Only the admin makes an alias with a reserved name.
- Only the admin changes the list of blocked domains.
- The stored forwards never make a loop.
- A change that confines or closes an alias, unless it's the owner's own, saves a new notice of
  that. `leaked` and `closed` are made at no other time, and no member's request makes any notice.
- A notice belongs to its alias's owner. It changes only by the mail server's marking it sent. It's
  dropped only if its alias is open or retired, and reopening or retiring drops them all.
- An alias has room for just 13 notices: ten of `turned_away`, and one of each other kind.

**Proved of forwards and blocks** (src/forwarding.stet, src/blocks.stet, src/block_routes.stet):
- Setting a forward changes no other. It's refused as a loop only if it leads back to the alias.
- Blocking adds just the named domain. The list refuses only an ending, or a new domain once there
  are 1,000. Unblocking drops just that entry. Neither changes an alias, a forward or a notice.

**Proved of one alias** (src/alias.stet), for each thing that can be done to it. Mail that's refused
as `blocked` never reaches it.
- Only pinning, unpinning and retiring change its pins. Pinning adds just the named sender, and
  unpinning removes just that one. A replacement starts with the same shop, pins and known domains.
- A new alias knows just its shop, which covers the domain that was given. At most a `www.` is
  dropped from that, and never so as to leave an ending.
- It loses a known domain only by being retired, or by forgetting that very domain. It learns only a
  sender's own base, never an ending, and nothing after the opening period or while it's confined.
- Its opening period ends 14 days after it's made, and nothing prolongs that.
- Once it's confined, only reopening makes it open again.
- A mail counts for the narrowest known domain that covers its sender. Once a domain has written, it
  is waited for until it moves or is forgotten, or the alias is retired. If it wrote while the alias
  was closed, that starts at the reopening, after which just those that have written are waited for.
- Only a moving alias closes, once some domain has moved and none is waited for. The mail that
  completes the move closes it.
- It helps make a domain a delivery firm only while it's open, and only if that domain is known, has
  written to it and isn't its shop's (src/delivery_firms.stet).
- Its move stalls once at most, and only if it's still moving 14 days after it was replaced.
- Each kind of notice lists just the domains in the table above. When a refusal calls for
  `turned_away`, one is made unless that base has one already or the alias has ten
  (src/notices.stet).

The compiler checks that only `/pin` pins, only `/unpin` unpins, only `/forget` forgets, only
`/reopen` reopens, only `/retire` and removing a member retire, only `/check` records a mail or a
move, only `/sent` marks a notice, and only `/blocks` blocks or unblocks. `/pin`, `/unpin`,
`/forget` and `/sent` are proved to act on no sender or notice but the one that the request names.

**Proved of `POST /check`** (src/mail_routes.stet), for whatever is stored:
- It accepts a pinned sender, blocked or not, unless the alias is retired.
- It refuses mail as `blocked` just when the sender's domain is within one on the list, and the
  alias isn't retired and hasn't pinned that sender. Then no alias, forward, notice or block
  changes. The rest of this list is about other mail.
- A confined or moving alias accepts just its known and pinned senders, a closed one just its pinned
  senders, and a retired one nobody. An open one refuses only the mail that confines it.
- Mail from a known sender, a pinned one or a delivery firm never confines an alias.
- Mail confines an alias only if it has strangers of the last 24 hours from three different bases
  that it doesn't know and that aren't delivery firms. Its `leaked` notice lists only such bases.
- The recipient gains no known domain after its opening period, or while it isn't open.
- One domain matches another only if it's the same, or ends with a dot and the other
  (src/domains.stet).
- Accepted mail goes to the mailbox at the end of the alias's forwards.
- An open alias accepts mail from that mailbox. The reason is `own_mailbox` unless that sender is
  pinned or known, and `own_mailbox` mail changes no alias.
- An alias that isn't retired records that a known sender has written to it, even if it's closed.
  The proof assumes that no alias replaces itself, which follows from its replacing only an older
  one.
- Accepted mail, unless it's `own_mailbox`, counts as a move for just the aliases that its recipient
  has replaced, up to 20 back, and not for one whose move was called off. No other alias changes,
  besides the recipient.
- The route judges the envelope that it was sent, and responds with that answer.

**Proved of privacy** (src/privacy.stet, src/notice_routes.stet):
- The view of an alias that's made for a member, or the refusal, doesn't depend on anyone else's
  aliases or forwards.
- Each notice in the outbox is unsent, and is addressed to the mailbox that its own alias leads to.

That a list of notices is all one member's is checked on every call.

**Where the proofs stop.**
- They're about requests that finish. That none panics or times out is only tested. On a full
  server, any mail that has something to save may get 507, even a pinned sender's.
- They trust the server library to sign callers in, read and write JSON, and store rows.
- They start from addresses that have been read. A sender whose domain can't be read, such as
  `x@a+b.spam.example`, is never pinned, known or blocked.

**Only tested:**
- That a route other than `/check` does make and save the change that it's asked for, on the alias
  in its path. A route that did nothing would pass the proofs.
- That the alias or notices shown are the caller's own, and that only the mail server can read the
  outbox.
- Reading and spelling addresses, which spellings are the same mailbox, and which can be pinned.
- Which names are reserved or on offer, which domains are endings, which labels make a base, and
  that a shop does lose its `www.`. A base is only proved to cover its domain.
- Recording strangers, that a burst is noticed, which newcomers are learned, recognizing a delivery
  firm, and any `reason` but `own_mailbox` and `blocked`.
- What the `/blocks` routes answer, the list's order, and that a full list doesn't slow `/check`.
- That forgetting the last straggler closes an alias, and that removing a member retires all of
  their aliases, even on a full server.
- That a forward to `ALIAS_DOMAIN` is never stored as a mailbox, and that a member can't give one
  that begins with `|`, `/` or `-`. Only the function that reads it is proved.
- That lists and other refusals give away nothing of another member's, beyond what NOTES.md says.
- Which refusals call for `turned_away`, that `stalled` comes on time, and that a notice is made
  from the right alias, sender and strangers.
- A notice's wording, that it does appear in the outbox and its owner's list, and the order and
  length of both.
- That what was acknowledged survives crashes and requests made at once.

src/main.tests compares the whole server with a plain version, src/plain_service.tests, on random
walks. test/largest.py and slow/largest.sh run the built server at its limits, and test/old_data.py
runs it on data that an earlier release wrote.
