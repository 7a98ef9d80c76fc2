# Addresses Given to Strangers

This is an HTTP service for a family's disposable email aliases. Each shop gets its own alias, and
the mail server asks the service whether to take each mail. The service learns who normally writes
to an alias, notices when it leaks, confines it, offers a replacement, and closes the old one once
its senders have moved. It keeps notices of what happened, for the mail server to send to the owner.

NOTES.md has the rules that must always hold, the finer points, and what to know about data from an
earlier release.

## Running it

This example follows one alias through its life. Run it in one shell, from the project's top, with
no `data` folder there yet. Each comment shows what the command above it prints. First build the
server, start it, and wait until it's up:

```sh
stet build
ALIAS_DOMAIN=alias.example MAIL_TOKEN=[REDACTED] \
  ADMIN_NAME=admin ADMIN_PASSWORD='a long password' tmp/main > server.log 2>&1 &
curl -s --retry 10 --retry-connrefused 127.0.0.1:8080/healthz; echo
# ok
```

Then log in. Below, `member` makes a request as the admin, `check` asks about a mail as the mail
server would, and `field` picks one text out of an answer.

```sh
field() { sed "s/.*\"$1\":\"\([^\"]*\)\".*/\1/"; echo; }
TOKEN=$(curl -s 127.0.0.1:8080/login --json '{"name":"admin","password":"a long password"}' |
  field token)
member() { route=$1; shift; curl -s "127.0.0.1:8080$route" -H "Authorization: Bearer $TOKEN" "$@"; }
check() {
  curl -s 127.0.0.1:8080/check -H 'Authorization: Bearer [REDACTED]' \
    --json "{\"sender\":\"$1\",\"recipient\":\"$2\"}"; echo
}
```

Make an alias for a shop. It knows the shop from the start, and learns the shop's carrier.

```sh
member /aliases --json '{"name":"boots","shop":"boots.example","forward_to":"ann@home.example"}' |
  field address
# boots@alias.example
check news@boots.example boots@alias.example
# {"accept":true,"reason":"known","deliver_to":"ann@home.example"}
check track@parcels.example boots@alias.example
# {"accept":true,"reason":"learned","deliver_to":"ann@home.example"}
```

A burst of strangers would confine it, but a new alias would just learn the first few. So confine it
by hand, and then take up the replacement that it offers:

```sh
member /aliases/boots/confine -X POST | field status
# confined
check win@spam.example boots@alias.example
# {"accept":false,"reason":"confined"}
NEW=$(member /aliases/boots/replace -X POST | field address)
```

You would now give the new address to the shop. The old alias closes once both of its senders have
written there:

```sh
check news@boots.example "$NEW"
# {"accept":true,"reason":"known","deliver_to":"ann@home.example"}
member /aliases/boots | field status
# moving
check track@parcels.example "$NEW"
# {"accept":true,"reason":"known","deliver_to":"ann@home.example"}
member /aliases/boots | field status
# closed
check news@boots.example boots@alias.example
# {"accept":false,"reason":"closed"}
```

Stop the server with `kill $!`. It listens on `HOST` and `PORT`, which are 127.0.0.1 and 8080 unless
you set them, and keeps its data in the folder `DATA`, or else `data`. If it's reached by a name,
list that in `HOSTS`.

### Looking after it

**The admin's password.** `ADMIN_PASSWORD` is used only when that admin is first made, and a new one
is ignored at a restart. A new `ADMIN_NAME` adds an admin, who can't remove the old one or reset its
password.
- If it's lost, restart with an `ADMIN_NAME` that has never been used, and a new password. The old
  admin's aliases still take mail, but nobody can change them.
- If it has leaked, log in and change it with `POST /password` at once, which ends that admin's
  other sessions. Then check the blocks, and reset the members' passwords. Adding an admin doesn't
  shut out a thief. If they've changed it first, restore a backup from before the leak, and change
  it before they can reach the server again.

**Memory.** Allow at least 128 MB, which is plenty for 10,000 ordinary aliases. The limit is
`STET_MEMORY`, as in `STET_MEMORY=256M`, or else the container's or the machine's. The aliases are
kept in memory, and should fit in half of it. One with 100 of the longest pins takes 60 KB, so a
member can use 600 MB, and about 200 MB more for notices. When memory or the disk is full, a request
that has something to save gets 507. Below 112 MB, a full server answers logins with 503, even the
admin's, so then restart it with more.

**Backups.** Stop the server, copy the whole `DATA` folder with `cp -a`, and start it again. Keep
the copy private, and on another machine. To restore, stop the server, put the copy in that folder's
place, and start it with `DATA_THERE=1`, so that it won't start empty by mistake. Every later change
is undone, so retire aliases, remove members and change passwords again as needed.

A data file that's cut short loses its later changes, so a retired alias may take mail again. After
a clean stop the server notices, and won't start. After a crash, it logs a line at most, and starts
without them. So don't copy the folder while the server is running, and try out each backup.

**The clock must be right** before the server starts, so have it wait for the time to be set. If the
clock is set back into an old alias's first 14 days, that alias learns again, and keeps any spammer
that it learns until its owner forgets them. A wrong clock can also make a false burst.

## An alias's life

| Status | Takes mail from | How it gets there |
|-|-|-|
| `open` | Anyone | It's new, or its owner reopens it. It knows its shop's domain from the start, and learns the base of each other sender in its first 14 days |
| `confined` | Known and pinned senders | Strangers from 3 bases write within 24 hours, or its owner confines it. Its `offer` is the address of a replacement |
| `moving` | Known and pinned senders | Its owner takes up the offer, and then gives the new address to the shop |
| `closed` | Pinned senders | Every known domain that wrote to it has since written to the replacement |
| `retired` | Nobody | Its owner retires it, or is removed. This is final |

A known or pinned domain covers its subdomains. A *delivery firm* is a domain that open aliases for
three different shops have learned, and an open alias doesn't count its mail as a stranger's. In
every status, a sender that's blocked is refused unless it's pinned (see Blocked domains).

When a stranger writes, the burst leaves out any base that the alias now knows, or that's now a
delivery firm, though that's still shown among its strangers. A stranger that has since been blocked
still counts.

A known domain that writes to a closed alias has written to it, whether its mail is `pinned` or
refused as `closed`. So if the alias is reopened, a later move waits for that domain.

### A sender's base

Senders are learned, and strangers are shown and counted, by their *base*. That's a domain's last
two labels, or its last three if it's longer and those two are an ending. An *ending* is one of
`ac`, `co`, `com`, `edu`, `gov`, `ltd`, `me`, `ne`, `net`, `or`, `org` and `plc`, and then any two
letters. So `mail1.atl.bulk.example` has the base `bulk.example`, and `mail.post.co.uk` has
`post.co.uk`. Pinning and forgetting take just the domain that's given.

An ending is never learned. Mail from one is judged as if the opening period were over.

No rule can always tell where a firm's name starts, and this one has limits:
- It misses other endings, such as `go.jp` and `sch.uk`, and hosts that many firms share, such as
  `myshopify.com`. Everyone under one of those has the same base. So one early mail makes them all
  known, any number of them are one stranger, and when one moves they all count as moved. To trust
  just one, forget the base and pin that one.
- A firm whose own name looks like an ending, as `me.de` would, has each subdomain counted apart,
  and is never learned as a whole. Pin it instead.

## Blocked domains

The admin can block up to 1,000 domains for the whole family. Any alias that isn't retired refuses
mail from one, or from its subdomains, as `blocked`. That goes for a delivery firm, a known domain
and the shop's own. Such mail changes no alias, and makes no notice.

**A pin outranks a block.** An alias still takes the senders that its owner has pinned.

Blocking and unblocking take effect with the next mail, and change no alias or notice. So a move
still waits for a blocked domain until its owner forgets it, and an alias that knew a domain takes
it again once it's unblocked.

## Notices

| `kind` | When | `domains` |
|-|-|-|
| `leaked` | A mail confines the alias | The bases that made the burst |
| `turned_away` | It's confined, moving or closed, and refuses a delivery firm. Or it's closed, and refuses a sender that it knows | That sender's base |
| `stalled` | It's still moving 14 days after it was replaced | The known domains that it's waiting for, if any |
| `closed` | A mail completes its move | The known domains that have moved |

A notice has `id`, `kind`, `address`, `at` and `domains`, which never change. Until it's reopened, an
alias gets `turned_away` once for each base and ten times at most, and each other kind once.
Reopening or retiring it drops its notices, and so does removing its owner.

A `stalled` that lists domains suggests forgetting them, with two warnings. The old address will
refuse a forgotten sender, unless that sender is pinned. And it closes only once some sender that it
still knows has used the new address, so if none will, its owner can retire it, which shuts out
everyone for good.

The service sends no mail itself. Run this on the mail server every few minutes, with `MAIL_TOKEN`
and `ALIAS_DOMAIN` set, and one run at a time. It marks a notice only after `sendmail` has taken it,
so a crash may repeat a notice, but can't lose one.

```python
import json, os, subprocess, urllib.request
from email.message import EmailMessage

def call(method, path):
    headers = {"Authorization": "Bearer " + os.environ["MAIL_TOKEN"]}
    request = urllib.request.Request("http://127.0.0.1:8080" + path, None, headers, method=method)
    return urllib.request.urlopen(request, timeout=60).read()

for notice in json.loads(call("GET", "/outbox"))["notices"]:
    to = notice["deliver_to"]
    mail = EmailMessage()
    mail["From"] = "postmaster@" + os.environ["ALIAS_DOMAIN"]
    mail["To"], mail["Subject"] = to, notice["subject"]
    mail.set_content(notice["text"])
    if subprocess.run(["sendmail", "-i", "--", to], input=bytes(mail)).returncode == 0:
        call("POST", f"/outbox/{notice['id']}/sent")
```

## Routes

Bodies are JSON, and a token is sent as `Authorization: Bearer TOKEN`. An error looks like
`{"error":"would_loop","message":"…"}`.

**The mail server** sends `POST /check` with `sender` and `recipient`, and gets `accept`, `reason`
and, if it accepts, the mailbox to `deliver_to`. It should defer the mail on any status but 200. The
service believes the sender that it's given, so ask after checking SPF.

- Mail is accepted as `pinned`, `known`, `own_mailbox`, `learned`, `delivery_firm` or `stranger`, or
  as `no_domain` if it's like a bounce.
- It's refused as `blocked`, `confined`, `closed`, `retired` or `no_such_alias`, or as
  `other_domain` if the recipient isn't at `ALIAS_DOMAIN`.

A member can test an open alias from the mailbox that it delivers to. Unless that sender is pinned,
known or blocked, the reason is `own_mailbox`, and it isn't learned or counted as a stranger. An
alias that isn't open treats it as any other sender.

The mail server also has two routes for notices:
- `GET /outbox` answers `{"notices":[…]}` with the family's 100 oldest unsent ones, oldest first.
  Each also has a `subject` and a `text` in plain ASCII, and the mailbox to `deliver_to`, which is
  where its alias leads now.
- `POST /outbox/:id/sent` takes one out of the outbox. It answers 204 even if it isn't there.

**A member** looks after their own aliases. The routes under `/aliases/:name` answer with the alias.

| Route | Body | What it does |
|-|-|-|
| `POST /aliases` | `shop`, `forward_to`, `name`? | Makes an alias for the shop at that domain, less one leading `www.` unless that leaves only an ending or one label. Without a name, it gets one that can't be guessed |
| `GET /aliases` | | Lists them. It takes `?status=confined`, `limit`, and `from`, which is the last page's `next` |
| `GET /aliases/:name` | | Shows its status, known senders, pins, latest strangers and offer |
| `PUT /aliases/:name/forward` | `forward_to` | Forwards it to a mailbox, or to another of the member's aliases. Here and in a new alias, a mailbox can't begin with `\|`, `/` or `-` |
| `POST /aliases/:name/pin`, `/unpin` | `sender` | Pins or unpins a domain or one address |
| `POST /aliases/:name/forget` | `domain` | Stops knowing a domain, and so stops waiting for it to move |
| `POST /aliases/:name/confine`, `/reopen`, `/retire` | | Changes its status |
| `POST /aliases/:name/replace` | | Takes up the offer, and answers with the new alias |
| `GET /notices` | | Lists their aliases' notices, newest first, each with whether it's `sent`. It takes `limit` and `from` too |
| `GET /blocks` | | Answers `{"domains":[…]}` with the family's blocked domains, sorted |
| `POST /login` | `name`, `password` | Answers with a `token`, which `POST /logout` ends |
| `POST /password` | `old_password`, `password` | Changes the member's password |

**A pin** is one address, or a domain for everyone there. It has no wildcards, and a pin for `gran@`
doesn't cover tagged forms such as `gran+x@`. Pinning an address gets 400 if the part before its
last `@`, less any source route, holds `*`, `:`, `,`, `;` or `@`, unless that part is one quoted
string. So for a whole bank, pin `bank.example` and not `*@bank.example`.

**The admin** is a member who also makes accounts with `POST /members` (`name`, `password`), resets
a password with `PUT /members/:name/password` (`password`), and removes a member with
`DELETE /members/:name`. Only the admin may make an alias named `abuse`, `admin`, `administrator`,
`hostmaster`, `postmaster` or `webmaster`. Anyone else gets 403 `name_reserved`, even if the name is
taken.

The admin blocks a domain with `POST /blocks` (`domain`), and unblocks just that entry with
`DELETE /blocks/:domain`. Each answers 204, even if there's nothing to do. An unreadable domain gets
400, and so does blocking an ending. Blocking a 1,001st gets 409 `too_many_blocks`.

## What's proved, and what's tested

`stet prove` proves the claims, and `stet prove --list-claims` lists them all. These are the main
ones, with the files that state them.

- **No route or job can break these** (src/rules.stet). An alias never passes to another member, and
  a retired one stays retired. No member changes another's alias, though removing a member retires
  theirs. Only the admin takes a reserved name or changes the blocks. The stored forwards never make
  a loop. Mail never confines or closes an alias without saving a notice for its owner.
- **`POST /check` takes the right senders** (src/answer_claims.stet). A retired alias takes nobody,
  and any other takes its pinned senders. Other mail from a blocked domain is refused, and changes
  nothing. Beyond that, each status takes the senders in the table above, except that an open alias
  refuses the mail that confines it. That needs three bases in 24 hours, none of them known or a
  delivery firm. Accepted mail goes to the mailbox at the end of the alias's forwards.
- **An alias learns and closes only when it should** (src/alias.stet). It learns only while it's open
  and in its first 14 days, and never learns an ending. It closes only in a move, once some known
  domain has moved, and so has each one that had written to it.
- **Domains match only on whole labels** (src/domains.stet).
- **The view of an alias doesn't depend on other members' aliases** (src/privacy.stet).

**Where the proofs stop.**
- They're about requests that finish. That none panics or times out is only tested. On a full
  server, any mail that has something to save may get 507, even a pinned sender's.
- They trust the server library to sign callers in, read and write JSON, and store rows.
- They start from addresses that have been read. A sender whose domain can't be read, such as
  `x@a+b.spam.example`, is never pinned, known or blocked.
- They don't say that a route other than `/check` makes the change that it's asked for, on the alias
  in its path. A route that did nothing would pass them.

**What has no claim is only tested.** That includes:
- Reading addresses, and deciding what can be pinned or forwarded to, which names are reserved or on
  offer, and what counts as an ending, a base or a delivery firm.
- That newcomers are learned, that a burst is noticed, and that a removed member's aliases are all
  retired.
- That members are shown only their own aliases and notices, and that only the mail server can read
  the outbox.
- When `turned_away` and `stalled` are made, how notices are worded, and that they reach the outbox.
- That what was acknowledged survives crashes and requests made at once.

`stet test --scripts` runs the tests. src/main.tests compares the whole server with a plain version
on random walks. test/largest.py runs the built server at its limits, as slow/largest.sh does at
greater length, and test/old_data.py runs it on data that earlier releases wrote.
