# Addresses Given to Strangers

An HTTP service for a family's disposable email aliases. Each shop gets its own alias, and the mail
server asks the service whether to take each mail. The service learns who normally writes to an
alias, notices when it leaks, confines it, offers a replacement, and closes the old one once its
senders have moved.

## Running it

    stet build
    ALIAS_DOMAIN=alias.example MAIL_TOKEN=[REDACTED] \
      ADMIN_NAME=admin ADMIN_PASSWORD='a long password' tmp/main

It listens on `HOST` and `PORT` (127.0.0.1:8080), and keeps its data in the folder `DATA` (data).
If it's reached by a name, list that in `HOSTS`. `GET /healthz` says whether it's up.

Log in, make an alias, and ask about a mail as the mail server would:

    TOKEN=$(curl -s 127.0.0.1:8080/login --json '{"name":"admin","password":"a long password"}' |
      sed 's/.*"token":"\([^"]*\)".*/\1/')
    curl 127.0.0.1:8080/aliases -H "Authorization: Bearer $TOKEN" \
      --json '{"name":"boots","shop":"boots.example","forward_to":"ann@home.example"}'
    curl 127.0.0.1:8080/check -H 'Authorization: Bearer [REDACTED]' \
      --json '{"sender":"news@boots.example","recipient":"boots@alias.example"}'

The last prints `{"accept":true,"reason":"known","deliver_to":"ann@home.example"}`.

## An alias's life

| Status | Takes mail from | How it gets there |
|-|-|-|
| `open` | Anyone | It's new, or its owner reopens it. It knows its shop's domain from the start, and learns the others that write in its first 14 days |
| `confined` | Known and pinned senders | Strangers from 3 domains write within 24 hours, or its owner confines it. Its `offer` is the address of a replacement |
| `moving` | Known and pinned senders | Its owner takes up the offer, and then gives the new address to the shop |
| `closed` | Pinned senders | Every known domain that wrote to it has since written to the replacement |
| `retired` | Nobody | Its owner retires it, or is removed. This is final |

A known or pinned domain covers its subdomains. A *delivery firm* is a domain that open aliases for
three different shops have learned. It doesn't count toward a burst of strangers.

## Routes

Bodies are JSON, and a token is sent as `Authorization: Bearer TOKEN`. An error looks like
`{"error":"would_loop","message":"…"}`.

**The mail server** sends `POST /check` with `sender` and `recipient`, and gets `accept`, `reason`
and, if it accepts, the mailbox to `deliver_to`. It should defer the mail on any status but 200. The
service believes the sender that it's given, so ask after checking SPF.

- Accepted: `pinned`, `known`, `learned`, `delivery_firm`, `stranger`, or `no_domain` as for a bounce.
- Refused: `confined`, `closed`, `retired`, `no_such_alias`, or `other_domain` for a recipient that
  isn't at `ALIAS_DOMAIN`.

**A member** looks after their own aliases. The routes under `/aliases/:name` answer with the alias.

| Route | Body | What it does |
|-|-|-|
| `POST /aliases` | `shop`, `forward_to`, `name`? | Makes an alias for the shop at that domain. Without a name, it gets one that can't be guessed |
| `GET /aliases` | | Lists them. It takes `?status=confined`, `limit`, and `from`, which is the last page's `next` |
| `GET /aliases/:name` | | Shows its status, known senders, pins, latest strangers and offer |
| `PUT /aliases/:name/forward` | `forward_to` | Forwards it to a mailbox, or to another of the member's aliases |
| `POST /aliases/:name/pin`, `/unpin` | `sender` | Pins or unpins a domain or one address |
| `POST /aliases/:name/forget` | `domain` | Stops knowing a domain, and so stops waiting for it to move |
| `POST /aliases/:name/confine`, `/reopen`, `/retire` | | Changes its status |
| `POST /aliases/:name/replace` | | Takes up the offer, and answers with the new alias |
| `POST /login` | `name`, `password` | Answers with a `token`, which `POST /logout` ends |
| `POST /password` | `old_password`, `password` | Changes the member's password |

**The admin** is a member who also has `POST /members` (`name`, `password`),
`PUT /members/:name/password` (`password`) and `DELETE /members/:name`.

## What's proved, and what's tested

Proved of every route and job, in src/state.stet:
- An alias's name never passes to another member, and a retired alias stays retired.
- Only its owner retires an alias or changes its pins. Removing a member counts as their own act.
- The stored forwards never make a loop.

Proved of the functions that judge a mail, in src/alias.stet and src/domains.stet:
- A pinned sender is accepted by any alias that isn't retired.
- One domain matches another only if it's the same, or ends with a dot and the other.
- A confined or moving alias accepts just its known and pinned senders, and a closed one just its
  pinned senders.
- Mail from a known sender, a pinned one or a delivery firm never confines an alias. Nothing is
  learned after the opening period, or while it's confined.
- No closed alias has a known domain that's marked as still writing to it. A known domain is marked
  so when it writes, and mail to a replacement changes only the mark of a domain that covers its
  sender.

Checked on every change: no member changes another's alias, or forwards through one.

Only tested: reading addresses, passing the right alias and sender to those functions and sending
their answer, noticing a burst, recognizing a delivery firm, finding the aliases that a mail moves
away from and closing them promptly, that members can't see each other's aliases, and that what was
acknowledged survives crashes and requests made at once. test/largest.py and slow/largest.sh run the
built server at its limits.
