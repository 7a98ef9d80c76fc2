import tasks
import server/scenarios { anonymous, checkpoint, kill, start, wait }
import ./addresses
import ./scene { ann_with_boots, join, with_server }

with scenarios

test "an alias gets the name that was chosen, or one that can't be guessed" {
  with_server(() => {
    ann = join("ann")
    expect scene.create(ann, "Boots").text_at("address") == "boots@alias.example"
    first = scene.create_unnamed(ann, "hats.example").text_at("name")
    second = scene.create_unnamed(ann, "hats.example").text_at("name")
    expect first.starts_with("hats.") and first != second
  })
}

test "a bad shop or name is refused, and so is a stranger" {
  with_server(() => {
    ann = join("ann")
    expect scene.create_unnamed(ann, "Boots").text_at("field") == "shop"
    expect scene.create(ann, "boots.").text_at("field") == "shop"
    bad_name = `{"shop":"a.example","forward_to":"me@home.example","name":"a@b"}`
    expect ann.post("/aliases", bad_name).text_at("field") == "name"
    expect scene.create(anonymous(), "boots").status() == 401
  })
}

test "when two members ask for one name, only one gets it, even after a crash" {
  with_server(() => {
    family = [join("ann"), join("bo")]
    statuses =
      simulate(only: [], () => tasks.map_index(2, i => scene.create(family[i], "boots").status()))
    expect statuses.sorted() == [201, 409]
    kill()
    start([])
    expect scene.create(family[0], "BOOTS").text_at("error") == "name_taken"
  })
}

test "a member lists their own aliases, in pages or by status" {
  with_server(() => {
    (ann, bo) = (join("ann"), join("bo"))
    for name in ["boots", "hats", "socks"] { _ = scene.create(ann, name) }
    expect ann.post("/aliases/hats/retire", "").text_at("status") == "retired"

    first = ann.get("/aliases?limit=2")
    expect first.int_at("aliases.size") == 2
    expect ann.get("/aliases?from={first.text_at("next")}").text_at("aliases.0.name") == "socks"
    retired = ann.get("/aliases?status=retired")
    expect retired.int_at("aliases.size") == 1 and retired.text_at("aliases.0.name") == "hats"

    expect bo.get("/aliases").int_at("aliases.size") == 0
    expect bo.get("/aliases/boots").status() == 404
    expect bo.post("/aliases/boots/retire", "").status() == 404
  })
}

test "a retired name isn't given out again, even after its owner has gone" {
  with_server(() => {
    (ann, bo) = (join("ann"), join("bo"))
    for name in ["boots", "hats"] { _ = scene.create(ann, name) }
    _ = ann.post("/aliases/boots/retire", "")
    expect [ann, bo].all(member => scene.create(member, "boots").status() == 409)

    expect bo.delete("/members/ann").status() == 403
    expect scene.admin().delete("/members/ann").status() == 204
    wait(1m)
    another_ann = join("ann")
    expect ["boots", "hats"].all(name => scene.create(another_ann, name).status() == 409)
    expect another_ann.get("/aliases").int_at("aliases.size") == 0
  })
}

test "an alias forwards to a mailbox or to another of its owner's, but never in a circle" {
  with_server(() => {
    (ann, bo) = (join("ann"), join("bo"))
    _ = scene.create(ann, "a")
    _ = scene.create(ann, "b", "a@alias.example")
    expect scene.create(ann, "c", "B@Alias.Example").text_at("forward_to") == "b@alias.example"
    expect scene.create(ann, "d", "d@alias.example").text_at("error") == "would_loop"
    for to in ["a@alias.example", "c@alias.example", "<C@ALIAS.example.>"] {
      expect scene.forward(ann, "a", to).text_at("error") == "would_loop"
    }

    for to in ["c+x@alias.example", "c%alias.example@home.example", "a\r\nb@home.example", "c"] {
      expect scene.forward(ann, "a", to).text_at("field") == "forward_to"
    }

    expect scene.forward(ann, "a", "later@alias.example").text_at("error") == "unknown_target"
    expect scene.create(bo, "e", "a@alias.example").text_at("error") == "unknown_target"
    expect scene.forward(bo, "a", "bo@home.example").status() == 404

    expect scene.forward(ann, "c", "ann@work.example").status() == 200
    expect scene.forward(ann, "a", "c@alias.example").status() == 200
  })
}

test "two requests at once can't each make half of a loop" {
  with_server(() => {
    (ann, pair) = (join("ann"), ["a", "b"])
    for name in pair { _ = scene.create(ann, name) }
    statuses = simulate(only: [], () => {
      tasks.map_index(2, i => scene.forward(ann, pair[i], "{pair[1 - i]}@alias.example").status())
    })

    expect statuses.sorted() == [200, 409]
  })
}

test "the server won't start at a domain where an alias has its mailbox" {
  with_server(() => {
    _ = scene.create(join("ann"), "boots")
    kill()
    since = checkpoint()
    start(["ALIAS_DOMAIN=home.example"])
    expect since.exit_codes() == [2]
    expect since.was_logged("mail could loop")
  })
}

test "the offered address is made once, and forwards as the old one does" {
  with_server(() => {
    ann = join("ann")
    _ = scene.create(ann, "boots", "ann@work.example")
    expect ann.post("/aliases/boots/replace", "").text_at("error") == "not_confined"
    offer = ann.post("/aliases/boots/confine", "").text_at("offer")
    expect scene.check("a@boots.example", offer).text_at("reason") == "no_such_alias"

    statuses = simulate(only: [], () => {
      tasks.map_index(2, _ => ann.post("/aliases/boots/replace", "").status())
    })

    expect statuses.sorted() == [201, 409]
    expect ann.get("/aliases/boots").text_at("replaced_by") == offer
    expect scene.check("a@boots.example", offer).text_at("deliver_to") == "ann@work.example"
  })
}

test "an alias is found by the name that it was asked for by, capitals and all" {
  with_server(() => {
    ann = join("ann")
    expect scene.create(ann, "Boots").status() == 201
    expect ann.post("/aliases/Boots/retire", "").status() == 200
    expect scene.mail("news@boots.example", "Boots") == "refuse retired"
  })
}

test "an address that's on offer is kept for the replacement" {
  with_server(() => {
    (ann, bo) = (join("ann"), join("bo"))
    _ = scene.create(ann, "boots")
    offer = ann.post("/aliases/boots/confine", "").text_at("offer")
    for member in [bo, ann] {
      expect scene.create(member, offer.cut('@').0).status() == 409
    }

    expect ann.post("/aliases/boots/replace", "").text_at("address") == offer
  })
}

test "a shop that was copied from the browser is known without its www" {
  with_server(() => {
    ann = join("ann")
    made = scene.create_unnamed(ann, "WWW.Toys.example")
    name = made.text_at("name")
    _ = ann.post("/aliases/{name}/confine", "")
    expect scene.mail("orders@toys.example", name) == "accept known"
    expect made.text_at("shop") == "toys.example"
    for shop in ["www.gov.uk", "www.example", "shop.toys.example"] {
      expect scene.create_unnamed(ann, shop).text_at("shop") == shop
    }
  })
}

test "a forward that a mail server might run is refused, and nothing changes" {
  with_server(() => {
    ann = join("ann")
    before = scene.create(ann, "boots", "ann@home.example").body
    for to in ["|x@home.example", "/tmp/x@home.example", "-oQ@home.example"] {
      for reply in [scene.create(ann, "hats", to), scene.forward(ann, "boots", to)] {
        expect reply.status() == 400 and reply.text_at("field") == "forward_to"
      }
    }

    expect ann.get("/aliases/boots").body == before and ann.get("/aliases/hats").status() == 404
    expect scene.create(ann, "hats", "ann-x@home.example").status() == 201
    expect scene.forward(ann, "boots", "ann-x@home.example").status() == 200
  })
}

// This is how a replacement gets its old alias's forward.
test "a forward that was stored before it was refused can still be passed on" {
  stored = addresses.Address { local: "-x", domain: domains.Domain("home.example") }
  var state = State {}
  forward(edit state, "ann", Name("second"), :mailbox(stored))
  expect state.forwards.mailbox_of(Name("second")) == stored
}

test "only the admin can have postmaster" {
  with_server(() => {
    ann = join("ann")
    free = scene.create(ann, "PostMaster")
    expect free.status() == 403 and free.text_at("error") == "name_reserved"
    expect scene.create(scene.admin(), "PostMaster").status() == 201
    taken = scene.create(ann, "PostMaster")
    expect taken.status() == 403 and taken.text_at("error") == "name_reserved"
    expect scene.create(ann, "postmaster2").status() == 201
  })
}

test "a pin that's a pattern, a link or a list is refused, and an odd address isn't" {
  with_server(() => {
    ann = ann_with_boots()
    _ = ann.post("/aliases/boots/confine", "")
    bad = [
      "*@bank.example",
      "orders-*@bank.example",
      "mailto:gran@h.example",
      "a@b.example,c@d.example",
      "a@b.example;c@d.example",
      "a@b.example, c@d.example",
      `"a"@b.example,"c"@d.example`,
      "@relay.example:*@h.example",
      "@b.example,@d.example",
    ]

    for sender in bad {
      reply = scene.pin(ann, "boots", sender)
      expect reply.status() == 400 and reply.text_at("field") == "sender"
      expect reply.contains("one address, or just the domain for everyone there")
    }

    expect ann.get("/aliases/boots").json_at("pins") == "[]"
    good = [
      "@bank.example",
      "o'neil+x=y@h.example",
      `"*"@h.example`,
      "@relay.example:gran@h.example",
    ]

    for sender in good { expect scene.pin(ann, "boots", sender).status() == 200 }
    for sender in ["x@bank.example", "*@h.example", "gran@h.example"] {
      expect scene.mail(sender, "boots") == "accept pinned"
    }

    for sender in ["eve@h.example", "gran+x@h.example"] {
      expect scene.mail(sender, "boots") == "refuse confined"
    }
  })
}

test "pinning refuses more than unpinning does, and says why before it looks for the alias" {
  with_server(() => {
    (ann, bo) = (ann_with_boots(), join("bo"))
    list = "a@b.example, c@d.example"
    refused = scene.pin(ann, "boots", list)
    expect refused.status() == 400
    expect refused.text_at("message")
      == "sender: give one address, or just the domain for everyone there"
    for reply in [scene.unpin(ann, "boots", list), scene.pin(ann, "boots", "gran @h.example")] {
      expect reply.status() == 400
      expect reply.text_at("message") == "sender: must be a domain name or an email address"
    }

    expect scene.unpin(ann, "boots", "*@bank.example").status() == 200
    expect scene.pin(bo, "boots", "*@bank.example").status() == 400
    expect scene.unpin(bo, "boots", "*@bank.example").status() == 404
  })
}

test "a retired alias can't be pinned, reopened or replaced, and the rest changes nothing" {
  with_server(() => {
    ann = ann_with_boots()
    retired = ann.post("/aliases/boots/retire", "")
    expect retired.text_at("status") == "retired" and not retired.contains("offer")
    expect scene.pin(ann, "boots", "*@bank.example").status() == 400
    for (reply, code) in [
      (scene.pin(ann, "boots", "bank.example"), "retired"),
      (ann.post("/aliases/boots/reopen", ""), "retired"),
      (ann.post("/aliases/boots/replace", ""), "not_confined"),
    ] {
      expect reply.status() == 409 and reply.text_at("error") == code
    }

    for reply in [
      scene.unpin(ann, "boots", "bank.example"),
      ann.post("/aliases/boots/forget", `{"domain":"boots.example"}`),
      ann.post("/aliases/boots/confine", ""),
      ann.post("/aliases/boots/retire", ""),
    ] {
      expect reply.status() == 200 and reply.body == retired.body
    }
  })
}

// Pieces of what a member may paste before an address's last @. Only some belong in a bare mailbox.
table Piece | text: Str     | is_plain: Bool {
  word      | "gran"        | true
  dot       | "."           | true
  tag       | "+x=y"        | true
  signs     | "'!#$%&/?^~-" | true
  star      | "*"           | false
  colon     | ":"           | false
  comma     | ","           | false
  semicolon | ";"           | false
  at        | "@b.example"  | false
}

// How the pieces are put in quotes. `escaped` is one string that has a quote inside it, and
// `unclosed` escapes its last.
type Quotes = bare | whole | escaped | unclosed | twice

data Paste { pieces: List<Piece>, quotes: Quotes, has_route: Bool, has_brackets: Bool }

test "a pin is taken just when it's one mailbox, which then gets in" (pastes: List<Paste>) {
  with_server(() => {
    ann = join("ann")
    _ = scene.create(ann, "boots")
    _ = ann.post("/aliases/boots/confine", "")
    for i, paste in pastes.first_items(100) {  // An alias has 100 pins, each of 256 bytes at most.
      pieces = [Piece.word] + paste.pieces.first_items(9)
      inside = pieces.map(piece => piece.text).join("")
      local: Text = match paste.quotes {
        :bare => inside
        :whole => "\"{inside}\""
        :escaped => "\"{inside}\\\"\\\\\""
        :unclosed => "\"{inside}\\\""
        :twice => "\"{inside}\"\"{inside}\""
      }

      address = "{local}@d{i}.example"
      path = if paste.has_route { "@one.example,@two.example:{address}" } else { address }
      is_one = paste.quotes is :whole | :escaped or pieces.all(piece => piece.is_plain)
      reply = scene.pin(ann, "boots", if paste.has_brackets { "<{path}>" } else { path })
      expect reply.status() == if is_one { 200 } else { 400 }
      expect scene.mail(address, "boots")
        == if is_one { "accept pinned" } else { "refuse confined" }
    }
  })
}
