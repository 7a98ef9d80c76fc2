import ./addresses
import ./names { Name }

const parcels = Domain("parcels.example")

// Makes an alias for each shop, and has the parcel firm write to them all.
fn state_with(shops: [Str]) -> State {
  var state = State {}
  for i, shop in shops {
    var alias = Alias("member {i}", Domain(shop), Moment.epoch())
    _ = alias.receive(addresses.parse("a@{parcels}"), none, false, Moment.epoch())
    state.aliases.insert(Name("a{i}"), alias)
  }

  state
}

test "a domain that three shops share is a firm, with its subdomains and no look-alikes" {
  state = state_with(["a.example", "b.example", "c.example"])
  expect is_firm(state, parcels) and is_firm(state, Domain("track.eu.parcels.example"))
  expect not is_firm(state, Domain(each("myparcels.example", "parcels.example.net", "a.example")))
}

test "a shop counts once, and not at all for its own domain" {
  shops = ["a.example", "a.example", "b.example", "a.example", "parcels.example"]
  expect not is_firm(state_with(shops), parcels)
}

test "an alias that has leaked is no witness" {
  var state = state_with(["a.example", "b.example", "c.example"])
  _ = state.aliases.update(Name("a1"), alias => alias.confine(Name("spare")))
  expect not is_firm(state, parcels)
}

// Confines and replaces an alias, with the new one under `new_name`.
fn replace_alias(edit state: State, name: Name, new_name: Name) {
  var alias = state.aliases.get(name) else panic("no such alias")
  alias.confine(new_name)
  state.aliases.insert(new_name, alias.replace(name, Moment.epoch()).1)
  state.aliases.put(name, alias)
}

test "a replacement is a witness only once the domain has written to it" {
  var state = state_with(["a.example", "b.example", "c.example"])
  replace_alias(edit state, Name("a1"), Name("second"))
  expect not is_firm(state, parcels)
  _ = state.aliases.update(Name("second"), alias => {
    _ = alias.receive(addresses.parse("a@{parcels}"), none, false, Moment.epoch())
  })

  expect is_firm(state, parcels)
}

test "calling off a move doesn't make an alias a witness for a domain that it only inherited" {
  var state = state_with(["a.example", "b.example", "c.example"])
  replace_alias(edit state, Name("a1"), Name("second"))
  replace_alias(edit state, Name("second"), Name("third"))
  _ = state.aliases.update(Name("second"), alias => {
    alias.note_moved(parcels)
    alias.reopen()
  })

  expect not is_firm(state, parcels)
}

type Shop = Int where 0 <= it < 4
type Writer = parcels | eu_parcels | myparcels

test "a firm is found just when a plain count of shops finds one" (
  aliases: List<(Shop, Writer, Bool)>,
) {
  domains = ["parcels.example", "eu.parcels.example", "myparcels.example"].map(text => Domain(text))
  var state = State {}, shops = List.filled(2, Set<Shop>())
  for i, (shop, writer, has_leaked) in aliases {
    var alias = Alias("ann", Domain("shop{shop}.example"), Moment.epoch())
    sender = addresses.parse("a@{domains[Int(writer)]}")
    _ = alias.receive(sender, none, false, Moment.epoch())
    base = if writer == :myparcels { 1 } else { 0 }
    if has_leaked { alias.confine(Name("spare")) } else { shops[base].add(shop) }
    state.aliases.insert(Name("a{i}"), alias)
  }

  expect is_firm(state, domains[0]) == (shops[0].size >= 3)
  expect is_firm(state, domains[1]) == (shops[0].size >= 3)
  expect is_firm(state, domains[2]) == (shops[1].size >= 3)
}
