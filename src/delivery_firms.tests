import ./addresses
import ./names { Name }

const parcels = Domain("parcels.example")

// Makes an alias for each shop, and has the parcel firm write to them all.
fn state_with(shops: [Str]) -> State {
  var state = State {}
  for i, shop in shops {
    var alias = Alias("member {i}", Domain(shop), Moment.epoch())
    _ = alias.receive(addresses.parse("a@{parcels}"), false, Moment.epoch(), Name("spare"))
    state.aliases.insert(Name("a{i}"), alias)
  }

  state
}

test "a domain that three shops share is a firm, with its subdomains and no look-alikes" {
  state = state_with(["a.example", "b.example", "c.example"])
  expect is_firm(state, parcels) and is_firm(state, Domain("track.eu.parcels.example"))
  expect not is_firm(state, Domain(each("myparcels.example", "parcels.example.net", "a.example")))
}

test "a shop counts once, and not at all for its own domain" {
  shops = ["a.example", "a.example", "b.example", "a.example", "parcels.example"]
  expect not is_firm(state_with(shops), parcels)
}

test "an alias that has leaked is no witness" {
  var state = state_with(["a.example", "b.example", "c.example"])
  _ = state.aliases.update(Name("a1"), alias => alias.confine(Name("spare")))
  expect not is_firm(state, parcels)
}
