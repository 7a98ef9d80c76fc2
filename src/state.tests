// These tests break each rule in `State.rules` on purpose. The routes never do, so nothing else
// would notice if a rule were weakened or removed.
import ./domains { Domain }

const boots = Name("boots")

fn alias_of(owner: Str) -> Alias { Alias { owner, shop: Domain("boots.example") } }

// Returns whether the rules let `user_id` make this edit to a State in which Ann has one alias.
fn is_allowed(user_id: Str, make_edit: fn(edit State)) -> Bool {
  var before = State {}
  before.aliases.insert(boots, alias_of("ann"))
  var after = copy before, tx = saved_state.fake_tx(user_id, Moment.epoch())
  make_edit(edit after)
  saved_state.run_rules(before, after, edit tx)
  tx.broken_rule is none
}

test "an alias belongs for ever to the member who made it" {
  expect is_allowed("bo", state => state.aliases.insert(Name("hats"), alias_of("bo")))
  expect not is_allowed("bo", state => state.aliases.insert(Name("hats"), alias_of("ann")))
  expect not is_allowed(each("ann", "bo"), state => state.aliases.put(boots, alias_of("bo")))
  expect not is_allowed("ann", state => state.aliases.remove(boots))
}
