type Slot = Int where 0 <= it < 5

fn name_at(slot: Int) -> Name { Name("a{slot}") }
fn mailbox_at(slot: Int) -> Address { Address { local: "m{slot}", domain: Domain("home.example") } }

// Follows `next` for more hops than there are aliases, and returns where it stops, if it does.
fn end_of(next: [Slot?], start: Slot) -> Slot? {
  var at = start
  for _ in 0..=next.size { at = next[at] else return at }
  none
}

test "a change is refused just when it would make a loop" (changes: List<(Slot, Slot?)>) {
  var forwards = Forwards {}, next = List<Slot?>()
  for slot in 0..5 {
    forwards.set(name_at(slot), :mailbox(mailbox_at(slot)))
    next.push(none)
  }

  for (from, to) in changes {
    target: Target = if to is some(slot) {
      :alias(name_at(slot))
    } else {
      :mailbox(mailbox_at(from))
    }

    var tried = copy next
    tried[from] = to
    if end_of(tried, from) is none {
      expect forwards.set(name_at(from), target) fails WouldLoop {}
    } else {
      forwards.set(name_at(from), target)
      next = tried
    }

    for slot in 0..5 {
      expect end_of(next, slot) is some(end)
        and forwards.mailbox_of(name_at(slot)) == mailbox_at(end)
    }
  }
}
