// Where each alias sends its mail. Only this module can change that, and it never makes a loop.
part no_loops

import server/store
import ./addresses { Address }
import ./domains { Domain }
import ./names { Name }

pub type Target = mailbox(Address) | alias(Name)

pub type Forwards { pub readonly targets: store.Table<Name, Target> = store.Table() }
pub Forwards is store.Tables

pub fn Forwards.new() -> Forwards { Forwards {} }

pub data WouldLoop {}

pub fn Forwards.set(edit self, name: Name, take target: Target) {
  claim if (old self).has_no_loop() { @has_no_loop() }
  claim every other: Name {
    @targets.row(other)
      == if succeeds and other == name { target } else { (old @targets).row(other) }
  }

  // It refuses only a target that leads back to this alias.
  claim if fails {
    target is :alias(next) and any hops: Hops { @reaches(next, name, hops.count) }
  }

  if target is :alias(next) and @passes_through(next, name) { fail WouldLoop {} }
  @targets.put(name, target)
  proof safe_change_makes_no_loop(old self, self, name)
}

pub fn Forwards.remove(edit self, name: Name) {
  claim if (old self).has_no_loop() { @has_no_loop() }
  claim @targets.row(name) is none

  @targets.remove(name)
  proof safe_change_makes_no_loop(old self, self, name)
}

// Returns whether mail for `start` comes to `name`, counting `start` itself.
fn Forwards.passes_through(self, start: Name, name: Name) -> Bool {
  claim result or every hops: Hops { not @reaches(start, name, hops.count) }
  claim if result {
    any hops: Hops { @reaches(start, name, hops.count) }
  }

  var at = start
  spec var taken = Hops { count: 0 }
  while at != name {
    // `taken` is the number of hops that the second claim asks for.
    invariant taken.count >= 0 and @reaches(start, at, taken.count)

    some(:alias(next)) = @targets.get(at) else return false
    proof paths_join(self, start, at, next, taken.count, 1)
    spec taken = Hops { count: taken.count + 1 }
    at = next
  }

  true
}

pub fn Forwards.target_of(self, name: Name) -> Target {
  @targets.get(name) else panic("an alias has a target until its owner is removed")
}

// Returns the mailbox at the end of an alias's chain.
pub fn Forwards.mailbox_of(self, name: Name) -> Address {
  claim any end: Name {
    any hops: Hops {
      @reaches(name, end, hops.count) and @targets.row(end) == :mailbox(result)
    }
  }

  var at = name
  spec var taken = Hops { count: 0 }
  loop {
    // `taken` is the number of hops that the claim asks for.
    invariant taken.count >= 0 and @reaches(name, at, taken.count)

    match @target_of(at) {
      :mailbox(mailbox) => return mailbox
      :alias(next) => {
        proof paths_join(self, name, at, next, taken.count, 1)
        spec taken = Hops { count: taken.count + 1 }
        at = next
      }
    }
  }
}

pub fn Forwards.has_mailbox_at(self, domain: Domain) -> Bool {
  @targets.all().any(row => row.value() is :mailbox(mailbox) and mailbox.domain == domain)
}
