// The proof that forwarding never loops.
part of forwarding

// A count with no upper limit.
spec data Hops { count: Int }

spec fn Forwards.next(self, name: Name) -> Name? {
  if @targets.row(name) is some(:alias(next)) { next } else { none }
}

// Mail for `from` comes to `to` after at most this many hops, which may be none.
spec fn Forwards.reaches(self, from: Name, to: Name, hops: Int) -> Bool {
  decreases hops

  from == to or (hops > 0 and @next(from) is some(next) and @reaches(next, to, hops - 1))
}

// Mail that has left an alias never comes back to it.
pub spec fn Forwards.has_no_loop(self) -> Bool {
  every name: Name {
    every hops: Hops {
      not (@next(name) is some(next) and @reaches(next, name, hops.count))
    }
  }
}

pub proof fn starts_with_no_loop() { claim Forwards.new().has_no_loop() }

proof fn more_hops_still_reach(forwards: Forwards, from: Name, to: Name, hops: Int, more: Int) {
  require forwards.reaches(from, to, hops), hops <= more
  claim forwards.reaches(from, to, more)
  decreases hops

  if from != to and forwards.next(from) is some(next) {
    more_hops_still_reach(forwards, next, to, hops - 1, more - 1)
  }
}

proof fn paths_join(forwards: Forwards, from: Name, via: Name, to: Name, first: Int, second: Int) {
  require first >= 0, second >= 0
  require forwards.reaches(from, via, first), forwards.reaches(via, to, second)
  claim forwards.reaches(from, to, first + second)
  decreases first

  if from == via {
    more_hops_still_reach(forwards, via, to, second, first + second)
  } else if forwards.next(from) is some(next) {
    paths_join(forwards, next, via, to, first - 1, second)
  }
}

spec fn differ_only_at(was: Forwards, now: Forwards, changed: Name) -> Bool {
  every name: Name { name == changed or now.next(name) == was.next(name) }
}

// A path either was there before the change, or is two old paths that the changed alias joins.
proof fn split_path(was: Forwards, now: Forwards, changed: Name, from: Name, to: Name, hops: Int) {
  require differ_only_at(was, now, changed), now.reaches(from, to, hops)
  claim was.reaches(from, to, hops)
    or (was.reaches(from, changed, hops)
      and now.next(changed) is some(next)
      and was.reaches(next, to, hops))
  decreases hops

  if from != to and now.next(from) is some(next) {
    split_path(was, now, changed, next, to, hops - 1)
    if now.next(changed) is some(target) and was.reaches(target, to, hops - 1) {
      more_hops_still_reach(was, target, to, hops - 1, hops)
    }
  }
}

// The changed alias's new target didn't lead back to it.
spec fn is_safe_change(was: Forwards, now: Forwards, changed: Name) -> Bool {
  differ_only_at(was, now, changed) and every hops: Hops {
    not (now.next(changed) is some(next) and was.reaches(next, changed, hops.count))
  }
}

proof fn no_loop_through(was: Forwards, now: Forwards, changed: Name, name: Name, hops: Hops) {
  require was.has_no_loop(), is_safe_change(was, now, changed)
  claim not (now.next(name) is some(next) and now.reaches(next, name, hops.count))

  if now.next(name) is some(next) and now.reaches(next, name, hops.count) {
    split_path(was, now, changed, next, name, hops.count)
    if name != changed
        and hops.count >= 0
        and not was.reaches(next, name, hops.count)
        and now.next(changed) is some(target) {
      // The rest of the loop would be an old path from the new target back to the changed alias.
      paths_join(was, target, name, changed, hops.count, hops.count + 1)
    }
  }
}

proof fn safe_change_makes_no_loop(was: Forwards, now: Forwards, changed: Name) {
  require is_safe_change(was, now, changed)
  claim if was.has_no_loop() { now.has_no_loop() }

  if was.has_no_loop() {
    prove every name: Name {
      every hops: Hops {
        not (now.next(name) is some(next) and now.reaches(next, name, hops.count))
      }
    } by {
      no_loop_through(was, now, changed, name, hops)
    }
  }
}
