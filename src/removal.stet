// Cleans up after a member who has been removed, a batch at a time.
part of state

// A removal has to work on a server that's full, where one change gets little memory. An alias may
// take 60 KB, and a forward a few hundred bytes.
const aliases_per_batch = 10
const forwards_per_batch = 500

// Retires some of a removed member's aliases, or else forgets where some of them led. The library
// calls it as that member, again and again until it returns false.
pub fn State.remove_member(edit self, edit tx: Tx, _member_id: Str) -> Bool {
  // A new table won't compile until it's listed here.
  State { aliases: _, forwards: _, notices: _, blocks: _ } = self

  // The forwards go last, since an alias that still has mail or notices may lead through any.
  @retire_some(tx.user_id) or @drop_some_forwards(tx.user_id)
}

// Returns false if all of the member's aliases were retired already.
fn State.retire_some(edit self, member_id: Str) -> Bool {
  batch = Status.all.filter(status => status != :retired).flat_map(status => {
    rows = @aliases.all_with_key(it => it.owner_and_status, (member_id, status.name))
    rows.limit(aliases_per_batch).keys()
  })

  for name in batch.first_items(aliases_per_batch) {
    invariant every other: Name {
      (was, now) = ((old @aliases).row(other), @aliases.row(other))
      is_retired = was?.owner == member_id and now?.owner == member_id and now?.status == :retired
      identical(was, now) or (is_retired and was?.replaces == now?.replaces)
    }

    invariant every other: Name {
      identical((old @aliases).row(other), @aliases.row(other))
        or @notices.rows.count_in(:under(other)) == 0
    }

    invariant every key: (Name, Slot) {
      identical(@notices.rows.row(key), (old @notices).rows.row(key))
        or (@notices.rows.row(key) is none and @aliases.row(key.0)?.status == :retired)
    }

    var alias = @aliases.get(name) else panic("the index has just found it")
    if alias.owner != member_id { panic("the index is by owner") }
    alias.retire()
    @aliases.put(name, alias)
    @notices.drop_all_of(name)
  }

  not batch.is_empty()
}

// Returns false if the member had none left.
fn State.drop_some_forwards(edit self, member_id: Str) -> Bool {
  var batch = List<Name>()
  for row in @aliases.all_with_key(it => it.owner, member_id) {
    if @forwards.targets.has(row.key()) { batch.push(row.key()) }
    if batch.size == forwards_per_batch { break }
  }

  for name in batch {
    invariant every other: Name {
      target = @forwards.targets.row(other)
      identical(target, (old @forwards).targets.row(other))
        or (target is none and @aliases.row(other)?.owner == member_id)
    }

    if @aliases.get(name)?.owner != member_id { panic("the index is by owner") }
    @forwards.remove(name)
  }

  not batch.is_empty()
}
