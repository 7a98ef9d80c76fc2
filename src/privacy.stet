// The proof that what a member is shown of an alias says nothing about anyone else's. Nothing calls
// this code.
import error
import ./names { Name }
import ./site { Site }
import ./state { State }
import ./views { AliasView }

type Outcome = shown(AliasView) | refused(error.Error)

fn outcome_of(state: State, here: Site, member_id: Str, name: Name) -> Outcome {
  :shown(views.of_alias(state, here, member_id, name) catch refusal { return :refused(refusal) })
}

// The two states agree on this member's aliases and their forwards. Anything else may differ, even
// which other aliases there are.
spec fn agree_for(one: State, other: State, member_id: Str) -> Bool {
  every name: Name {
    if one.aliases.row(name)?.owner == member_id or other.aliases.row(name)?.owner == member_id {
      identical(one.aliases.row(name), other.aliases.row(name))
        and identical(one.forwards.targets.row(name), other.forwards.targets.row(name))
    }
  }
}

// Whichever name they ask for, they get the same view or the same refusal.
pub fn others_aliases_are_hidden(
  one: State,
  other: State,
  here: Site,
  member_id: Str,
  name: Name,
) -> ProofOnly<Bool> fails nothing {
  claim result

  first = outcome_of(one, here, member_id, name)
  second = outcome_of(other, here, member_id, name)
  proof_only(not agree_for(one, other, member_id) or identical(first, second))
}
