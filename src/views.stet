// What a member is shown of an alias.
import json { Json }
import ./alias { Known, Status }
import ./access
import ./habits { Habit }
import ./names { Name }
import ./site { Site }
import ./state { State }

data KnownView is Json { domain: Text, habit: Habit }

data StrangerView is Json { domain: Text, last_seen: Moment }

pub data AliasView is Json {
  name: Text,
  address: Text,
  shop: Text,
  status: Status,
  forward_to: Text,
  learns_until: Moment,
  known: List<KnownView>,
  pins: List<Text>,
  strangers: List<StrangerView>,
  offer: Text?,
  replaced_by: Text?,
  replaces: Text?,
}

pub fn of_alias(state: State, here: Site, member_id: Str, name: Name) -> AliasView {
  alias = access.own_alias(state, member_id, name)
  AliasView {
    name: Text(name),
    address: here.address_of(name),
    shop: Text(alias.shop),
    status: alias.status,
    forward_to: here.spell_target(state.forwards.target_of(name)),
    learns_until: alias.learns_until,
    known: alias.known.map(of_known),
    pins: alias.pins.map(pin => pin.spelled()),
    strangers: alias.strangers.map(stranger => {
      StrangerView { domain: Text(stranger.domain), last_seen: stranger.last_seen }
    }),
    offer: alias.offer.map(offer => here.address_of(offer)),
    replaced_by: alias.replaced_by.map(newer => here.address_of(newer)),
    replaces: alias.replaces.map(older => here.address_of(older)),
  }
}

fn of_known(known: Known) -> KnownView {
  habit: Habit = match known.habit {
    :went_straight => :moved  // To its owner it has moved, wherever it wrote before.
    :came_late => :expected   // Its mail shows once the alias is reopened.
    :expected | :writes_here | :moved => known.habit
  }

  KnownView { domain: Text(known.domain), habit }
}
