// One alias: the permission that a member has given to one shop.
import ./domains { Domain }

pub data Alias { owner: Text, shop: Domain }
