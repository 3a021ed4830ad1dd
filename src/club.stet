// A club and all that it knows. Only this module can change one, so its claims cover every route.
import server/store

pub type Name = Text
  where 1 <= it.char_count() <= 80 and not it.is_blank(), "must have 1 to 80 characters"

// A member's id is that of their account.
pub type MemberId = Text

pub type Role = officer | member

pub data Member { name: Text, role: Role }

pub type Club { pub readonly name: Name, pub readonly members: Map<MemberId, Member> }
pub Club is store.Row

// The founder is the first officer.
pub fn Club.new(name: Name, founder: Str, founder_name: Str) -> Club {
  var members = Map<MemberId, Member>()
  members[founder] = Member { name: founder_name, role: :officer }
  Club { name, members }
}
