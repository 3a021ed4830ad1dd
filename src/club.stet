// A club and all that it knows. Only this module can change one, so its claims cover every route.
part club_duties

import error
import time { Date }
import server/store
import ./duty { Duty, DutyId, Name, System, SystemId }
import ./member { Member, MemberId, Role }
import ./profile { Profile }

pub type Club {
  pub readonly name: Name,
  pub readonly members: Map<MemberId, Member>,
  pub readonly systems: Map<SystemId, System> = Map(),
  pub readonly duties: Map<DutyId, Duty> = Map(),
}
  // There's always an officer to run the club.
  claim @members.values().any(member => member.role is :officer)

pub Club is store.Row

// The founder is the first officer.
pub fn Club.new(name: Name, founder: Str, founder_name: Str, profile: Profile) -> Club {
  var members = Map<MemberId, Member>()
  members[founder] = Member(founder_name, :officer, profile)
  Club { name, members }
}

pub fn Club.members_who(self, is_wanted: fn(Member) -> Bool) -> List<MemberId> {
  var ids = List<MemberId>()
  for id, member in @members {
    if is_wanted(member) { ids.push(id) }
  }

  ids
}

const max_members = 300

pub fn Club.admit(edit self, id: Str, name: Str, profile: Profile) {
  if @members.has(id) {
    fail error.conflict("they're already a member", code: "already_a_member")
  }

  if @members.size >= max_members { fail full(max_members, "members") }
  @members[id] = Member(name, :member, profile)
}

pub fn Club.set_profile(edit self, id: Str, profile: Profile) {
  edit member = @members.get(id) else fail no_such("member")
  member.set_profile(profile)
}

pub fn Club.set_role(edit self, id: Str, role: Role) {
  if role is not :officer { @check_other_officer(id) }
  edit member = @members.get(id) else fail no_such("member")
  member.role = role
}

pub fn Club.remove_member(edit self, id: Str) {
  if not @members.has(id) { fail no_such("member") }
  @check_other_officer(id)
  @members.swap_remove(id)
}

fn Club.check_other_officer(self, id: Str) {
  if not @members.any((other, member) => other != id and member.role is :officer) {
    fail error.conflict("the club needs another officer first", code: "last_officer")
  }
}

fn no_such(thing: Literal) -> error.Error { error.not_found("the club has no such {thing}") }

fn full(most: Int, things: Literal) -> error.Error {
  error.conflict("a club can't have more than {most} {things}", code: "club_is_full")
}
