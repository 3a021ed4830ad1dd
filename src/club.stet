// A club and all that it knows. Only this module can change one, and state.stet proves from its
// methods' claims that every route keeps the rules.
part club_bookings, club_duties, club_handovers, club_taking_back

import error
import time { Date }
import server/store
import ./booking { BookedSession, Booking, Bookings, HandoverId, Refusal }
import ./duty { Duty, DutyId, Name, System, SystemId }
import ./handover { Practice }
import ./history
import ./member { Member, MemberId, not_open, Role }
import ./profile { Profile }
import ./roles

pub type Club {
  pub readonly name: Name,
  pub readonly members: Map<MemberId, Member>,
  pub readonly systems: Map<SystemId, System> = Map(),
  pub readonly duties: Map<DutyId, Duty> = Map(),
  // A booking ties up several members, so it's kept here and not with its successor.
  pub readonly bookings: Bookings = Map(),
}
  // There's always an officer to run the club.
  claim @members.values().any(member => member.role is :officer)
  // Every duty is in a listed system, so none can be missing from the forecast.
  claim every _, duty in @duties { @systems.has(duty.system_id) }
  // In every open handover, the successor is staying longer than the person being replaced.
  claim every _, successor in @members { outstays_those_replaced(successor, @members) }
  // Nobody stays booked for a session that can't take place, or is booked for two duties at once.
  claim booking.are_possible(@bookings, @members, @duties)
  claim every method {
    if booking.are_apart(old @bookings) { booking.are_apart(@bookings) }
  }
  // Only taking back loses a qualification or practice. None is rewritten, and only a teacher adds.
  claim every method except [take_back_practice] { history.keeps_records(old self, self) }
  // The other methods change no profile and confirm nothing, so they speak for nobody.
  claim every method except [set_profile, confirm_practice] {
    every user_id: Text {
      every today: Date { history.is_own_word(old self, self, user_id, today) }
    }
  }
  claim every method except [admit] { history.admits_nobody(old self, self) }
  // Members and duties go only by being removed, one at a time.
  claim every method except [remove_member] {
    every id, _ in old @members { @members.has(id) }
  }
  claim every method except [remove_duty] {
    every id, _ in old @duties { @duties.has(id) }
  }

pub Club is store.Row

spec fn outstays_those_replaced(successor: Member, members: Map<MemberId, Member>) -> Bool {
  every _, handover in successor.handovers {
    if handover.is_open() and handover.replaces is some(id) {
      members.get(id) is some(replaced) and successor.profile.leaves_on > replaced.profile.leaves_on
    }
  }
}

// The founder is the first officer.
pub fn Club.new(name: Name, founder: Str, founder_name: Str, profile: Profile) -> Club {
  claim result.bookings.is_empty()

  var members = Map<MemberId, Member>()
  members[founder] = Member(founder_name, :officer, profile)
  Club { name, members }
}

pub fn Club.members_who(self, is_wanted: fn(Member) -> Bool) -> List<MemberId> {
  var ids = List<MemberId>()
  for id, member in @members {
    if is_wanted(member) { ids.push(id) }
  }

  ids
}

pub fn Club.has_officer(self, id: Str) -> Bool { @members.get(id)?.role == :officer }

pub fn Club.last_day(self, id: Str) -> Date { @members[id].profile.leaves_on }

const max_members = 300

pub fn Club.admit(edit self, id: Str, name: Str, profile: Profile) {
  claim every other, member in @members {
    (old @members).has(other) or (other == id and member.profile == profile)
  }

  claim if succeeds { @members.get(id)?.role == :member }

  if @members.has(id) {
    fail error.conflict("they're already a member", code: "already_a_member")
  }

  if @members.size >= max_members { fail full(max_members, "members") }
  @members[id] = Member(name, :member, profile)
  proof booking.stay_possible(old self, @members, @duties)
}

// A leaving date is a fact, so it's a handover that gives way if the two conflict.
pub fn Club.set_profile(edit self, id: Str, profile: Profile) {
  claim every today: Date { history.is_own_word(old self, self, id, today) }
  claim if succeeds { @members.get(id)?.profile == profile }
  claim if succeeds { roles.is_open_to(old self, self, id) }

  if not @members.has(id) { fail no_such("member") }

  var last_days = @last_days()
  last_days[id] = profile.leaves_on
  for member_id, edit member in @members {
    member.call_off_unless_staying_longer(last_days[member_id], last_days)
  }

  // The rule holds for the old dates, in case the profile is refused, and for the new ones.
  prove every _, member in @members { outstays_those_replaced(member, @members) }
  prove every member_id, member in @members {
    last_days.get(member_id) is some(last_day) and member.would_stay_longer(last_day, last_days)
  }

  prove every member_id, member in @members {
    (old @members).get(member_id) is some(was)
      and last_days.get(member_id) is some(last_day)
      and member.has_same_facts_as(was)
      and member.is_no_busier_than(was)
      and member.drops_only_outstayed(was, last_day, last_days)
  }

  @members[id].set_profile(profile) catch refusal {
    // Those handovers have been called off all the same.
    booking.review(edit @bookings, @members, @duties)
    proof history.same_records_keep_the_rules(old self, self)
    prove history.only_own_profile(old self, self, id)
    fail refusal
  }

  booking.review(edit @bookings, @members, @duties)
  prove every member_id, member in @members { last_days.get(member_id) == member.profile.leaves_on }
  prove every _, member in @members {
    member.would_stay_longer(member.profile.leaves_on, last_days)
  }

  proof history.same_records_keep_the_rules(old self, self)
  prove history.only_own_profile(old self, self, id)
  proof roles.new_dates_need_no_officer(old self, self, id, last_days)
}

fn Club.last_days(self) -> Map<MemberId, Date> {
  claim every id, member in @members { result.get(id) == member.profile.leaves_on }

  var last_days = Map<MemberId, Date>()
  for id, member in @members { last_days[id] = member.profile.leaves_on }
  last_days
}

pub fn Club.set_role(edit self, id: Str, role: Role) {
  if role is not :officer { @check_other_officer(id) }
  edit member = @members.get(id) else fail no_such("member")
  member.role = role
  proof booking.stay_possible(old self, @members, @duties)
}

pub fn Club.remove_member(edit self, id: Str) {
  claim every other, _ in old @members { @members.has(other) == (fails or other != id) }
  claim if succeeds { roles.is_open_to(old self, self, id) }

  if not @members.has(id) { fail no_such("member") }
  @check_other_officer(id)
  for _, edit member in @members { member.stop_replacing(id) }
  prove every _, member in @members { outstays_those_replaced(member, @members) }
  prove every _, member in @members {
    every _, handover in member.handovers { not handover.is_open() or handover.replaces != id }
  }

  @members.swap_remove(id)
  booking.review(edit @bookings, @members, @duties)
  proof history.same_records_keep_the_rules(old self, self)
}

fn Club.check_other_officer(self, id: Str) {
  if not @members.any((other, member) => other != id and member.role is :officer) {
    fail error.conflict("the club needs another officer first", code: "last_officer")
  }
}

fn no_such(thing: Literal) -> error.Error { error.not_found("the club has no such {thing}") }

fn full(most: Int, things: Literal) -> error.Error {
  error.conflict("a club can't have more than {most} {things}", code: "club_is_full")
}
