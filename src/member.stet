// One member of a club, and what they can do.
import error
import time { Date }
import server/store
import ./duty { DutyId }
import ./profile { Profile }

// A member's id is that of their account.
pub type MemberId = Text

pub type Role = officer | member

pub type Member {
  pub readonly name: Text,
  pub role: Role,
  pub readonly profile: Profile,
  pub readonly knew: Set<DutyId> = Set(),      // What they could already do when it was listed.
  pub readonly assigned: Set<DutyId> = Set(),  // What they look after.
}
  // Nobody is assigned more duties than their stated limit.
  claim @assigned.size <= @profile.duty_limit

pub Member is store.Row

pub fn Member.new(name: Str, role: Role, profile: Profile) -> Member {
  Member { name, role, profile }
}

pub fn Member.is_qualified(self, duty_id: Str) -> Bool { @knew.has(duty_id) }

pub fn Member.is_capable(self, duty_id: Str, day: Date) -> Bool {
  @is_qualified(duty_id) and @profile.is_here(day)
}

// How many more duties they can be assigned.
pub fn Member.room(self) -> Int { @profile.duty_limit - @assigned.size }

pub fn Member.set_profile(edit self, profile: Profile) {
  claim fails == (profile.duty_limit < (old @assigned).size)
  claim if succeeds { @profile == profile }

  if profile.duty_limit < @assigned.size {
    fail error.conflict("you have {@assigned.size} duties, so drop some first", code: "over_limit")
  }

  @profile = profile
}

pub fn Member.assign(edit self, duty_id: Str) {
  claim succeeds == ((old @assigned).has(duty_id) or (old @assigned).size < @profile.duty_limit)
  claim if succeeds { @assigned.has(duty_id) }

  if not @assigned.has(duty_id) and @room() == 0 {
    fail error.conflict("they already have as many duties as their limit", code: "over_limit")
  }

  @assigned.add(duty_id)
}

pub fn Member.release(edit self, duty_id: Str) { @assigned.swap_remove(duty_id) }

pub fn Member.add_known_duty(edit self, duty_id: Str) { @knew.add(duty_id) }

pub fn Member.forget_duty(edit self, duty_id: Str) {
  @knew.swap_remove(duty_id)
  @assigned.swap_remove(duty_id)
}
