// One member of a club, and what they can do.
import time { Date }
import server/store
import ./duty { DutyId }
import ./profile { Profile }

// A member's id is that of their account.
pub type MemberId = Text

pub type Role = officer | member

pub type Member {
  pub readonly name: Text,
  pub role: Role,
  pub readonly profile: Profile,
  pub readonly knew: Set<DutyId> = Set(),  // What they could already do when it was listed.
}

pub Member is store.Row

pub fn Member.new(name: Str, role: Role, profile: Profile) -> Member {
  Member { name, role, profile }
}

pub fn Member.is_qualified(self, duty_id: Str) -> Bool { @knew.has(duty_id) }

pub fn Member.is_capable(self, duty_id: Str, day: Date) -> Bool {
  @is_qualified(duty_id) and @profile.is_here(day)
}

pub fn Member.set_profile(edit self, profile: Profile) { @profile = profile }

pub fn Member.add_known_duty(edit self, duty_id: Str) { @knew.add(duty_id) }

pub fn Member.forget_duty(edit self, duty_id: Str) { @knew.swap_remove(duty_id) }
