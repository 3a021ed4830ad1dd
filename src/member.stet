// One member of a club, and what they can do.
import error
import time { Date }
import server/store
import ./duty { DutyId, RequiredPractice }
import ./handover { Handover, Practice }
import ./profile { Profile }
import ./roles

// A member's id is that of their account.
pub type MemberId = Text

pub type Role = officer | member

pub type Member {
  pub readonly name: Text,
  pub role: Role,
  pub readonly profile: Profile,
  pub readonly knew: Set<DutyId> = Set(),  // What they could already do when it was listed.
  pub readonly assigned: Set<DutyId> = Set(),  // What they look after or are learning.
  pub readonly handovers: Map<DutyId, Handover> = Map(),  // Those in which they're the successor.
}
  // Nobody is assigned more duties than their stated limit.
  claim @assigned.size <= @profile.duty_limit
  // A duty that's being learned counts toward that limit.
  claim every duty_id, handover in @handovers { not handover.is_open() or @assigned.has(duty_id) }

pub Member is store.Row

pub fn Member.new(name: Str, role: Role, profile: Profile) -> Member {
  Member { name, role, profile }
}

pub fn Member.is_qualified(self, duty_id: Str) -> Bool {
  // Unless they already knew the duty, it takes every watch and every performance.
  claim result
    == (@knew.has(duty_id)
      or (@handovers.get(duty_id) is some(learned)
        and learned.practice.size == learned.required.watches + learned.required.performs))

  @knew.has(duty_id) or (@handovers.get(duty_id) is some(handover) and handover.is_done())
}

// Whether they were already qualified when `day` began.
pub fn Member.is_qualified_on(self, duty_id: Str, day: Date) -> Bool {
  claim result
    == (@knew.has(duty_id)
      or (@handovers.get(duty_id) is some(learned)
        and learned.practice.get(learned.required.watches + learned.required.performs - 1)
          is some(last)
        and last.on < day))

  @is_qualified(duty_id) and @finished_on(duty_id).map(last => last < day) != false
}

// The day of the practice that qualified them, or none if no handover did.
pub fn Member.finished_on(self, duty_id: Str) -> Date? {
  handover = try @handovers.get(duty_id)
  if handover.is_done() and not @knew.has(duty_id) { handover.practice.last()?.on } else { none }
}

pub fn Member.is_capable(self, duty_id: Str, day: Date) -> Bool {
  claim result == (@is_qualified(duty_id) and day <= @profile.leaves_on)

  @is_qualified(duty_id) and @profile.is_here(day)
}

pub fn Member.can_teach(self, duty_id: Str, day: Date) -> Bool {
  // The planner and its check both call this, so the check wouldn't notice a mistake in it.
  claim result
    == (@is_capable(duty_id, day)
      and @is_qualified_on(duty_id, day)
      and every exam in @profile.exams { day < exam.from or exam.through < day })

  @is_qualified_on(duty_id, day) and @profile.is_free(day)
}

// How many more duties they can be assigned.
pub fn Member.room(self) -> Int { @profile.duty_limit - @assigned.size }

pub fn Member.set_profile(edit self, profile: Profile) {
  claim fails == (profile.duty_limit < (old @assigned).size)
  claim if succeeds { @profile == profile }

  if profile.duty_limit < @assigned.size {
    fail error.conflict("you have {@assigned.size} duties, so drop some first", code: "over_limit")
  }

  @profile = profile
}

pub spec fn Member.has_room_for(self, duty_id: Str) -> Bool {
  @assigned.has(duty_id) or @assigned.size < @profile.duty_limit
}

pub fn Member.assign(edit self, duty_id: Str) {
  claim succeeds == (old self).has_room_for(duty_id)
  claim if succeeds { @assigned.has(duty_id) }

  if not @assigned.has(duty_id) and @room() == 0 {
    fail error.conflict("they already have as many duties as their limit", code: "over_limit")
  }

  @assigned.add(duty_id)
}

pub fn Member.assign_if_able(edit self, duty_id: Str, today: Date) {
  claim @has_same_facts_as(old self) and identical(@handovers, old @handovers)

  if @profile.is_here(today) and @room() > 0 { @assigned.add(duty_id) }
}

// This calls off their learning of the duty too.
pub fn Member.release(edit self, duty_id: Str) {
  claim @has_same_facts_as(old self) and @is_no_busier_than(old self)
  claim every other in old @assigned { @assigned.has(other) == (other != duty_id) }

  if edit @handovers.get(duty_id) is some(handover) { handover.is_called_off = true }
  @assigned.swap_remove(duty_id)
}

// An earlier handover of the duty to this member is taken up again.
pub fn Member.start_learning(
  edit self,
  duty_id: Str,
  required: RequiredPractice,
  replaces: MemberId?,
) {
  @assign(duty_id)
  edit handover = @handovers.get_or_insert(duty_id, Handover(required))
  handover.replaces = replaces
  handover.is_called_off = false
}

pub fn Member.add_practice(edit self, duty_id: Str, practice: Practice) {
  proved require @handovers.get(duty_id) is some(handover)
    and handover.is_open()
    and practice.step == handover.step_at(handover.practice.size)
  claim @only_adds(old self, duty_id, practice) and @is_no_busier_than(old self)

  @handovers[duty_id].add_practice(practice)
}

pub spec fn Member.only_adds(self, before: Member, duty_id: Str, practice: Practice) -> Bool {
  @role == before.role
    and @profile == before.profile
    and identical(@knew, before.knew)
    and (every id, _ in before.handovers { @handovers.has(id) })
    and every id, handover in @handovers {
      before.handovers.get(id) is some(was)
        and handover.required == was.required
        and if id == duty_id {
          handover.practice == was.practice + [practice]
        } else {
          handover.practice == was.practice
        }
    }
}

// A handover that was done is open again, unless its successor could no longer be given it. It's
// then called off, since refusing would leave them qualified.
pub fn Member.take_back_practice(edit self, duty_id: Str, is_staying_longer: Bool) {
  proved require @handovers.get(duty_id)?.practice.is_empty() == false
  claim @differs_only_by_losing_last_practice(old self, duty_id)
    and @resumes(old self, duty_id, is_staying_longer)

  can_resume = is_staying_longer and (@assigned.has(duty_id) or @room() > 0)
  edit handover = @handovers[duty_id]
  if handover.is_done() {
    handover.is_called_off = not can_resume
    if can_resume { @assigned.add(duty_id) } else { @assigned.swap_remove(duty_id) }
  }

  handover.remove_last_practice()
}

// That duty's handover has lost its last practice. Only its status and what they're assigned may
// have changed with that, as `resumes` says.
pub spec fn Member.differs_only_by_losing_last_practice(
  self,
  before: Member,
  duty_id: Str,
) -> Bool {
  @role == before.role
    and identical(@profile, before.profile)
    and identical(@knew, before.knew)
    and (every id, _ in before.handovers { @handovers.has(id) })
    and every id, handover in @handovers {
      before.handovers.get(id) is some(was)
        and if id == duty_id {
          handover.required == was.required
            and identical(handover.replaces, was.replaces)
            and not was.practice.is_empty()
            and handover.practice == was.practice[..was.practice.size - 1]
        } else {
          identical(handover, was)
        }
    }
}

// If their handover was done, they're learning the duty again exactly when the rules allow it. Any
// other keeps its status.
pub spec fn Member.resumes(self, before: Member, duty_id: Str, is_staying_longer: Bool) -> Bool {
  was = before.handovers.get(duty_id) else return false
  now = @handovers.get(duty_id) else return false
  if was.is_done() {
    now.is_open() == (is_staying_longer and before.has_room_for(duty_id))
      and @assigned.has(duty_id) == now.is_open()
  } else {
    now.status() == was.status() and identical(@assigned, before.assigned)
  }
}

pub fn not_open() -> error.Error { error.conflict("the handover isn't open", code: "not_open") }

// Calls off each handover in which this member, leaving on `last_day`, wouldn't stay longer.
pub fn Member.call_off_unless_staying_longer(
  edit self,
  last_day: Date,
  last_days: Map<MemberId, Date>,
) {
  claim @has_same_facts_as(old self)
  claim every duty_id, handover in @handovers {
    if handover.is_open() and handover.replaces is some(id) {
      (old @handovers).get(duty_id) is some(was)
        and was.is_open()
        and was.replaces == id
        and last_days.get(id) is some(theirs)
        and last_day > theirs
    }
  }

  claim @would_stay_longer(last_day, last_days)
  claim @is_no_busier_than(old self)
  claim @drops_only_outstayed(old self, last_day, last_days)

  for duty_id, edit handover in @handovers {
    if handover.is_open() and handover.replaces is some(id) and last_day <= last_days[id] {
      handover.is_called_off = true
      @assigned.swap_remove(duty_id)
    }
  }
}

// Each duty that was dropped was being learned from someone who stays at least as long.
pub spec fn Member.drops_only_outstayed(
  self,
  before: Member,
  last_day: Date,
  last_days: Map<MemberId, Date>,
) -> Bool {
  every duty_id in before.assigned {
    @assigned.has(duty_id)
      or (before.handovers.get(duty_id) is some(was)
        and was.is_open()
        and was.replaces is some(id)
        and last_days.get(id) is some(theirs)
        and last_day <= theirs)
  }
}

pub spec fn Member.would_stay_longer(self, last_day: Date, last_days: Map<MemberId, Date>) -> Bool {
  every _, handover in @handovers {
    if handover.is_open() and handover.replaces is some(id) {
      last_days.get(id) is some(theirs) and last_day > theirs
    }
  }
}

// Someone who is removed leaves an empty place, which their successor goes on to fill.
pub fn Member.stop_replacing(edit self, removed_id: Str) {
  claim roles.takes_on_nothing(old self, self, removed_id)
  claim @has_same_facts_as(old self)
  claim every duty_id, handover in @handovers {
    if handover.is_open() and handover.replaces is some(id) {
      (old @handovers).get(duty_id) is some(was)
        and was.is_open()
        and was.replaces == id
        and id != removed_id
    }
  }

  for _, edit handover in @handovers {
    if handover.replaces == removed_id { handover.replaces = none }
  }
}

pub spec fn Member.has_same_facts_as(self, before: Member) -> Bool {
  @role == before.role and @profile == before.profile and @has_same_records_as(before)
}

// No duty was assigned, and no handover was agreed, taken up again or given another leaver. One
// is called off only by dropping its duty.
pub spec fn Member.is_no_busier_than(self, before: Member) -> Bool {
  (every duty_id in @assigned { before.assigned.has(duty_id) })
    and every duty_id, handover in @handovers {
      before.handovers.get(duty_id) is some(was)
        and identical(handover.replaces, was.replaces)
        and (handover.is_called_off == was.is_called_off
          or (handover.is_called_off and not @assigned.has(duty_id)))
    }
}

pub spec fn Member.has_same_records_as(self, before: Member) -> Bool {
  identical(@knew, before.knew)
    and (every duty_id, _ in before.handovers { @handovers.has(duty_id) })
    and every duty_id, handover in @handovers {
      before.handovers.get(duty_id) is some(was)
        and handover.required == was.required
        and handover.practice == was.practice
    }
}

// They have the same profile, and every qualification and open handover that they had.
pub spec fn Member.loses_nothing(self, before: Member) -> Bool {
  identical(@profile, before.profile)
    and (every duty_id in before.knew { @knew.has(duty_id) })
    and every duty_id, was in before.handovers {
      @handovers.get(duty_id) is some(handover)
        and handover.required == was.required
        and identical(handover.practice, was.practice)
        and (was.is_called_off or not handover.is_called_off)
    }
}

pub fn Member.add_known_duty(edit self, duty_id: Str) { @knew.add(duty_id) }

pub fn Member.forget_duty(edit self, duty_id: Str) {
  claim every other: Text {
    if other == duty_id {
      not @knew.has(other) and not @assigned.has(other) and not @handovers.has(other)
    } else {
      @knew.has(other) == (old @knew).has(other)
        and @assigned.has(other) == (old @assigned).has(other)
        and identical(@handovers.get(other), (old @handovers).get(other))
    }
  }

  @knew.swap_remove(duty_id)
  @handovers.swap_remove(duty_id)
  @assigned.swap_remove(duty_id)
}
