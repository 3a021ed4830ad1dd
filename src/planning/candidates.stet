// Finds the members who could become a duty's successors.
import time { Date }
import /src/member { Member }
import /src/profile
import ./calendar { Learner }
import ./dating { DutyPlanner }
import ./matching { Person }

// Each member's skills, in the form that they're compared in.
pub type SkillSets = List<Set<Text>>

// What someone has an open handover of.
pub type Learning = this_duty | only_other_duties | no_duty

// Someone who is here, has the duty's skills, and isn't qualified for it.
pub data Candidate {
  person: Person,
  learner: Learner,
  last_day: Date,
  has_room: Bool,
  learning: Learning,
  soonest_finish: Date?,  // This is none if their practice doesn't fit.
}

// Whoever stays longest comes first, except that someone whose handover was called off is a last
// resort.
pub fn best_first(planner: DutyPlanner, skills: SkillSets) -> List<Candidate> {
  DutyPlanner { club, calendar, duty_id, .. } = planner
  needed = profile.skill_keys(club.duties[duty_id].skills)
  var found = List<Candidate>()
  for person in 0..club.members.size {
    member = club.members.value_at(person)
    if member.is_qualified(duty_id) or not member.profile.is_here(calendar.today) { continue }
    if not skills[person].has_all(needed) { continue }
    learner = Learner(club, duty_id, club.members.key_at(person))
    soonest_finish = planner.soonest_finish(learner)
    found.push(Candidate {
      person,
      learner,
      last_day: member.profile.leaves_on,
      has_room: member.room() > 0,
      learning: what_they_are_learning(member, duty_id),
      soonest_finish,
    })
  }

  found.sorted_by(candidate => {
    was_agreed_before = club.members.value_at(candidate.person).handovers.has(duty_id)
    (was_agreed_before, -candidate.last_day.day_number())
  })
}

fn what_they_are_learning(member: Member, duty_id: Str) -> Learning {
  if member.handovers.get(duty_id)?.is_open() == true { return :this_duty }
  if member.handovers.any((_, handover) => handover.is_open()) { return :only_other_duties }
  :no_duty
}
