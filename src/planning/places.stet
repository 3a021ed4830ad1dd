// A duty has a place for each person that it needs. The places are held by the capable members who
// stay longest, since it's only when one of those leaves that the duty goes short. A duty that
// would run out with an agreed successor has a further place, which that successor holds.
import time { Date }
import /src/club { Club }
import /src/member { Member, MemberId }
import ./calendar { Calendar, Learner, Teacher }
import ./candidates { Candidate, SkillSets }
import ./dating { DatedHandover, DutyPlanner }
import ./matching { Person }
import ./seating

// Why a place has no successor.
pub type Obstacle =
  | nobody_to_teach   // Everyone who was qualified has left.
  | too_few_chances   // The duty doesn't happen often enough while a teacher is free.
  | no_successor      // Nobody who has the skills stays longer.
  | no_common_days    // Someone does, but isn't free for enough of the chances.
  | successors_taken  // Someone could, but is at their limit or takes another of the duty's places.

// An ordinary place's successor replaces its holder. A further place's holder isn't qualified yet,
// so its successor replaces the qualified member who stays longest.
pub type Kind = ordinary | further(replaces: MemberId?)

pub data Place {
  holder: MemberId?,    // This is none if the place is already empty.
  held_through: Date?,  // The holder's last day.
  kind: Kind = :ordinary,
  handover: DatedHandover? = none,
  is_due: Bool = true,  // It can't be left until after the plan's last day.

  // Who could take it, best first, by their positions in the club. Limits aren't considered yet.
  on_time: List<Person> = [],
  late: List<Person> = [],
  obstacle: Obstacle = :successors_taken,  // This only applies if it ends up with no handover.
}

fn Place.held_by(club: Club, id: Str, kind: Kind = :ordinary) -> Place {
  Place { holder: id, held_through: club.last_day(id), kind }
}

pub fn Place.is_further(self) -> Bool { @kind is :further(_) }

// Whom a handover for this place replaces.
pub fn Place.replaces(self) -> MemberId? {
  match @kind {
    :ordinary => @holder
    :further(replaces) => replaces
  }
}

pub fn Place.is_held_on(self, day: Date) -> Bool { @held_through is some(last) and day <= last }

// Whether someone with this last day stays longer than the holder. Anyone does if it's empty.
pub fn Place.is_outstayed_by(self, last_day: Date) -> Bool { not @is_held_on(last_day) }

// Returns the duty's places, in the order that they empty. Whether one is due is judged as if it
// were the club's only one.
pub fn assess(
  planner: DutyPlanner,
  agreed: [DatedHandover],
  skills: SkillSets,
  until: Date,
) -> List<Place> {
  DutyPlanner { club, calendar, duty_id, .. } = planner
  dated = agreed.filter(it => it.timing is not :stalled)
  everyone = candidates.best_first(planner, skills)

  var places = ordinary_places(planner, dated)
  ranked = seating.rank(planner, places, dated)
  seating.seat(planner, edit places, ranked, everyone)
  if runs_out_with(club, calendar, duty_id, ranked, until) is some(id) {
    places.push(Place.held_by(club, id, :further(places.last()?.holder)))
  }

  has_teacher = places.any(place => place.holder is not none)
  places.map(place => {
    eligible = everyone.filter(candidate => place.is_outstayed_by(candidate.last_day))
    Shortlist { on_time, late } = shortlist(club, place, eligible)
    Place {
      ..place,
      is_due: not can_wait(planner, place, on_time, until),
      on_time: on_time.map(candidate => candidate.person),
      late,
      obstacle: obstacle(planner, has_teacher, eligible),
    }
  })
}

fn ordinary_places(planner: DutyPlanner, dated: [DatedHandover]) -> List<Place> {
  DutyPlanner { club, calendar, duty_id, .. } = planner
  needed = club.duties[duty_id].people_needed
  var capable = club.members_who(member => member.is_capable(duty_id, calendar.today))

  // Of those who leave together, it's whoever looks after the duty that is replaced, and then
  // whoever has a successor.
  capable.sort_by(id => {
    member = club.members[id]
    is_assigned = member.assigned.has(duty_id)
    has_successor = dated.any(it => it.replaces == id)
    (member.profile.leaves_on, is_assigned, has_successor, tie_break(member, dated))
  })

  held = capable.last_items(needed).map(id => Place.held_by(club, id))
  List.filled(needed - held.size, Place { holder: none, held_through: none }) + held
}

// Who joined first mustn't decide whom the agreed successors cover, so it goes by name if there are
// any. Otherwise the members tie, and stay in the order that they joined.
fn tie_break(member: Member, dated: [DatedHandover]) -> Str {
  if dated.is_empty() { "" } else { member.name }
}

// The agreed successor who would be the last to know the duty, if it's running out even with these
// handovers. A qualified member who leaves on the same day has a place already.
pub fn runs_out_with(
  club: Club,
  calendar: Calendar,
  duty_id: Str,
  handovers: [DatedHandover],
  until: Date,
) -> MemberId? {
  agreed = handovers.filter(it => it.standing is :agreed and it.timing is not :stalled)
  last = try agreed.max_by(it => club.last_day(it.successor_id))
  last_day = club.last_day(last.successor_id)
  teachers = dating.teachers(club, duty_id, handovers)
  for Teacher { id, .. } in teachers {
    if club.last_day(id) > last_day { return none }
    if club.last_day(id) == last_day and club.members[id].is_qualified(duty_id) { return none }
  }

  if not calendar.is_running_out(club.duties[duty_id], teachers, until) { return none }
  last.successor_id
}

// Those who could be proposed for a place, by whether they could finish in time.
data Shortlist { on_time: List<Candidate> = [], late: List<Person> = [] }

fn shortlist(club: Club, place: Place, eligible: [Candidate]) -> Shortlist {
  deadline = place.replaces().map(id => club.last_day(id))
  var found = Shortlist {}
  for candidate in eligible {
    if candidate.learning is :this_duty { continue }
    finish = candidate.soonest_finish else continue
    if deadline is some(last_day) and finish <= last_day {
      found.on_time.push(candidate)
    } else {
      found.late.push(candidate.person)
    }
  }

  found
}

// `eligible` is the candidates who outstay the place's holder.
fn obstacle(planner: DutyPlanner, has_teacher: Bool, eligible: [Candidate]) -> Obstacle {
  if not has_teacher { return :nobody_to_teach }
  if eligible.any(candidate => candidate.soonest_finish is not none) { return :successors_taken }
  if not planner.has_enough_chances() { return :too_few_chances }
  if eligible.is_empty() { :no_successor } else { :no_common_days }
}

// Whether the whole of a handover would still fit between `until` and the holder's leaving: for a
// newcomer, for its agreed successor, and for the candidates.
fn can_wait(planner: DutyPlanner, place: Place, on_time: [Candidate], until: Date) -> Bool {
  deadline = place.held_through else return false
  if not planner.has_time_between(until, deadline) { return false }
  if place.handover is some(agreed) {
    successor = Learner(planner.club, planner.duty_id, agreed.successor_id)
    if not can_begin_after(planner, successor, until, deadline) { return false }
  }

  candidates_can_wait(place, on_time, learner => can_begin_after(planner, learner, until, deadline))
}

// One who has room and time is enough. If none has room, everyone who might make some needs time.
fn candidates_can_wait(place: Place, on_time: [Candidate], has_time: fn(Learner) -> Bool) -> Bool {
  if on_time.any(it => it.has_room) {
    on_time.any(it => it.has_room and has_time(it.learner))
  } else {
    on_time.all(it => not might_make_room(it, place) or has_time(it.learner))
  }
}

// Anyone might for a place that has no successor. For one that has, only those count whose room may
// have gone to a proposal, so that agreeing that proposal doesn't clear this duty's flag.
fn might_make_room(candidate: Candidate, place: Place) -> Bool {
  place.handover is none or candidate.learning is :only_other_duties
}

fn can_begin_after(planner: DutyPlanner, learner: Learner, until: Date, deadline: Date) -> Bool {
  planner.last_days(learner, deadline) is some(days) and days[0] > until
}
