// A duty has a place for each person that it needs. The places are held by the capable members who
// stay longest, since it's only when one of those leaves that the duty goes short. A duty that
// would run out with an agreed successor has a further place, which that successor holds.
import time { Date }
import /src/club { Club }
import /src/member { MemberId }
import /src/profile
import ./calendar { Calendar, Learner, Teacher }
import ./dating { DatedHandover, DutyPlanner }
import ./matching { Person }

// Why a place has no successor.
pub type Obstacle =
  | nobody_to_teach   // Everyone who was qualified has left.
  | too_few_chances   // The duty doesn't happen often enough while a teacher is free.
  | no_successor      // Nobody who has the skills stays longer.
  | no_common_days    // Someone does, but isn't free for enough of the chances.
  | successors_taken  // Someone could, but is at their limit or takes another of the duty's places.

pub type Kind =
  | ordinary  // Its successor replaces its holder.
  // Its holder isn't qualified yet, so its successor replaces the qualified member who stays
  // longest.
  | further(replaces: MemberId?)

pub data Place {
  holder: MemberId?,    // This is none if the place is already empty.
  held_through: Date?,  // The holder's last day.
  kind: Kind = :ordinary,
  handover: DatedHandover? = none,
  is_due: Bool = true,  // It can't be left until after the plan's last day.

  // Who could take it, best first, by their positions in the club. Limits aren't considered yet.
  on_time: List<Person> = [],
  late: List<Person> = [],
  obstacle: Obstacle = :successors_taken,  // This only applies if it ends up with no handover.
}

fn Place.held_by(club: Club, id: Str, kind: Kind = :ordinary) -> Place {
  Place { holder: id, held_through: club.last_day(id), kind }
}

pub fn Place.is_further(self) -> Bool { @kind is :further(_) }

// Whom a handover for this place replaces.
pub fn Place.leaver(self) -> MemberId? {
  match @kind {
    :ordinary => @holder
    :further(replaces) => replaces
  }
}

pub fn Place.is_held_on(self, day: Date) -> Bool { @held_through is some(last) and day <= last }

// Whether someone with this last day stays longer than the holder. Anyone does if it's empty.
pub fn Place.is_outstayed_by(self, last_day: Date) -> Bool { not @is_held_on(last_day) }

// Each member's skills, in the form that they're compared in.
pub type SkillSets = List<Set<Text>>

// Someone who has the duty's skills, and isn't qualified for it.
data Candidate {
  person: Person,
  learner: Learner,
  last_day: Date,
  has_room: Bool,
  has_open_handover: Bool,  // For any duty.
  is_learning: Bool,
  ready_on: Date?,  // The soonest that they could finish, or none if their practice doesn't fit.
}

// Returns the duty's places, in the order that they empty. Whether one is due is judged as if it
// were the club's only one.
pub fn assess(
  planner: DutyPlanner,
  agreed: [DatedHandover],
  skills: SkillSets,
  today: Date,
  until: Date,
) -> List<Place> {
  DutyPlanner { club, calendar, duty_id, .. } = planner
  dated = agreed.filter(it => it.timing is not :stalled)
  var places = all_places(planner, dated, today)
  ranked = best_first(club, places, dated)
  everyone = candidates(planner, skills, today)

  // A successor holds a place before anyone whom they teach does.
  for has_qualified_teachers in [true, false] {
    handovers = ranked.filter(it => it.has_qualified_teachers(club) == has_qualified_teachers)
    place_agreed(planner, edit places, handovers, everyone)
  }

  if runs_out_with(club, calendar, duty_id, ranked, until) is some(id) {
    places.push(Place.held_by(club, id, :further(places.last()?.holder)))
  }

  places.map(place => {
    deadline = place.leaver().map(id => club.last_day(id))
    eligible = everyone.filter(candidate => place.is_outstayed_by(candidate.last_day))
    var on_time = List<Candidate>(), late = List<Person>()
    for candidate in eligible {
      if candidate.is_learning { continue }
      ready_on = candidate.ready_on else continue
      if deadline is some(day) and ready_on <= day {
        on_time.push(candidate)
      } else {
        late.push(candidate.person)
      }
    }

    obstacle: Obstacle = if places.all(each_place => each_place.holder is none) {
      :nobody_to_teach
    } else if eligible.any(candidate => candidate.ready_on is not none) {
      :successors_taken
    } else if not planner.has_enough_chances() {
      :too_few_chances
    } else if eligible.is_empty() {
      :no_successor
    } else {
      :no_common_days
    }

    Place {
      ..place,
      is_due: not can_wait(planner, place, on_time, until),
      on_time: on_time.map(candidate => candidate.person),
      late,
      obstacle,
    }
  })
}

fn all_places(planner: DutyPlanner, agreed: [DatedHandover], today: Date) -> List<Place> {
  DutyPlanner { club, duty_id, .. } = planner
  var capable = club.members_who(member => member.is_capable(duty_id, today))

  // Of those who leave together, it's whoever looks after the duty that is replaced, and then
  // whoever has a successor. Who joined first mustn't decide whom the agreed successors cover.
  if not agreed.is_empty() { capable.sort_by(id => club.members[id].name[..]) }
  capable.sort_by(id => {
    has_successor = agreed.any(it => it.replaces == id)
    (club.last_day(id), club.members[id].assigned.has(duty_id), has_successor)
  })

  needed = club.duties[duty_id].people_needed
  held = capable.last_items(needed).map(id => Place.held_by(club, id))
  List.filled(needed - held.size, Place { holder: none, held_through: none }) + held
}

// A successor who outstays the most holders comes first, so that nobody is spared for a later place
// while they're still needed to follow someone in their own.
fn best_first(club: Club, places: [Place], agreed: [DatedHandover]) -> List<DatedHandover> {
  held_through = places.filter_map(place => place.held_through)
  agreed.sorted_by(it => {
    successor = club.members[it.successor_id]
    outstayed = held_through.count(day => day < successor.profile.leaves_on)
    (-outstayed, it.sessions[it.sessions.size - 1].on, successor.name[..])
  })
}

// An agreed handover takes the place of the person that it replaces, which is an empty one once
// they've left. Failing that it's spare, and may fill another.
fn place_agreed(
  planner: DutyPlanner,
  edit places: List<Place>,
  agreed: [DatedHandover],
  everyone: [Candidate],
) {
  var spares = List<DatedHandover>()
  for handover in agreed {
    is_here = handover.replaces is some(id)
      and planner.club.members[id].profile.is_here(planner.calendar.today)
    holder = if is_here { handover.replaces } else { none }
    own = places.find_where(place => place.handover is none and place.holder == holder)
    if own is some(at) { places[at].handover = handover } else { spares.push(handover) }
  }

  for handover in spares.sorted_by(spare => planner.club.last_day(spare.successor_id)) {
    _ = place_spare(planner, edit places, handover, everyone)
  }
}

// Gives it the first free place that it can fill, or else one whose successor can move to an
// earlier one. Returns false if there's none.
// allow(deep-input): each call has fewer places, and a duty has at most five.
fn place_spare(
  planner: DutyPlanner,
  edit places: [Place],
  spare: DatedHandover,
  everyone: [Candidate],
) -> Bool {
  decreases places.size

  if places.find_where(it => it.handover is none and can_fill(planner, it, spare, everyone))
      is some(at) {
    places[at].handover = spare
    return true
  }

  for at in 1..places.size {
    other = places[at].handover else continue
    if can_fill(planner, places[at], spare, everyone)
        and place_spare(planner, edit places[..at], other, everyone) {
      places[at].handover = spare
      return true
    }
  }

  false
}

// Whether its successor outstays the holder, and is ready by their last day or as soon as anyone
// who outstays them could be.
fn can_fill(
  planner: DutyPlanner,
  place: Place,
  handover: DatedHandover,
  everyone: [Candidate],
) -> Bool {
  last = handover.sessions.last() else panic("a stalled handover has no place")
  if not place.is_outstayed_by(planner.club.last_day(handover.successor_id)) { return false }
  if place.is_held_on(last.on) { return true }

  for candidate in everyone {
    if not place.is_outstayed_by(candidate.last_day) { continue }
    if candidate.ready_on is some(day) and day < last.on { return false }
  }

  // They aren't a candidate themselves if they no longer have the skills.
  successor = Learner(planner.club, planner.duty_id, handover.successor_id)
  planner.first_days(successor)?.last() is some(soonest) and last.on <= soonest
}

// The agreed successor who would be the last to know the duty, if it's running out even with these
// handovers. A qualified member who leaves on the same day has a place already.
pub fn runs_out_with(
  club: Club,
  calendar: Calendar,
  duty_id: Str,
  handovers: [DatedHandover],
  until: Date,
) -> MemberId? {
  agreed = handovers.filter(it => it.standing is :agreed and it.timing is not :stalled)
  last = try agreed.max_by(it => club.last_day(it.successor_id))
  last_day = club.last_day(last.successor_id)
  teachers = dating.teachers(club, duty_id, handovers)
  for Teacher { id, .. } in teachers {
    if club.last_day(id) > last_day { return none }
    if club.last_day(id) == last_day and club.members[id].is_qualified(duty_id) { return none }
  }

  if not calendar.is_running_out(club.duties[duty_id], teachers, until) { return none }
  last.successor_id
}

// Whoever stays longest comes first, except that someone whose handover was called off is a last
// resort.
fn candidates(planner: DutyPlanner, skills: SkillSets, today: Date) -> List<Candidate> {
  DutyPlanner { club, duty_id, .. } = planner
  needed = profile.skill_keys(club.duties[duty_id].skills)
  var found = List<Candidate>()
  for person in 0..club.members.size {
    member = club.members.value_at(person)
    if member.is_qualified(duty_id) or not member.profile.is_here(today) { continue }
    if not skills[person].has_all(needed) { continue }
    learner = Learner(club, duty_id, club.members.key_at(person))
    ready_on = planner.first_days(learner)?.last()
    found.push(Candidate {
      person,
      learner,
      last_day: member.profile.leaves_on,
      has_room: member.room() > 0,
      has_open_handover: member.handovers.any((_, handover) => handover.is_open()),
      is_learning: member.handovers.get(duty_id)?.is_open() == true,
      ready_on,
    })
  }

  found.sorted_by(candidate => {
    (
      club.members.value_at(candidate.person).handovers.has(duty_id),
      -candidate.last_day.day_number(),
    )
  })
}

// Whether the whole of a handover would still fit between `until` and the holder's leaving: for a
// newcomer, for its agreed successor, and for one of the candidates who have room. If none has, any
// of them might be the one to make room, so it has to fit for them all.
fn can_wait(planner: DutyPlanner, place: Place, on_time: [Candidate], until: Date) -> Bool {
  deadline = place.held_through else return false
  if not planner.has_time_between(until, deadline) { return false }
  if place.handover is some(agreed) {
    successor = Learner(planner.club, planner.duty_id, agreed.successor_id)
    if not can_begin_after(planner, successor, until, deadline) { return false }
  }

  with_room = on_time.filter(candidate => candidate.has_room)
  if with_room.is_empty() {
    // Beside an agreed successor, only those count whose room may have gone to a proposal.
    counted = on_time.filter(candidate => place.handover is none or candidate.has_open_handover)
    return counted.all(candidate => can_begin_after(planner, candidate.learner, until, deadline))
  }

  with_room.any(candidate => can_begin_after(planner, candidate.learner, until, deadline))
}

fn can_begin_after(planner: DutyPlanner, learner: Learner, until: Date, deadline: Date) -> Bool {
  planner.last_days(learner, deadline) is some(days) and days[0] > until
}
