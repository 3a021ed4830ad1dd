// Gives a duty's places to its agreed successors. Each takes the place of the person that they
// replace if they can. Any other is spare, and may fill someone else's.
import time { Date }
import ./calendar { Learner }
import ./candidates { Candidate }
import ./dating { DatedHandover, DutyPlanner }
import ./places { Place }

// Returns the handovers in the order that they choose a place in. None of them may be stalled. A
// successor who outstays the most holders comes first, so that nobody is spared for a later place
// while they're still needed to follow someone in their own.
pub fn rank(planner: DutyPlanner, places: [Place], agreed: [DatedHandover]) -> List<DatedHandover> {
  agreed.sorted_by(handover => {
    successor = planner.club.members[handover.successor_id]
    outstayed =
      places.count(it => it.holder is not none and it.is_outstayed_by(successor.profile.leaves_on))
    (-outstayed, finish_of(handover), successor.name[..])
  })
}

fn finish_of(handover: DatedHandover) -> Date {
  handover.sessions.last()?.on else panic("a stalled handover has no place")
}

pub fn seat(
  planner: DutyPlanner,
  edit places: [Place],
  ranked: [DatedHandover],
  candidates: [Candidate],
) {
  seating = Seating { planner, candidates }

  // A successor holds a place before anyone whom they teach does.
  seating.seat_all(edit places, ranked.filter(it => it.has_qualified_teachers(planner.club)))
  seating.seat_all(edit places, ranked.filter(it => not it.has_qualified_teachers(planner.club)))
}

type Seating { planner: read DutyPlanner, candidates: [Candidate] }

fn Seating.seat_all(self, edit places: [Place], handovers: [DatedHandover]) {
  var spares = List<DatedHandover>()
  for handover in handovers {
    own = places.find_where(place => place.handover is none and @is_own_place(place, handover))
    if own is some(at) { places[at].handover = handover } else { spares.push(handover) }
  }

  for spare in spares.sorted_by(it => @planner.club.last_day(it.successor_id)) {
    _ = @seat_spare(edit places, spare)
  }
}

// Once the person being replaced has left, any empty place is their successor's own.
fn Seating.is_own_place(self, place: Place, handover: DatedHandover) -> Bool {
  DutyPlanner { club, calendar, .. } = @planner
  if handover.replaces is some(id) and club.members[id].profile.is_here(calendar.today) {
    place.holder == id
  } else {
    place.holder is none
  }
}

// Gives it the first free place that it can fill, or else one whose successor can move to an
// earlier one. Returns false if there's none.
// allow(deep-input): each call has fewer places, and a duty has at most five.
fn Seating.seat_spare(self, edit places: [Place], spare: DatedHandover) -> Bool {
  decreases places.size

  if places.find_where(it => it.handover is none and @can_fill(it, spare)) is some(at) {
    places[at].handover = spare
    return true
  }

  for at in 1..places.size {
    seated = places[at].handover else continue
    if @can_fill(places[at], spare) and @seat_spare(edit places[..at], seated) {
      places[at].handover = spare
      return true
    }
  }

  false
}

// A spare successor has to outstay the holder, and be ready by their last day or as soon as anyone.
fn Seating.can_fill(self, place: Place, spare: DatedHandover) -> Bool {
  place.is_outstayed_by(@planner.club.last_day(spare.successor_id))
    and (place.is_held_on(finish_of(spare)) or @is_as_soon_as_anyone(place, spare))
}

// Whether no candidate for the place could finish sooner, and nor could the spare successor, who
// may no longer have the skills to be one.
fn Seating.is_as_soon_as_anyone(self, place: Place, spare: DatedHandover) -> Bool {
  finish = finish_of(spare)
  rival_is_sooner = @candidates.any(rival => {
    place.is_outstayed_by(rival.last_day) and rival.soonest_finish is some(day) and day < finish
  })

  if rival_is_sooner { return false }
  successor = Learner(@planner.club, @planner.duty_id, spare.successor_id)
  @planner.soonest_finish(successor) is some(soonest) and finish <= soonest
}
