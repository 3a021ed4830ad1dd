// Plans a club's handovers. Those that it has agreed get their dates, and each other place that's
// due gets a proposed successor if there is one. A proposal binds nobody until an officer agrees
// it.
import time { Date }
import /src/club { Club }
import /src/duty { DutyId }
import /src/member { MemberId }
import /src/profile
import ./calendar { Calendar }
import ./dating { DatedHandover, DutyPlanner }
import ./flags { Flag }
import ./forecast
import ./matching { Group, Matching }
import ./places { Place }
import ./soundness

pub data Plan { handovers: List<DatedHandover>, flags: List<Flag> }

data DutyPlan { id: DutyId, handovers: List<DatedHandover>, places: List<Place> }

// It proposes the handovers that have to begin by `until`.
pub fn make(club: Club, today: Date, until: Date) -> Plan {
  claim soundness.is_sound(club, today, result.handovers)

  // A duty that will go short or be lost by `until` has a flag, whatever handovers are planned.
  claim every duty_id, _ in club.duties {
    forecast.stays_covered(club, duty_id, today, until)
      or result.flags.any(flag => flag.duty_id == duty_id)
  }

  claim every flag in result.flags {
    flag.cover.is_exact(club, flag.duty_id, today)
      and flag.risk.warns_enough(club, flag.duty_id, result.handovers, today, until)
  }

  calendar = Calendar(club, today)
  skills = club.members.map((_, member) => profile.skill_keys(member.profile.skills))
  assessed = club.duties.map((id, _) => {
    planner = DutyPlanner(club, calendar, id)
    agreed = planner.agreed_handovers()
    DutyPlan { id, handovers: agreed, places: places.assess(planner, agreed, skills, until) }
  })

  duties = with_proposals(club, calendar, assessed, until)
  handovers = duties.flat_map(duty => duty.handovers)
  if not soundness.is_sound(club, today, handovers) { panic("a plan broke a rule") }
  raised = duties.filter_map(duty => {
    due = duty.places.filter(place => place.is_due)
    flags.flag(club, calendar, duty.id, due, handovers, today, until)
  })

  // Every duty was planned, and each of those is flagged if it has to be.
  prove every id, _ in club.duties { duties.any(duty => duty.id == id) }
  prove every duty in duties {
    forecast.stays_covered(club, duty.id, today, until)
      or raised.any(flag => flag.duty_id == duty.id)
  }

  Plan { handovers, flags: raised }
}

// A further place asks for room only if it's still needed once the others have been filled, since
// someone who is proposed for one of those may stay long enough.
fn with_proposals(
  club: Club,
  calendar: Calendar,
  assessed: [DutyPlan],
  until: Date,
) -> List<DutyPlan> {
  claim are_same_duties(result, assessed)

  first_try = propose_all(club, calendar, assessed, Set(), until)
  looking_further = lacking_further(first_try)
  if looking_further.is_empty() { return first_try }

  second_try = propose_all(club, calendar, assessed, looking_further, until)
  if looking_further.has_all(lacking_further(second_try)) { return second_try }

  // They took someone whom another duty was counting on. That could go on a duty at a time, so now
  // every further place competes.
  propose_all(club, calendar, assessed, Set.of(club.duties.keys()), until)
}

spec fn are_same_duties(duties: [DutyPlan], others: [DutyPlan]) -> Bool {
  duties.size == others.size and every i, other in others { duties[i].id == other.id }
}

fn lacking_further(duties: [DutyPlan]) -> Set<DutyId> {
  Set.of(duties.filter_map(duty => if duty.lacks_further() { duty.id } else { none }))
}

fn DutyPlan.lacks_further(self) -> Bool {
  @places.any(place => place.is_further() and place.handover is none)
}

fn propose_all(
  club: Club,
  calendar: Calendar,
  assessed: [DutyPlan],
  looking_further: Set<DutyId>,
  until: Date,
) -> List<DutyPlan> {
  claim are_same_duties(result, assessed)

  var duties = copy assessed
  for i, choices in choose_successors(club, assessed, looking_further, until) {
    edit duty = duties[i]
    duty.propose(club, calendar, choices, until)
    if duty.lacks_further()
        and places.runs_out_with(club, calendar, duty.id, duty.handovers, until) is none {
      duty.places.retain(place => not place.is_further())
    }
  }

  duties
}

// Room is shared out in rounds, the most urgent first. Places that aren't due have one too, so that
// no two of them count on the same room.
type Round = would_be_lost | would_be_short | not_due

// Whether this round may swap someone who is already chosen for another, given their last days.
fn Round.may_swap(self, chosen_leaves_on: Date, other_leaves_on: Date, until: Date) -> Bool {
  match self {
    :would_be_lost => true
    :would_be_short => other_leaves_on >= chosen_leaves_on or other_leaves_on > until
    :not_due => false
  }
}

// A place that has no successor, by its duty's position in the plan and its own in that duty.
data Vacancy { duty_at: Int, place_at: Int }

// In the order that they ask for room.
fn vacancies(club: Club, duties: [DutyPlan], looking_further: Set<DutyId>) -> List<Vacancy> {
  var found = List<Vacancy>()
  for duty_at, duty in duties {
    for place_at, place in duty.places {
      if place.is_further() and not looking_further.has(duty.id) { continue }
      if place.handover is none { found.push(Vacancy { duty_at, place_at }) }
    }
  }

  found.sorted_by(it => duties[it.duty_at].priority(club, it.place_at))
}

// A vacancy that has a slot in the matching. Who holds that slot may change until all are filled.
data Filled { vacancy: Vacancy, slot: Int }

data Choice { place_at: Int, successor_id: MemberId }

// Shares out the members' room. Returns each duty's new successors, in the order of its places.
fn choose_successors(
  club: Club,
  duties: [DutyPlan],
  looking_further: Set<DutyId>,
  until: Date,
) -> List<List<Choice>> {
  waiting = vacancies(club, duties, looking_further)
  last_days = club.members.map((_, member) => member.profile.leaves_on)
  var matching = Matching(club.members.map((_, member) => member.room())), filled = List<Filled>()
  for round in Round.all {
    matching.restrict((chosen, other) => round.may_swap(last_days[chosen], last_days[other], until))
    for vacancy in waiting {
      duty = duties[vacancy.duty_at]
      if duty.round(club, vacancy.place_at) != round { continue }
      slot = find_slot(edit matching, vacancy.duty_at, duty.places[vacancy.place_at]) else continue
      filled.push(Filled { vacancy, slot })
    }
  }

  var choices = List.filled(duties.size, List<Choice>())
  for Filled { vacancy, slot } in filled.sorted_by(it => it.vacancy.place_at) {
    successor_id = club.members.key_at(matching.holder(slot))
    choices[vacancy.duty_at].push(Choice { place_at: vacancy.place_at, successor_id })
  }

  choices
}

// Someone who can finish on time is preferred, and only a place that's due takes anyone else.
fn find_slot(edit matching: Matching, duty: Group, place: Place) -> Int? {
  // A late further successor leaves no gap, so that place may always pass to one.
  if not place.is_further() and matching.fill(duty, place.on_time) is some(slot) { return slot }
  if place.is_due { matching.fill(duty, place.on_time + place.late) } else { none }
}

fn DutyPlan.round(self, club: Club, at: Int) -> Round {
  if not @places[at].is_due { return :not_due }
  if @outlives_holder(club, at) { :would_be_short } else { :would_be_lost }
}

// Sorts first the places with which a duty would be lost altogether, and then those that empty
// soonest.
fn DutyPlan.priority(self, club: Club, at: Int) -> (Bool, Int) {
  last_day = @places[at].held_through else return (true, Int.min_value())
  (@outlives_holder(club, at), last_day.day_number())
}

// Whether this place can stand empty without the duty being lost for it.
fn DutyPlan.outlives_holder(self, club: Club, at: Int) -> Bool {
  last_day = @places[at].held_through else return true
  at + 1 < @places.size
    or @handovers.any(
      agreed => agreed.timing is not :stalled and club.last_day(agreed.successor_id) > last_day
    )
}

// Successors take the due places that empty first, even if they were chosen for later ones. They
// outstay those holders too, and the duty then stays covered for longer. Any other place becomes
// due if the person chosen for it has to begin by `until`.
fn DutyPlan.propose(edit self, club: Club, calendar: Calendar, choices: [Choice], until: Date) {
  if choices.is_empty() { return }
  planner = DutyPlanner(club, calendar, @id)
  for Choice { place_at, successor_id } in choices {
    edit place = if @places[place_at].is_due {
      @places.first_where(it => it.is_due and it.handover is none)
        else panic("each was chosen for a place")
    } else {
      @places[place_at]
    }

    handover = planner.put_dates(successor_id, place.replaces(), :proposed)
    if not place.is_due and handover.sessions[0].on > until { continue }
    place.is_due = true
    place.handover = handover
    @handovers.push(handover)
  }
}
