// Chooses sessions for every handover that needs a booking. `Club.book` checks what it chooses.
import time { Date }
import /src/booking { BookedSession, HandoverId }
import /src/club { Club }
import /src/duty { DutyId }
import /src/member { MemberId }
import ./calendar { Calendar, Chance, Learner, Teacher }
import ./dating

// The open handovers whose booking is missing or has lapsed, in the order that they choose in.
pub fn waiting(club: Club) -> List<HandoverId> {
  var ids = List<HandoverId>()
  for successor_id, member in club.members {
    for duty_id, handover in member.handovers {
      if handover.is_open() and club.booking(duty_id, successor_id)?.is_lapsed != false {
        ids.push(HandoverId { duty_id, successor_id })
      }
    }
  }

  ids.sorted_by(id => {
    duty = club.duties[id.duty_id]
    (-duty.schedule.every.shortest, duty.name[..], club.members[id.successor_id].name[..])
  })
}

// Each handover takes its days in turn. One that doesn't fit by `finish_by` is left out.
pub fn choose_sessions(
  club: Club,
  ids: [HandoverId],
  today: Date,
  finish_by: Date,
) -> Map<HandoverId, List<BookedSession>> {
  calendar = Calendar(club, today)
  var diary = Diary(club, calendar), chances_by_duty = Map<DutyId, List<Chance>>()
  var chosen = Map<HandoverId, List<BookedSession>>()
  for id in ids {
    chances = chances_by_duty.get_or_insert_by(id.duty_id, () => {
      calendar.chances(club.duties[id.duty_id].schedule, dating.teachers(club, id.duty_id, []))
    })

    sessions = diary.choose(id, chances, finish_by) else continue
    diary.hold(id, sessions)
    chosen[id] = sessions
  }

  chosen
}

// A duty is given by its position in the club.
type Entry = away | free | booked_for(duty: u16)

fn is_open_to(entries: [Entry], chance: Chance, duty: u16) -> Bool {
  entry = entries.get(chance.days_from_today) else return false
  entry is :free or entry == :booked_for(duty)
}

// What each member is doing on each day, from today until they leave.
type Diary { club: read Club, calendar: read Calendar, entries: Map<MemberId, List<Entry>> }

fn Diary.new(club: Club, calendar: Calendar) -> Diary {
  var diary = Diary { club, calendar, entries: Map() }
  for id, days in calendar.free {
    diary.entries[id] = days.map(is_free => if is_free { Entry.free } else { Entry.away })
  }

  for id, booking in club.bookings {
    if not booking.is_lapsed { diary.hold(id, booking.sessions) }
  }

  diary
}

fn Diary.position_of(self, duty_id: Str) -> u16 {
  u16(@club.duties.position(duty_id) else panic("a handover's duty is listed"))
}

fn Diary.hold(edit self, id: HandoverId, sessions: [BookedSession]) {
  entry = Entry.booked_for(@position_of(id.duty_id))
  for BookedSession { on, teacher } in sessions {
    day = time.days_between(@calendar.today, on)
    if day < 0 { continue }
    @entries[id.successor_id][day] = entry
    @entries[teacher else panic("the booking would have lapsed")][day] = entry
  }
}

data TeachersDays { teacher: Teacher, entries: [Entry] }

fn TeachersDays.can_teach(self, chance: Chance, duty: u16) -> Bool {
  is_open_to(@entries, chance, duty) and @teacher.is_ready_on(chance.on)
}

// The person being replaced comes first.
fn Diary.teachers(self, duty_id: Str, replaces: MemberId?) -> List<TeachersDays> {
  dating.teachers(@club, duty_id, [])
    .sorted_by(it => it.id != replaces)
    .map(teacher => { TeachersDays { teacher, entries: @entries[teacher.id] } })
}

fn Diary.choose(self, id: HandoverId, chances: [Chance], finish_by: Date) -> List<BookedSession>? {
  duty = @position_of(id.duty_id)
  replaces = @club.members[id.successor_id].handovers[id.duty_id].replaces
  (successor, teachers) = (@entries[id.successor_id][..], @teachers(id.duty_id, replaces))
  usable = chances.filter(chance => {
    chance.on <= finish_by
      and is_open_to(successor, chance, duty)
      and teachers.any(teacher => teacher.can_teach(chance, duty))
  })

  learner = Learner(@club, id.duty_id, id.successor_id)
  in_time = if replaces is some(leaver) {
    @calendar.last_days(usable, learner, @club.last_day(leaver))
  } else {
    none
  }

  days = in_time else try @calendar.first_days(usable, learner)
  days.map(on => {
    chance = usable[usable.partition_point(it => it.on < on)]
    chosen = teachers.first_where(it => it.can_teach(chance, duty)) else panic("it's usable")
    BookedSession { on, teacher: chosen.teacher.id }
  })
}
