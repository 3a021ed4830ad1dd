// The handovers that a club has agreed. Each is found by its duty and its successor.
import error
import json { Json }
import time { Date }
import server/http { Request, Response, SignedIn }
import server/verbs { Verbs }
import /src/access
import /src/booking { BookedStep, Booking, BookingStatus }
import /src/club { Club }
import /src/duty { DutyId, RequiredPractice }
import /src/handover { Handover, Practice, Status, Step }
import /src/history
import /src/member { MemberId }
import /src/roles
import /src/state { database }

pub fn add_routes(edit router: http.Router<Text>) {
  router.read("GET /clubs/:club_id/handovers", list)
  router.write("PUT /clubs/:club_id/duties/:duty_id/handovers/:successor_id", agree)
  router.write("DELETE /clubs/:club_id/duties/:duty_id/handovers/:successor_id", call_off)
  router.write("POST /clubs/:club_id/duties/:duty_id/handovers/:successor_id/practice", confirm)
  router.with_errors(
    naming_errors,
    group => group.write(
      "DELETE /clubs/:club_id/duties/:duty_id/handovers/:successor_id/practice/:on",
      take_back,
    ),
  )
}

// An error's reason is logged, so one that names a member has that in a sentence for the caller.
fn naming_errors(_: Request, failure: error.Error) -> Response {
  (sentence, values) = failure.sentence() else fail failure
  var message = sentence
  for (name, value) in values { message = message.replace("\{{name}}", value) }
  body = json.object().put("error", failure.client_code()).put("message", message).finish()
  http.json(failure.status, body)
}

data BookingView { status: BookingStatus, sessions: List<BookedStep> }

fn booking_view(booking: Booking, handover: Handover, today: Date) -> BookingView {
  BookingView { status: booking.status(today), sessions: booking.steps(handover) }
}

pub data HandoverView {
  duty_id: DutyId,
  successor_id: MemberId,
  replaces: MemberId?,
  status: Status,
  required: RequiredPractice,
  practice: List<Practice>,
  booking: BookingView?,
}

pub HandoverView is Json { writes_null = true }

pub fn handover_view(club: Club, duty_id: Str, successor_id: Str, today: Date) -> HandoverView {
  handover = club.members[successor_id].handovers[duty_id]
  HandoverView {
    duty_id,
    successor_id,
    replaces: handover.replaces,
    status: handover.status(),
    required: handover.required,
    practice: handover.practice,
    booking: club.booking(duty_id, successor_id).map(it => booking_view(it, handover, today)),
  }
}

data Handovers is Json { handovers: List<HandoverView> }

fn list(caller: SignedIn<Text>, request: Request, club_id: Str) -> Handovers {
  today = time.date(Clock.now())
  database.read(request, state => {
    club = access.club_for(state, caller, club_id)
    var handovers = List<HandoverView>()
    for successor_id, member in club.members {
      for duty_id, _ in member.handovers {
        handovers.push(handover_view(club, duty_id, successor_id, today))
      }
    }

    Handovers { handovers }
  })
}

data Agreement is Json { replaces: MemberId? }

fn agree(
  caller: SignedIn<Text>,
  request: Request,
  club_id: Str,
  duty_id: Str,
  successor_id: Str,
  agreement: Agreement,
) -> Response {
  access.change_club(caller, request, club_id, (club, tx) => {
    access.permit(club, tx.user_id, :officers)
    club.agree_handover(duty_id, successor_id, agreement.replaces, time.date(tx.now))
    http.json_of(200, handover_view(club, duty_id, successor_id, time.date(tx.now)))
  })
}

fn call_off(
  caller: SignedIn<Text>,
  request: Request,
  club_id: Str,
  duty_id: Str,
  successor_id: Str,
) -> Response {
  access.change_club(caller, request, club_id, (club, tx) => {
    access.permit(club, tx.user_id, :officers_or(successor_id))
    club.call_off_handover(duty_id, successor_id)
    http.empty(204)
  })
}

data Confirmation is Json { step: Step, on: Date }

fn confirm(
  caller: SignedIn<Text>,
  request: Request,
  club_id: Str,
  duty_id: Str,
  successor_id: Str,
  confirmation: Confirmation,
) -> Response {
  access.change_club(caller, request, club_id, (club, tx) => {
    confirmation.record(edit club, duty_id, successor_id, tx.user_id, time.date(tx.now))
    http.json_of(201, handover_view(club, duty_id, successor_id, time.date(tx.now)))
  })
}

// The proof of `State.rules` needs these claims, and is swamped by the rest of
// `confirm_practice`'s.
fn Confirmation.record(
  self,
  edit club: Club,
  duty_id: Str,
  successor_id: Str,
  user_id: Str,
  today: Date,
) {
  claim history.keeps_records(old club, club)
    and history.is_own_word(old club, club, user_id, today)
  claim history.admits_nobody(old club, club)
  claim if succeeds { roles.is_open_to(old club, club, user_id) }

  practice = Practice { step: @step, on: @on, confirmed_by: user_id }
  club.confirm_practice(duty_id, successor_id, practice, today)
}

fn take_back(
  caller: SignedIn<Text>,
  request: Request,
  club_id: Str,
  duty_id: Str,
  successor_id: Str,
  on: Date,
) -> Response {
  // It takes back only the practice that the request names.
  claim before Club.take_back_practice(_, duty, successor, day, _) {
    duty == duty_id and successor == successor_id and day == on
  }

  access.change_club(caller, request, club_id, (club, tx) => {
    access.permit(club, tx.user_id, :officers)
    club.take_back_practice(duty_id, successor_id, on, time.date(tx.now))
    http.json_of(200, handover_view(club, duty_id, successor_id, time.date(tx.now)))
  })
}
