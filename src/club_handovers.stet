// Agreeing handovers and calling them off.
part of club

const max_handovers = 2_000

// With `replaces` as none, the successor fills an empty place in a duty that's short today.
pub fn Club.agree_handover(
  edit self,
  duty_id: Str,
  successor_id: Str,
  replaces: MemberId?,
  today: Date,
) {
  duty = @duties.get(duty_id) else fail no_such("duty")
  successor = @members.get(successor_id) else fail no_such("member")
  if successor.is_qualified(duty_id) {
    fail error.conflict("the successor is already qualified", code: "already_qualified")
  }

  if not successor.profile.is_here(today) {
    fail error.conflict("the successor has left", code: "has_left")
  }

  if not successor.profile.has_skills(duty.skills) {
    fail error.conflict("the successor lacks a skill that the duty needs", code: "lacks_skills")
  }

  if replaces is some(replaced_id) {
    replaced = @members.get(replaced_id) else fail no_such("member")
    if not replaced.is_qualified(duty_id) {
      fail error.conflict("the person being replaced isn't qualified", code: "not_qualified")
    }

    if not successor.profile.outstays(replaced.profile) {
      fail error.conflict("the successor must be staying longer", code: "not_staying_longer")
    }
  } else if @members.count((_, member) => member.is_capable(duty_id, today)) >= duty.people_needed {
    fail error.conflict(
      "the duty isn't short, so say who is being replaced",
      code: "no_empty_place",
    )
  }

  if not successor.handovers.has(duty_id) and @handover_count() >= max_handovers {
    fail full(max_handovers, "handovers")
  }

  @members[successor_id].start_learning(duty_id, duty.practice, replaces)
}

fn Club.handover_count(self) -> Int { @members.map((_, member) => member.handovers.size).sum() }

pub fn Club.call_off_handover(edit self, duty_id: Str, successor_id: Str) {
  edit successor = @members.get(successor_id) else fail no_such("member")
  handover = successor.handovers.get(duty_id) else fail no_such("handover")
  if not handover.is_open() { fail not_open() }
  successor.release(duty_id)
}

fn not_open() -> error.Error { error.conflict("the handover isn't open", code: "not_open") }
