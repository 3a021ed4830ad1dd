// One successor's learning of one duty.
import time { Date }
import server/store
import ./duty { RequiredPractice }
import ./member { MemberId }
import ./schedule { Schedule }

pub type Step = watch | perform

pub data Practice { step: Step, on: Date, confirmed_by: MemberId }

pub type Status = open | done | called_off

pub type Handover {
  // This is none if the successor fills a place that's already empty.
  pub replaces: MemberId?,
  // What the duty required when this was first agreed, so that editing the duty can't complete it.
  pub readonly required: RequiredPractice,
  pub readonly practice: List<Practice> = [],
  pub is_called_off: Bool = false,
}
  // All of the watching comes first, and then the performing.
  claim @practice.size <= @required.watches + @required.performs
  claim every i, practice in @practice { (practice.step is :watch) == (i < @required.watches) }

pub Handover is store.Row

pub fn Handover.new(required: RequiredPractice) -> Handover {
  Handover { replaces: none, required }
}

// Being done isn't stored, so nothing but confirmed practice can make it so.
pub fn Handover.is_done(self) -> Bool {
  claim result == (@practice.size == @required.watches + @required.performs)

  @practice.size >= @required.total()
}

pub fn Handover.status(self) -> Status {
  if @is_done() { :done } else if @is_called_off { :called_off } else { :open }
}

pub fn Handover.is_open(self) -> Bool {
  claim result == (not @is_done() and not @is_called_off)

  @status() is :open
}

// Each practice takes an occurrence of its own. Returns the first that the next one may use.
pub fn Handover.next_occurrence(self, schedule: Schedule) -> Int {
  if @practice.last() is some(last) { schedule.first_after(last.on) } else { 0 }
}

pub fn Handover.steps_left(self) -> List<Step> {
  List.filled_by(@required.total() - @practice.size, i => @step_at(@practice.size + i))
}

pub fn Handover.step_at(self, i: Int) -> Step {
  if i < @required.watches { :watch } else { :perform }
}

pub fn Handover.add_practice(edit self, practice: Practice) {
  proved require not @is_done() and practice.step == @step_at(@practice.size)

  @practice.push(practice)
}

pub fn Handover.remove_last_practice(edit self) {
  proved require not @practice.is_empty()

  _ = @practice.pop()
}
