// What the repairer has confirmed about the pump's power, and what cancels it. It's never saved.
import ./fault_table { Condition }

pub type Power = unconfirmed | on | off

pub table Power.allows(self, condition: Condition) -> Bool {
  _    | :anytime             => true
  :on  | :live                => true
  :off | :isolated or :lifted => true
  _    | _                    => false
}

// What a line of his shows about the switch.
pub type Sign =
  | nothing
  | switched_off
  | switched_on
  | worked(Condition)  // He has done or seen something that needs this condition.
  | may_have_switched

// Whether he has switched off, and isn't known to have switched on since, once a line is accepted.
pub fn Sign.leaves_power_cut(self, was_cut: Bool) -> Bool {
  match self {
    :switched_off => true
    :switched_on | :may_have_switched | :worked(:live) => false
    :nothing | :worked(:anytime | :isolated | :lifted) => was_cut
  }
}

// A confirmation stands only if he could have sent the line without switching.
fn Power.unless_cancelled_by(self, sign: Sign) -> Power {
  match sign {
    :nothing => self
    :worked(condition) => if @allows(condition) { self } else { :unconfirmed }
    :switched_off | :switched_on | :may_have_switched => :unconfirmed
  }
}

pub type Confirmation {
  pub readonly now: Power = :unconfirmed,

  // What UNDO would bring back. That's what he had confirmed before his latest line, if it can
  // still be trusted, since taking a line back can't undo what he may have done at the switch.
  pub readonly earlier: Power = :unconfirmed,
}
  claim if @earlier is :off { @now is :off }

pub fn Confirmation.new() -> Confirmation { Confirmation {} }

// For the line that UNDO would now take back.
pub fn Confirmation.note_accepted(edit self, sign: Sign) {
  before = @now
  @now = match sign {
    :switched_off => :off
    :switched_on => :on
    :nothing | :worked(_) | :may_have_switched => before.unless_cancelled_by(sign)
  }

  // A POWER OFF that this line cancelled is gone for good, since the power may really be on. A
  // POWER ON is kept, so that he needn't repeat it after a slip such as a stray PUMP UP. It never
  // permits work that needs isolation.
  @earlier = if before is :off and @now is not :off { :unconfirmed } else { before }
}

// UNDO can't take a refused line back, so what it cancels is gone for good.
pub fn Confirmation.note_refused(edit self, sign: Sign) {
  @now = @now.unless_cancelled_by(sign)
  @earlier = @earlier.unless_cancelled_by(sign)
}

// The line that led to ISOLATE may be a slip, so this leaves any earlier POWER ON for UNDO. There
// can be no earlier POWER OFF to leave.
pub fn Confirmation.note_told_to_isolate(edit self) {
  proved require @now is not :off

  @now = :unconfirmed
}

// For when the power may be back on. Not even UNDO brings the confirmation back.
pub fn Confirmation.cancel(edit self) {
  @now = :unconfirmed
  @earlier = :unconfirmed
}

pub fn Confirmation.undo(edit self) { @now = replace(edit @earlier, :unconfirmed) }
