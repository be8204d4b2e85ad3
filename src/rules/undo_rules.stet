// What a dialogue claims about taking a line back. What that does to a confirmation is in
// power_rules.stet.
import ../dialogue { Dialogue }
import ../protocol { Command }
import ../reply { Reply }

// UNDO would go back to just before the latest accepted line that wasn't a question.
pub spec fn hold_for_command(
  before: Dialogue,
  command: Command,
  line: Str,
  is_accepted: Bool,
  after: Dialogue,
) -> Bool {
  if is_accepted and command is not :next | :odds {
    after.latest is some(kept) and kept.line == line and identical(kept.before, before.call)
  } else {
    identical(after.latest, before.latest) and after.call.differs_only_in_bad_tests(before.call)
  }
}

// The call is just as it was before that line, and nothing more can be taken back. The reply is
// none if UNDO was refused.
pub spec fn hold_for_undo(before: Dialogue, reply: Reply?, after: Dialogue) -> Bool {
  after.latest is none
    and if before.latest is some(kept) {
      identical(after.call, kept.before)
        and reply is some(step)
        and step.details.last() == "UNDONE " + kept.line
    } else {
      reply is none and identical(after, before)
    }
}
