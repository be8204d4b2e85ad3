// A trial run of the repaired well: what it covers, and what his answers come to.
import ./call { Call }
import ./fault_table { FaultTable, Symptom, Test }
import ./odds { Reading }

pub type Verdict = working | not_working | unproven

// A symptom or a test that the trial covers. It's open until it has an answer.
pub data Item { name: Text, answer: Reading?, is_bad: Bool }

pub fn symptoms(known: FaultTable) -> List<Symptom> {
  known.symptoms.filter(it => not it.is_history)
}

// Whether a trial is running, and this is one of its symptoms.
pub fn covers_symptom(known: FaultTable, call: Call, name: Str) -> Bool {
  call.trial is not none and symptoms(known).any(it => it.name == name)
}

pub fn tests(known: FaultTable, call: Call) -> List<Test> {
  known.tests.filter(it => call.has_read_bad(it.name))
}

pub fn symptom_items(known: FaultTable, call: Call) -> List<Item> {
  claim result.any(it => it.is_bad) == has_symptom_left(known, call)

  symptoms(known).map(it => {
    answer = call.trial_answer(it.name)
    Item { name: it.name, answer, is_bad: answer is some(given) and given.outcome != "no" }
  })
}

pub fn test_items(known: FaultTable, call: Call) -> List<Item> {
  claim result.any(it => it.is_bad) == has_bad_reading(known, call)

  tests(known, call).map(it => {
    answer = call.trial_answer(it.name)
    is_bad = answer is some(given) and known.is_bad(it.name, given.outcome)
    Item { name: it.name, answer, is_bad }
  })
}

pub fn items(known: FaultTable, call: Call) -> List<Item> {
  symptom_items(known, call) + test_items(known, call)
}

pub fn verdict(known: FaultTable, call: Call) -> Verdict {
  claim (result is :working) == is_all_good(known, call)
  claim (result is :not_working) == (has_bad_reading(known, call) or has_symptom_left(known, call))

  covered = items(known, call)
  if covered.any(it => it.is_bad) { return :not_working }
  if covered.any(it => it.answer is none) or symptoms(known).is_empty() { return :unproven }
  :working
}

// The tools that he lacks for the tests that are open.
pub fn lacking_tools(known: FaultTable, call: Call) -> List<Text> {
  open = tests(known, call).filter(it => call.trial_answer(it.name) is none)
  Set.of(open.flat_map(it => it.tools).filter(name => not call.has_tool(name))).keys()
}

// ## Terms for the claims

pub spec fn has_bad_reading(known: FaultTable, call: Call) -> Bool {
  opaque
  any each in known.tests {
    call.has_read_bad(each.name)
      and call.trial_answer(each.name) is some(given)
      and known.is_bad_outcome(each.name, given.outcome)
  }
}

pub spec fn has_symptom_left(known: FaultTable, call: Call) -> Bool {
  opaque
  any each in known.symptoms {
    not each.is_history and call.trial_answer(each.name) is some(given) and given.outcome != "no"
  }
}

pub spec fn is_all_good(known: FaultTable, call: Call) -> Bool {
  opaque
  has_no_symptom = every each in known.symptoms {
    each.is_history or (call.trial_answer(each.name) is some(given) and given.outcome == "no")
  }

  reads_good = every each in known.tests {
    if call.has_read_bad(each.name) {
      call.trial_answer(each.name) is some(given)
        and not known.is_bad_outcome(each.name, given.outcome)
    }
  }

  has_no_symptom and reads_good and any each in known.symptoms { not each.is_history }
}
