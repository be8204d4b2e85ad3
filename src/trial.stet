// A trial run of the repaired well: what it covers, and what his answers come to.
import ./call { Call }
import ./fault_table { FaultTable, Symptom, Test }
import ./odds { Reading }

pub type Verdict = working | not_working | unproven

// A symptom or a test that the trial covers. It's open until it has an answer.
pub data Item { name: Text, answer: Reading?, is_bad: Bool }

pub fn symptoms(known: FaultTable) -> List<Symptom> {
  known.symptoms.filter(it => not it.is_history)
}

pub fn tests(known: FaultTable, call: Call) -> List<Test> {
  known.tests.filter(it => call.has_read_bad(it.name))
}

pub fn symptom_items(known: FaultTable, call: Call) -> List<Item> {
  symptoms(known).map(it => {
    answer = call.trial_answer(it.name)
    Item { name: it.name, answer, is_bad: answer is some(given) and given.outcome != "no" }
  })
}

pub fn test_items(known: FaultTable, call: Call) -> List<Item> {
  tests(known, call).map(it => {
    answer = call.trial_answer(it.name)
    is_bad = answer is some(given) and known.is_bad(it.name, given.outcome)
    Item { name: it.name, answer, is_bad }
  })
}

pub fn items(known: FaultTable, call: Call) -> List<Item> {
  symptom_items(known, call) + test_items(known, call)
}

pub fn verdict(known: FaultTable, call: Call) -> Verdict {
  covered = items(known, call)
  if covered.any(it => it.is_bad) { return :not_working }
  if covered.any(it => it.answer is none) or symptoms(known).is_empty() { return :unproven }
  :working
}

// The tools that he lacks for the tests that are open.
pub fn lacking_tools(known: FaultTable, call: Call) -> List<Text> {
  open = tests(known, call).filter(it => call.trial_answer(it.name) is none)
  Set.of(open.flat_map(it => it.tools).filter(name => not call.has_tool(name))).keys()
}
