// A trial run of the repaired well: what it covers, and what his answers come to.
import ./call { Call }
import ./fault_table { FaultTable, Symptom }
import ./odds { Reading }

pub type Verdict = working | not_working | unproven

// A symptom or a test that the trial covers. It's open until it has an answer.
pub data Item { name: Text, answer: Reading?, is_bad: Bool }

pub fn symptoms(known: FaultTable) -> List<Symptom> {
  known.symptoms.filter(it => not it.is_history)
}

pub fn symptom_items(known: FaultTable, call: Call) -> List<Item> {
  symptoms(known).map(it => {
    answer = call.trial_answer(it.name)
    Item { name: it.name, answer, is_bad: answer is some(given) and given.outcome != "no" }
  })
}

pub fn items(known: FaultTable, call: Call) -> List<Item> { symptom_items(known, call) }

pub fn verdict(known: FaultTable, call: Call) -> Verdict {
  covered = items(known, call)
  if covered.any(it => it.is_bad) { return :not_working }
  if covered.any(it => it.answer is none) or symptoms(known).is_empty() { return :unproven }
  :working
}
