// Reads a table from its text, and refuses one that's incomplete or inconsistent. README.md has the
// format. Saved calls keep their table as text, so what has been accepted must stay readable.
import ./fault_table {
  percent_of, Band, Chances, Condition, Fault, FaultTable, Percent, Place, Symptom, Test,
}
import ./reply { Refusal }

const max_entries = 200  // of each kind
const max_outcomes = 20
const max_tools = 20  // for one test
const max_name_size = 40

// One line: some words, and then any free text after a colon.
type Row { number: Int, words: List<Text>, text: Text }

// A symptom, test or fault, and the rows under it.
type Entry { head: Row, rows: List<Row> = [] }

pub fn read(text: Str) -> FaultTable {
  entries = split_into_entries(text)
  var result = FaultTable {}
  for entry in entries_of_kind(entries, "symptom") { add_symptom(edit result, entry) }
  for entry in entries_of_kind(entries, "test") { add_test(edit result, entry) }
  for entry in entries_of_kind(entries, "fault") { add_fault(edit result, entry) }

  if result.faults.is_empty() { fail Refusal(:table, "The table lists no faults.") }
  result
}

fn split_into_entries(text: Str) -> List<Entry> {
  var entries = List<Entry>()
  for index, line in text.lines() {
    if line.is_blank() or line.trim().starts_with("#") { continue }
    (head, rest) = line.replace("\t", " ").cut(':')
    row = Row {
      number: index + 1,
      words: head.lower_ascii().words().map(word => copy word),
      text: (rest else "").trim(),
    }

    if line.chars.any(c => c != '\t' and c.is_unsafe_to_print()) {
      fail row.mistake("It has a control character.")
    }

    if row.words is ["symptom" | "test" | "fault", ..] {
      entries.push(Entry { head: row })
    } else if entries.is_empty() {
      fail row.mistake("Expected symptom, test or fault.")
    } else {
      entries[entries.size - 1].rows.push(row)
    }
  }

  entries
}

fn entries_of_kind(entries: [Entry], kind: Str) -> List<Entry> {
  found = entries.filter(entry => entry.head.words[0] == kind)
  if found.get(max_entries) is some(extra) {
    fail extra.head.mistake("A table may have {max_entries} {kind}s.")
  }

  found
}

// ## Symptoms and tests

fn add_symptom(edit result: FaultTable, entry: Entry) {
  head = entry.head
  [_, name, percent] | [_, name, percent, "history"] =
    head.words else fail head.mistake("Expected symptom NAME PERCENT [history]: TEXT.")
  if entry.rows.first() is some(row) { fail row.mistake("Expected symptom, test or fault.") }

  head.check_new_name(name, is_taken: result.usual.has(name))
  result.usual[name] = head.symptom_chances(percent)
  result.symptoms.push(Symptom {
    name,
    description: head.required_text(),
    is_history: head.words.size == 4,
  })
}

fn add_test(edit result: FaultTable, entry: Entry) {
  head = entry.head
  [_, name, minutes, condition, ..] =
    head.words else fail head.mistake("Expected test NAME MINUTES CONDITION [TOOL...]: TEXT.")
  head.check_new_name(name, is_taken: result.usual.has(name))
  tools = head.words[4..]
  if tools.size > max_tools { fail head.mistake("A test may need {max_tools} tools.") }
  for tool in tools {
    head.check_new_name(tool, is_taken: tools.count(it => it == tool) > 1)
  }

  (usual, bands) = read_outcomes(entry)
  result.tests.push(Test {
    name,
    minutes: fault_table.TestMinutes.of(head.whole_number(minutes))
      else fail head.mistake("A test takes from 1 to {fault_table.max_minutes} minutes."),
    condition: Condition.from_name(condition)
      else fail head.mistake("The condition is anytime, live, isolated or lifted."),
    tools,
    instruction: head.required_text(),
    outcomes: usual.keys(),
    bands,
  })

  result.usual[name] = usual
}

fn read_outcomes(entry: Entry) -> (Chances, List<Band>) {
  var usual = Chances(), bands = List<Band>()
  for row in entry.rows {
    match row.words {
      ["outcome", _, _] => {}
      ["outcome", outcome, _, "from", number] => {
        from = number.to_float() else fail row.mistake("{number} isn't a number.")
        if bands.last() is some(last) and from <= last.from {
          fail row.mistake("Each outcome must start above the one before.")
        }

        bands.push(Band { outcome, from })
      }
      else => fail row.mistake("Expected outcome NAME PERCENT [from NUMBER].")
    }

    row.add_chance(edit usual, row.words[1], row.words[2])
  }

  if not (2 <= usual.size <= max_outcomes) {
    fail entry.head.mistake("A test has from 2 to {max_outcomes} outcomes.")
  }

  if not bands.is_empty() and bands.size != usual.size {
    fail entry.head.mistake("Either every outcome has a from, or none has.")
  }

  entry.head.check_total(usual)
  (usual, bands)
}

// ## Faults

fn add_fault(edit result: FaultTable, entry: Entry) {
  head = entry.head
  [_, name, weight, place] =
    head.words else fail head.mistake("Expected fault NAME WEIGHT PLACE: TEXT.")
  head.check_new_name(name, is_taken: result.find_fault(name) is not none)

  var effects = Map<Text, Chances>()
  for row in entry.rows {
    chances = match row.words {
      ["shows", symptom, percent] => {
        if not result.has_symptom(symptom) { fail row.mistake("There's no symptom {symptom}.") }
        row.symptom_chances(percent)
      }
      ["reads", _, ..] => read_test_chances(result, row)
      ["fix"] | ["check", _, _] => continue
      else => fail row.mistake("Expected a shows, reads, fix or check row.")
    }

    if effects.put(row.words[1], chances) is not none {
      fail row.mistake("This fault already has a row for {row.words[1]}.")
    }
  }

  check_row = entry.only_row("check")
  check_test = check_row.named_test(result)
  good_outcome = check_row.words[2]
  check_row.check_outcome(check_test, good_outcome)
  if check_test.condition is :lifted {
    fail check_row.mistake("A repair is checked with the pump back in the well.")
  }

  usual = result.usual[check_test.name]
  if percent_of(effects.get(check_test.name) else usual, good_outcome) >= usual[good_outcome] {
    fail check_row.mistake("The fault doesn't make {good_outcome} rarer, so this checks nothing.")
  }

  result.faults.push(Fault {
    name,
    weight: fault_table.Weight.of(head.whole_number(weight))
      else fail head.mistake("A weight is from 1 to 1000000."),
    place: Place.from_name(place) else fail head.mistake("The place is surface or down."),
    description: head.required_text(),
    effects,
    fix: entry.only_row("fix").required_text(),
    check_test,
    good_outcome,
  })
}

fn read_test_chances(known: FaultTable, row: Row) -> Chances {
  tested = row.named_test(known)
  var chances = Chances()
  for pair in row.words[2..].chunks(2) {
    [outcome, percent] = pair else fail row.mistake("Expected reads TEST OUTCOME PERCENT...")
    row.check_outcome(tested, outcome)
    row.add_chance(edit chances, outcome, percent)
  }

  row.check_total(chances)
  chances
}

fn Entry.only_row(self, kind: Str) -> Row {
  [row] = @rows.filter(it => it.words.first() == kind)
    else fail @head.mistake("A fault has exactly one {kind} row.")
  row
}

// ## Parts of a row

fn Row.mistake(self, advice: Str) -> Refusal { Refusal(:table, "Line {@number}: {advice}") }

// A name begins with a letter, so that an outcome can't be taken for a measurement.
fn Row.check_new_name(self, name: Str, is_taken: Bool) {
  is_name = name.size <= max_name_size
    and name.get(0) is some('a'..='z')
    and name.bytes.all(c => c is 'a'..='z' | '0'..='9' | '-')
  if not is_name {
    fail @mistake("A name is a letter and up to {max_name_size - 1} letters, digits or hyphens.")
  }

  if is_taken { fail @mistake("The name {name} is used twice.") }
}

fn Row.required_text(self) -> Text {
  if @text.is_empty() { fail @mistake("Expected a colon and some text.") }
  @text
}

fn Row.whole_number(self, word: Str) -> Int {
  word.parse_digits(10) else fail @mistake("{word} isn't a whole number in range.")
}

fn Row.percent(self, word: Str) -> Percent {
  Percent.of(@whole_number(word)) else fail @mistake("A percentage is from 0 to 100.")
}

fn Row.symptom_chances(self, word: Str) -> Chances {
  percent = @percent(word)
  Map.of_pairs([("yes", percent), ("no", 100 - percent)])
}

fn Row.add_chance(self, edit chances: Chances, outcome: Str, percent: Str) {
  @check_new_name(outcome, is_taken: chances.has(outcome))
  chances[outcome] = @percent(percent)
}

fn Row.check_total(self, chances: Chances) {
  total: Int = chances.values().sum()
  if total != 100 {
    fail @mistake("The percentages add up to {total}, and not to 100.")
  }
}

// The test that the row's second word names.
fn Row.named_test(self, known: FaultTable) -> Test {
  known.find_test(@words[1]) else fail @mistake("There's no test {@words[1]}.")
}

fn Row.check_outcome(self, tested: Test, outcome: Str) {
  if not tested.outcomes.has(outcome) { fail @mistake("{tested.name} has no outcome {outcome}.") }
}
