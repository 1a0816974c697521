// What's released: a sheet for each student whose paper is fully marked, and a table of totals.
import csv
import ./exam { Exam, Grade, Outcome }
import ./file_names { sheet_name, table_name }
import ./question { Points, Question }

pub data File { name: Text, text: Text }

pub fn files(exam: Exam) -> List<File> {
  // There's a sheet for each paper that's fully marked, then the table, and nothing else.
  claim result.size == exam.finished_papers().size + 1
  claim every at, paper in exam.finished_papers() { sheet(exam, paper) == result[at] }
  claim result.last() == File { name: "totals.csv", text: totals(exam) }

  var released = List<File>()
  for paper in 0..exam.paper_count() {
    spec done = range_list(0, paper).filter(each => exam.is_fully_marked(each))

    invariant released.size == done.size
    invariant every at, earlier in done { sheet(exam, earlier) == released[at] }

    if sheet(exam, paper) is some(file) { released.push(file) }
  }

  released.push(File { name: table_name, text: totals(exam) })
  released
}

// The names of the files that mustn't be out: each unfinished paper's sheet, and the table if every
// paper is unfinished.
pub fn withheld_names(exam: Exam) -> List<Text> {
  var names = List<Text>()
  for paper in 0..exam.paper_count() {
    outcome = exam.outcome(paper)
    if outcome.grade is none { names.push(sheet_name(paper, outcome.student)) }
  }

  if exam.finished_count() == 0 { names.push(table_name) }
  names
}

// Returns none while the paper's grade is withheld. old_sheet.stet knows a sheet by its first
// lines.
fn sheet(exam: Exam, paper: Size) -> File? {
  require paper < exam.paper_count()
  claim (result is not none) == exam.is_fully_marked(paper)

  // It's named after that paper's student, and opens with their name and their total.
  claim if result is some(file) {
    own = exam.outcome(paper)
    file.name == sheet_name(paper, own.student)
      and own.grade is some(grade)
      and file.text.starts_with("{printable(own.student)}\nTotal: {grade.total}/")
  }

  outcome = exam.outcome(paper)
  grade = try outcome.grade
  var maximum: i128 = 0, parts = ""
  for number, part in exam.questions {
    maximum += part.maximum
    parts.add("\n{question_feedback(part, paper, grade.scores[number])}")
  }

  File {
    name: sheet_name(paper, outcome.student),
    text: "{printable(outcome.student)}\nTotal: {grade.total}/{maximum}\n{printable(parts)}",
  }
}

fn question_feedback(part: Question, paper: Size, score: Points) -> Text {
  answer = part.answers[paper]
  var text = "{part.name}: {score}/{part.maximum}\n"
  if not part.prompt.is_empty() { text.add("{part.prompt}\n") }
  if answer.text.is_empty() { text.add("  (blank)\n") }
  for line in answer.text.lines() { text.add("  > {line}\n") }

  var lost: i128 = 0
  for id, deduction in part.deductions {
    if not answer.carried.has(id) { continue }
    lost += deduction.cost
    text.add("  -{deduction.cost} {deduction.fault}\n")
    if not deduction.comment.is_empty() { text.add("     {deduction.comment}\n") }
  }

  if lost > part.maximum { text.add("  A question never scores below zero.\n") }
  text
}

// A student's answer mustn't be able to control the terminal that its sheet is shown on.
fn printable(text: Str) -> Text {
  var safe = ""
  for char in text.chars {
    is_control = char is '\x00'..='\x1f' | '\x7f'..='\u{9f}' and char is not '\n' | '\t'
    safe.push_char(if is_control { '\u{fffd}' } else { char })
  }

  safe
}

fn totals(exam: Exam) -> Text {
  var table = csv.Writer.for_people(',', [:words])
  for cells in totals_rows(exam) { table.write_row(cells) }

  // Excel needs this mark to read accented names.
  "\u{feff}{table.take_text()}"
}

fn totals_rows(exam: Exam) -> List<List<Text>> {
  claim result.size == exam.paper_count() + 1
  claim every paper in 0..exam.paper_count() {
    is_row_of(exam.outcome(paper), exam.questions.size, result[paper + 1])
  }

  var rows: List<List<Text>> = [row("student", exam.questions.map(part => part.name), "total")]
  for paper in 0..exam.paper_count() {
    outcome = exam.outcome(paper)
    rows.push(match outcome.grade {
      some(grade) => row(outcome.student, grade.scores.map(score => "{score}"), "{grade.total}")
      none => row(outcome.student, List.filled(exam.questions.size, Text()), "withheld")
    })
  }

  rows
}

// A paper that's withheld shows none of its scores, since they could be added up by mistake.
spec fn is_row_of(outcome: Outcome, question_count: Size, cells: [Text]) -> Bool {
  if cells.size != question_count + 2 or cells[0] != outcome.student { return false }
  total = cells[question_count + 1]
  match outcome.grade {
    some(grade) => total == "{grade.total}"
      and every number, score in grade.scores { cells.get(number + 1) == "{score}" }
    none => total == "withheld"
      and every number in 0..question_count { cells[number + 1].is_empty() }
  }
}

fn row(first: Str, middle: [Text], last: Str) -> List<Text> {
  var cells: List<Text> = [first]
  cells.extend(middle)
  cells.push(last)
  cells
}
