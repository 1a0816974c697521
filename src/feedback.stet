// What's released: a sheet for each student whose paper is fully marked, and a table of totals.
import csv
import unicode
import ./exam { Exam, Grade, Outcome }
import ./question { Points, Question }

// This leaves room for the rest of a file's name within the usual 255 bytes.
const max_slug_bytes = 100

const table_name = "totals.csv"

pub data File { name: Text, text: Text }

pub fn files(exam: Exam) -> List<File> {
  // There's a sheet for each paper that's fully marked, then the table, and nothing else.
  claim result.size == exam.finished_papers().size + 1
  claim every at, paper in exam.finished_papers() { sheet(exam, paper) == result[at] }
  claim result.last() == File { name: "totals.csv", text: totals(exam) }

  var released = List<File>()
  for paper in 0..exam.paper_count() {
    spec done = range_list(0, paper).filter(each => exam.is_fully_marked(each))

    invariant released.size == done.size
    invariant every at, earlier in done { sheet(exam, earlier) == released[at] }

    if sheet(exam, paper) is some(file) { released.push(file) }
  }

  released.push(File { name: table_name, text: totals(exam) })
  released
}

// The names of the files that mustn't be out: each unfinished paper's sheet, and the table if every
// paper is unfinished.
pub fn withheld_names(exam: Exam) -> List<Text> {
  var names = List<Text>()
  for paper in 0..exam.paper_count() {
    outcome = exam.outcome(paper)
    if outcome.grade is none { names.push(sheet_name(paper, outcome.student)) }
  }

  if exam.finished_count() == 0 { names.push(table_name) }
  names
}

// Whether some exam's sheet or table could have this name.
pub fn is_feedback_name(name: Str) -> Bool {
  (number, rest) = name.cut('-')
  is_numbered = number.size >= 2 and number.parse_digits(10) is not none and rest is not none
  name == table_name or (is_numbered and name.ends_with(".txt"))
}

// Those of these names that a sheet could have, but that no paper of this exam does.
pub fn stray_names(exam: Exam, names: Set<Text>) -> List<Text> {
  names.keys().filter(name => {
    paper = paper_in(name) else return false
    paper >= exam.paper_count() or name != sheet_name(paper, exam.outcome(paper).student)
  })
}

// Whether a file opens with a student's name and a total, and is called just what that student's
// sheet would be under some number.
pub fn is_sheet(name: Str, contents: [u8]) -> Bool {
  paper_in(name) is some(paper)
    and student_in(contents) is some(student)
    and name == sheet_name(paper, student)
}

// Returns none unless some student's sheet would have exactly this name.
fn paper_in(name: Str) -> Size? {
  (number, rest) = name.cut('-')
  paper = try Size.of((try number.parse_digits(10)) - 1)
  slug = try (try rest).strip_suffix(".txt")
  if name == sheet_name(paper, slug) { paper } else { none }
}

// Returns none unless the file opens as a sheet does. An editor may have changed its line endings.
fn student_in(contents: [u8]) -> Str? {
  (above, some(below)) = contents.cut_bytes("\nTotal: ") else return none
  student = (try above.utf8()).trim_suffix("\r")
  if student.is_empty() or student != unicode.trim(student) { return none }

  lines = below.split('\n')
  if not is_score(try lines.first()) { return none }

  // A name can have line breaks, but so has an underlined title, so ask for a question too.
  if student.has('\n') and not is_score((try lines.get(2)).cut_last(' ').1 else []) { return none }
  student
}

fn is_score(text: [u8]) -> Bool {
  parts = text.trim_end().split('/').list()
  parts.size == 2 and parts.all(part => not part.is_empty() and part.all(byte => byte.is_digit()))
}

// The number keeps apart two names that have the same letters.
fn sheet_name(paper: Size, student: Str) -> Text {
  var letters = ""
  for char in unicode.lower(student).chars {
    letters.push_char(if unicode.is_letter(char) or char.is_digit() { char } else { ' ' })
  }

  slug = letters.first_bytes(max_slug_bytes).words().list().join("-")
  "{(paper + 1).zero_pad(2)}-{slug}.txt"
}

// Returns none while the paper's grade is withheld.
fn sheet(exam: Exam, paper: Size) -> File? {
  require paper < exam.paper_count()
  claim (result is not none) == exam.is_fully_marked(paper)

  // It's named after that paper's student, and opens with their name and their total.
  claim if result is some(file) {
    own = exam.outcome(paper)
    file.name == sheet_name(paper, own.student)
      and own.grade is some(grade)
      and file.text.starts_with("{printable(own.student)}\nTotal: {grade.total}/")
  }

  outcome = exam.outcome(paper)
  grade = try outcome.grade
  var maximum: i128 = 0, parts = ""
  for number, part in exam.questions {
    maximum += part.maximum
    parts.add("\n{question_feedback(part, paper, grade.scores[number])}")
  }

  File {
    name: sheet_name(paper, outcome.student),
    text: "{printable(outcome.student)}\nTotal: {grade.total}/{maximum}\n{printable(parts)}",
  }
}

fn question_feedback(part: Question, paper: Size, score: Points) -> Text {
  answer = part.answers[paper]
  var text = "{part.name}: {score}/{part.maximum}\n"
  if not part.prompt.is_empty() { text.add("{part.prompt}\n") }
  if answer.text.is_empty() { text.add("  (blank)\n") }
  for line in answer.text.lines() { text.add("  > {line}\n") }

  var lost: i128 = 0
  for id, deduction in part.deductions {
    if not answer.carried.has(id) { continue }
    lost += deduction.cost
    text.add("  -{deduction.cost} {deduction.fault}\n")
    if not deduction.comment.is_empty() { text.add("     {deduction.comment}\n") }
  }

  if lost > part.maximum { text.add("  A question never scores below zero.\n") }
  text
}

// A student's answer mustn't be able to control the terminal that its sheet is shown on.
fn printable(text: Str) -> Text {
  var safe = ""
  for char in text.chars {
    is_control = char is '\x00'..='\x1f' | '\x7f'..='\u{9f}' and char is not '\n' | '\t'
    safe.push_char(if is_control { '\u{fffd}' } else { char })
  }

  safe
}

fn totals(exam: Exam) -> Text {
  var table = csv.Writer.for_people(',', [:words])
  for cells in totals_rows(exam) { table.write_row(cells) }

  // Excel needs this mark to read accented names.
  "\u{feff}{table.take_text()}"
}

fn totals_rows(exam: Exam) -> List<List<Text>> {
  claim result.size == exam.paper_count() + 1
  claim every paper in 0..exam.paper_count() {
    is_row_of(exam.outcome(paper), exam.questions.size, result[paper + 1])
  }

  var rows: List<List<Text>> = [row("student", exam.questions.map(part => part.name), "total")]
  for paper in 0..exam.paper_count() {
    outcome = exam.outcome(paper)
    rows.push(match outcome.grade {
      some(grade) => row(outcome.student, grade.scores.map(score => "{score}"), "{grade.total}")
      none => row(outcome.student, List.filled(exam.questions.size, Text()), "withheld")
    })
  }

  rows
}

// A paper that's withheld shows none of its scores, since they could be added up by mistake.
spec fn is_row_of(outcome: Outcome, question_count: Size, cells: [Text]) -> Bool {
  if cells.size != question_count + 2 or cells[0] != outcome.student { return false }
  total = cells[question_count + 1]
  match outcome.grade {
    some(grade) => total == "{grade.total}"
      and every number, score in grade.scores { cells.get(number + 1) == "{score}" }
    none => total == "withheld"
      and every number in 0..question_count { cells[number + 1].is_empty() }
  }
}

fn row(first: Str, middle: [Text], last: Str) -> List<Text> {
  var cells: List<Text> = [first]
  cells.extend(middle)
  cells.push(last)
  cells
}
