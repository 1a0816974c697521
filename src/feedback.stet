// What's released: a sheet for each student whose paper is fully marked, and a table of totals.
import csv
import unicode
import ./exam { Exam, Grade, Outcome }
import ./question { Points, Question }

// This leaves room for the rest of a file's name within the usual 255 bytes.
const max_slug_bytes = 100

pub data File { name: Text, text: Text }

pub fn files(exam: Exam) -> List<File> {
  outcomes = List.filled_by(exam.paper_count(), paper => exam.outcome(paper))
  var released = List<File>()
  for paper, outcome in outcomes {
    grade = outcome.grade else continue
    text = sheet(exam, paper, outcome.student, grade)
    released.push(File { name: sheet_name(paper, outcome.student), text })
  }

  released.push(File { name: "totals.csv", text: totals(exam, outcomes) })
  released
}

// The number keeps apart two names that have the same letters.
fn sheet_name(paper: Size, student: Str) -> Text {
  var letters = ""
  for char in unicode.lower(student).chars {
    letters.push_char(if unicode.is_letter(char) or char.is_digit() { char } else { ' ' })
  }

  slug = letters.first_bytes(max_slug_bytes).words().list().join("-")
  "{(paper + 1).zero_pad(2)}-{slug}.txt"
}

fn sheet(exam: Exam, paper: Size, student: Str, grade: Grade) -> Text {
  var maximum: i128 = 0, parts = ""
  for number, part in exam.questions {
    maximum += part.maximum
    parts.add("\n{question_feedback(part, paper, grade.scores[number])}")
  }

  printable("{student}\nTotal: {grade.total}/{maximum}\n{parts}")
}

fn question_feedback(part: Question, paper: Size, score: Points) -> Text {
  answer = part.answers[paper]
  var text = "{part.name}: {score}/{part.maximum}\n"
  if not part.prompt.is_empty() { text.add("{part.prompt}\n") }
  if answer.text.is_empty() { text.add("  (blank)\n") }
  for line in answer.text.lines() { text.add("  > {line}\n") }

  var lost: i128 = 0
  for id, deduction in part.deductions {
    if not answer.carried.has(id) { continue }
    lost += deduction.cost
    text.add("  -{deduction.cost} {deduction.fault}\n")
    if not deduction.comment.is_empty() { text.add("     {deduction.comment}\n") }
  }

  if lost > part.maximum { text.add("  A question never scores below zero.\n") }
  text
}

// A student's answer mustn't be able to control the terminal that its sheet is shown on.
fn printable(text: Str) -> Text {
  var safe = ""
  for char in text.chars {
    is_control = char is '\x00'..='\x1f' | '\x7f'..='\u{9f}' and char is not '\n' | '\t'
    safe.push_char(if is_control { '\u{fffd}' } else { char })
  }

  safe
}

// A paper that's withheld shows none of its scores, since they could be added up by mistake.
fn totals(exam: Exam, outcomes: [Outcome]) -> Text {
  var table = csv.Writer.for_people(',', [:words])
  table.write_cell("student")
  for part in exam.questions { table.write_cell(part.name) }
  table.write_cell("total")
  table.end_row()

  for outcome in outcomes {
    table.write_cell(outcome.student)
    if outcome.grade is some(grade) {
      for score in grade.scores { table.write_cell("{score}") }
      table.write_cell("{grade.total}")
    } else {
      for _ in exam.questions { table.write_cell("") }
      table.write_cell("withheld")
    }

    table.end_row()
  }

  // Excel needs this mark to read accented names.
  "\u{feff}{table.take_text()}"
}
