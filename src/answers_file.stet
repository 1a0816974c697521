// Reads the class's answers from a spreadsheet, and puts them with the rubric to make an exam.
import csv
import unicode
import ./exam { Exam }
import ./problem { Problem }
import ./question { Deduction, Question }
import ./rubric_file { Section }

const student_column = "student"
const separators: List<csv.Separator> = [',', ';', '\t', '|']

// These are reported, since one may be a question that the rubric left out, or hold an answer that
// landed in the wrong cell. `number` counts from 1.
pub type UnusedColumn = named(heading: Text) | unnamed(number: Size)

pub data Loaded { exam: Exam, unused_columns: List<UnusedColumn> }

// `line` is where its row is in the file, and `answers` has one for each question.
pub data Paper { line: Int, student: Text, answers: List<Text> }

pub data Contents { papers: List<Paper>, unused_columns: List<UnusedColumn> }

pub fn parse(text: Str, sections: [Section], seed: u32) -> Loaded {
  contents = read_papers(text, sections.map(section => section.name))
  Loaded {
    exam: assemble(contents.papers, sections, seed),
    unused_columns: contents.unused_columns,
  }
}

// `questions` has their names. There's at least one paper, and no two have the same student.
pub fn read_papers(text: Str, questions: [Text]) -> Contents {
  read_rows(text, questions) catch csv.ParseError(e) { fail Problem { message: "{e}" } }
}

fn read_rows(text: Str, questions: [Text]) -> Contents {
  // A named reader would refuse any repeated heading, even of columns that won't be marked.
  var reader = csv.reader(text, find_separator(text, questions))
  headings: List<Text> = if reader.next() { copy reader.row } else { [] }
  student_at = find_column(headings, student_column)
  answers_at = questions.map(name => find_column(headings, name))
  if answers_at.has(student_at) {
    fail Problem { message: "a question can't be called {student_column}" }
  }

  var papers = List<Paper>(), seen = Set<Text>(), has_text = List.filled(headings.size, false)
  while next_row(edit reader, headings.size) {
    if reader.row.all(cell => cell.is_blank()) { continue }
    student = unicode.trim(reader.row[student_at])
    if student.is_empty() {
      fail Problem { message: "line {reader.line}: the student has no name" }
    }

    if not seen.add(unicode.name_key(student)) {
      fail Problem { message: "line {reader.line}: there's already a student called {student}" }
    }

    answers = answers_at.map(at => tidy(reader.row[at]))
    papers.push(Paper { line: reader.line, student, answers })
    for at, cell in reader.row {
      if not cell.is_blank() { has_text[at] = true }
    }
  }

  if papers.is_empty() { fail Problem { message: "it has no students" } }

  var unused_columns = List<UnusedColumn>()
  for at, heading in headings {
    if at == student_at or answers_at.has(at) { continue }
    if not heading.is_blank() {
      unused_columns.push(:named(heading))
    } else if has_text[at] {
      unused_columns.push(:unnamed(at + 1))
    }
  }

  Contents { papers, unused_columns }
}

// Returns false if no rows are left, and fails unless the next has a cell for each heading.
fn next_row(edit reader: csv.Reader, width: Size) -> Bool {
  reader.max_cells = width
  has_row = reader.next() catch csv.ParseError { kind: :too_many_cells, line } {
    fail csv.ParseError { line, kind: :wrong_cell_count }
  }

  if has_row and reader.row.size != width {
    fail csv.ParseError { line: reader.line, kind: :wrong_cell_count }
  }

  has_row
}

// The separator that finds the most of the wanted columns. Only the headings are looked at, since
// the lines of an answer can pass for rows with another separator.
fn find_separator(text: Str, questions: [Text]) -> csv.Separator {
  var wanted = Set.of(questions.map(name => unicode.name_key(name)))
  wanted.add(student_column)
  separators.max_by(separator => count_headings(text, separator, wanted))
    else panic("there are some")
}

fn count_headings(text: Str, separator: csv.Separator, wanted: Set<Text>) -> Size {
  var reader = csv.reader(text, separator)

  // Quoted headings can't be read with the wrong separator.
  _ = reader.next() catch _ { return 0 }
  reader.row.count(heading => wanted.has(unicode.name_key(heading)))
}

fn find_column(headings: [Text], name: Str) -> Size {
  key = unicode.name_key(name)
  if headings.count(heading => unicode.name_key(heading) == key) > 1 {
    fail Problem { message: "more than one column is called {name}" }
  }

  headings.find_where(heading => unicode.name_key(heading) == key)
    else fail Problem { message: "no column is called {name}" }
}

fn tidy(answer: Str) -> Text {
  unicode.trim(answer).replace("\r\n", "\n").replace("\r", "\n")
}

// Each question begins with a deduction for everything, or a blank answer could only get zero if
// the rubric had foreseen it.
fn assemble(papers: [Paper], sections: [Section], seed: u32) -> Exam {
  var questions = List<Question>()
  for number, section in sections {
    var deductions: List<Deduction> = [question.no_credit(section.maximum)]
    deductions.extend(section.deductions)
    texts = papers.map(paper => paper.answers[number])
    questions.push(Question.new(section.name, section.prompt, section.maximum, deductions, texts))
  }

  Exam.new(papers.map(paper => paper.student), questions, seed)
}
