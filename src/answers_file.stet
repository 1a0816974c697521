// Reads the class's answers from a spreadsheet, and puts them with the rubric to make an exam.
import csv
import unicode
import ./exam { Exam }
import ./problem { Problem }
import ./question { Deduction, Question }
import ./rubric_file { Section }

const student_column = "student"
const separators: List<csv.Separator> = [',', ';', '\t', '|']

// These are reported, since one may be a question that the rubric left out, or hold an answer that
// landed in the wrong cell. `number` counts from 1.
pub type UnusedColumn = named(heading: Text) | unnamed(number: Size)

pub data Loaded { exam: Exam, unused_columns: List<UnusedColumn> }

// `line` is where its row is in the file, and `answers` has one for each question.
pub data Paper { line: Int, student: Text, answers: List<Text> }

pub data Contents { papers: List<Paper>, unused_columns: List<UnusedColumn> }

pub fn parse(text: Str, sections: [Section], seed: u32) -> Loaded {
  contents = read_papers(text, sections.map(section => section.name))
  Loaded {
    exam: assemble(contents.papers, sections, seed),
    unused_columns: contents.unused_columns,
  }
}

// `questions` has their names. There's at least one paper, and no two have the same student.
pub fn read_papers(text: Str, questions: [Text]) -> Contents {
  read_rows(text, questions) catch csv.ParseError(e) { fail Problem { message: "{e}" } }
}

fn read_rows(text: Str, questions: [Text]) -> Contents {
  // A named reader would refuse any repeated heading, even of columns that won't be marked.
  var reader = csv.reader(text, find_separator(text, questions))
  var columns = Columns.find(if reader.next() { copy reader.row } else { [] }, questions)

  var papers = List<Paper>(), students = Set<Text>()
  while next_row(edit reader, columns.headings.size) {
    if reader.row.all(cell => cell.is_blank()) { continue }
    paper = columns.paper_in(reader.row, reader.line)
    add_student(edit students, paper)
    papers.push(paper)
    columns.note_text_in(reader.row)
  }

  if papers.is_empty() { fail Problem { message: "it has no students" } }
  Contents { papers, unused_columns: columns.unused() }
}

// Fails unless the paper has a name, and one that no earlier paper has.
fn add_student(edit students: Set<Text>, paper: Paper) {
  if paper.student.is_empty() {
    fail Problem { message: "line {paper.line}: the student has no name" }
  }

  if not students.add(unicode.name_key(paper.student)) {
    fail Problem { message: "line {paper.line}: there's already a student called {paper.student}" }
  }
}

// Returns false if no rows are left, and fails unless the next has a cell for each heading.
fn next_row(edit reader: csv.Reader, width: Size) -> Bool {
  reader.max_cells = width
  has_row = reader.next() catch csv.ParseError { kind: :too_many_cells, line } {
    fail csv.ParseError { line, kind: :wrong_cell_count }
  }

  if has_row and reader.row.size != width {
    fail csv.ParseError { line: reader.line, kind: :wrong_cell_count }
  }

  has_row
}

// The separator that finds the most of the wanted columns. Only the headings are looked at, since
// the lines of an answer can pass for rows with another separator.
fn find_separator(text: Str, questions: [Text]) -> csv.Separator {
  var wanted = Set.of(questions.map(name => unicode.name_key(name)))
  wanted.add(student_column)
  separators.max_by(separator => count_headings(text, separator, wanted))
    else panic("there are some")
}

fn count_headings(text: Str, separator: csv.Separator, wanted: Set<Text>) -> Size {
  var reader = csv.reader(text, separator)

  // Quoted headings can't be read with the wrong separator.
  _ = reader.next() catch _ { return 0 }
  reader.row.count(heading => wanted.has(unicode.name_key(heading)))
}

// `answers_at` has a column for each question, and `has_text` says which columns have had any so
// far.
type Columns {
  headings: List<Text>,
  student_at: Size,
  answers_at: List<Size>,
  has_text: List<Bool>,
}

fn Columns.find(take headings: List<Text>, questions: [Text]) -> Columns {
  student_at = find_column(headings, student_column)
  answers_at = questions.map(name => find_column(headings, name))
  if answers_at.has(student_at) {
    fail Problem { message: "a question can't be called {student_column}" }
  }

  has_text = List.filled(headings.size, false)
  Columns { headings, student_at, answers_at, has_text }
}

fn find_column(headings: [Text], name: Str) -> Size {
  key = unicode.name_key(name)
  if headings.count(heading => unicode.name_key(heading) == key) > 1 {
    fail Problem { message: "more than one column is called {name}" }
  }

  headings.find_where(heading => unicode.name_key(heading) == key)
    else fail Problem { message: "no column is called {name}" }
}

fn Columns.paper_in(self, row: [Text], line: Int) -> Paper {
  answers = @answers_at.map(at => tidy(row[at]))
  Paper { line, student: unicode.trim(row[@student_at]), answers }
}

fn tidy(answer: Str) -> Text {
  unicode.trim(answer).replace("\r\n", "\n").replace("\r", "\n")
}

fn Columns.note_text_in(edit self, row: [Text]) {
  for at, cell in row {
    if not cell.is_blank() { @has_text[at] = true }
  }
}

fn Columns.unused(self) -> List<UnusedColumn> {
  var unused = List<UnusedColumn>()
  for at, heading in @headings {
    if at == @student_at or @answers_at.has(at) { continue }
    if not heading.is_blank() {
      unused.push(:named(heading))
    } else if @has_text[at] {
      unused.push(:unnamed(at + 1))
    }
  }

  unused
}

// Each question begins with a deduction for everything, or a blank answer could only get zero if
// the rubric had foreseen it.
fn assemble(papers: [Paper], sections: [Section], seed: u32) -> Exam {
  var questions = List<Question>()
  for number, section in sections {
    var deductions: List<Deduction> = [question.no_credit(section.maximum)]
    deductions.extend(section.deductions)
    texts = papers.map(paper => paper.answers[number])
    questions.push(Question.new(section.name, section.prompt, section.maximum, deductions, texts))
  }

  Exam.new(papers.map(paper => paper.student), questions, seed)
}
