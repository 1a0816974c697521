import ./question { Deduction }
import ./rubric_file

// Each student's name can be spelt in two ways. An accent makes another name.
const spellings = [
  ["Ann", " ANN "],
  ["Zoë", "zoe\u{308}"],
  ["Zoe", "zoe"],
  ["Bo", "bo"],
  ["李", "李\u{a0}"],
]

table Written | cell: Str | text: Str {
  blank       | ""        | ""
  spaces      | "  "      | ""
  short       | "ice"     | "ice"
  padded      | " ice "   | "ice"
  capital     | "Ice"     | "Ice"
  long        | "ice cap" | "ice cap"
}

type Student = Int where 0 <= it <= 4
data Row { student: Student, is_respelt: Bool, answers: [Written; 2] }
data Sheet { first: Row, rest: List<Row> }

// A file can't have a student twice.
fn Sheet.rows(self) -> List<Row> {
  var rows: List<Row> = [@first]
  for row in @rest {
    if not rows.any(other => other.student == row.student) { rows.push(row) }
  }

  rows
}

fn Sheet.text(self) -> Text {
  var text = "student,Q1,Q2\n"
  for row in @rows() {
    name = spellings[row.student][if row.is_respelt { 1 } else { 0 }]
    text.add("{name},{row.answers[0].cell},{row.answers[1].cell}\n")
  }

  text
}

fn Sheet.papers(self) -> List<Paper> { answers_file.read_papers(@text(), ["Q1", "Q2"]).papers }

// Its answers may be new, marked, checked or sent back.
fn begun(sheet: Sheet, choices: [u8]) -> Exam {
  sections = rubric_file.parse("Q1 (4)\n-2 No density\nQ2 (3)\n-1 Units")
  var exam = answers_file.parse(sheet.text(), sections, 7).exam
  half = Deduction { fault: "half", cost: 1 }
  for at, choice in choices {
    paper = Int(choice) / 4 % exam.paper_count()
    exam.apply(at % 2, match choice % 4 {
      0 => :split(1, half, half)
      1 => :record_check(paper, Set())
      else => :mark(paper, Set.of([Size(choice % 2)]))
    })
  }

  exam
}

test "any update does what the rules say, and nothing when it's repeated" (
  loaded: Sheet,
  choices: List<u8>,
  later: Sheet,
) {
  before = begun(loaded, choices)
  merged = merge(before, later.papers(), may_replace: true)

  var class = loaded.rows().map(row => row.student), wanted = List<Difference>()
  var names = loaded.papers().map(paper => paper.student), refused = List<Cell>()
  var texts = loaded.rows().map(row => row.answers.map(written => Text(written.text)))
  for at, row in later.rows() {
    paper = class.find(row.student) else {
      class.push(row.student)
      names.push(later.papers()[at].student)
      texts.push(row.answers.map(written => Text(written.text)))
      wanted.push(:new_paper(at + 2))
      continue
    }

    for number, written in row.answers {
      cell = Cell { line: at + 2, question: "Q{number + 1}" }
      if written is :blank | :spaces or written.text == texts[paper][number] { continue }
      if texts[paper][number] != "" { refused.push(cell) }
      wanted.push(if refused.has(cell) { :replaced(cell) } else { :filled_in(cell) })
      texts[paper][number] = written.text
    }
  }

  after = Exam.decode(merged.exam.encode())
  expect merged.differences == wanted
  expect List.filled_by(after.paper_count(), paper => after.outcome(paper).student) == names
  for number, part in after.questions {
    expect part.deductions == before.questions[number].deductions
    for paper, answer in part.answers {
      earlier = before.questions[number].answers.get(paper)
      expect answer.text == texts[paper][number]
      if earlier?.text == answer.text {
        expect earlier == answer
      } else {
        expect answer.status is :unseen and answer.carried.is_empty()
        expect answer.check == earlier?.check
      }
    }
  }

  if refused.is_empty() {
    expect merge(before, later.papers(), may_replace: false) == merged
  } else {
    expect refusal_of(before, later.papers()) == refused
  }

  for may_replace in [false, true] {
    expect merge(after, later.papers(), may_replace) == Merged { exam: after, differences: [] }
  }
}

fn refusal_of(exam: Exam, papers: [Paper]) -> List<Cell>? {
  _ = merge(exam, papers, may_replace: false) catch e { return e.cells }
  none
}
