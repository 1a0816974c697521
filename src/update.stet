// Compares a later answers file with an exam, and works out the exam that has both.
import ./answers_file { Paper }
import ./exam { Exam }

// An answer in the file, by its line and its question's name.
pub data Cell { line: Int, question: Text }

pub fn Cell.label(self) -> Text { "line {@line}, {@question}" }

// These are printed, so they hold no names or answers.
pub type Difference = new_paper(line: Int) | filled_in(Cell) | replaced(Cell)

// `differences` are in the order of the file's rows, and then of the exam's questions.
pub data Merged { exam: Exam, differences: List<Difference> }

// Every answer that would have been replaced.
pub data Refusal { cells: List<Cell> }

pub fn merge(before: Exam, papers: [Paper], may_replace: Bool) -> Merged {
  require every paper in papers { paper.answers.size == before.questions.size }
  claim if succeeds { exam.is_updated(before, result.exam, may_replace) }
  claim if may_replace { succeeds }

  // No student gets a mark for words that the teacher hasn't confirmed.
  claim if succeeds {
    every number, part in result.exam.questions {
      every paper, answer in part.answers {
        if answer.is_marked() {
          before.questions[number].answers.get(paper) is some(confirmed)
            and identical(answer, confirmed)
        }
      }
    }
  }

  rows = before.rows_of(papers.map(paper => paper.student))
  var merged = Merged { exam: before, differences: [] }, late = List<Paper>()
  for at, paper in papers {
    invariant merged.corrects(before)

    if rows[at] is some(row) {
      merged.correct_paper(before, row, paper)
    } else {
      late.push(paper)
      merged.differences.push(:new_paper(paper.line))
    }
  }

  cells = merged.replaced_cells()
  if not may_replace and not cells.is_empty() { fail Refusal { cells } }

  merged.exam.add_papers(late.map(paper => paper.student), late.map(paper => paper.answers))
  merged
}

// It has replaced no answer unless its differences say so.
spec fn Merged.corrects(self, before: Exam) -> Bool {
  has_replaced = @differences.any(difference => difference is :replaced(_))
  exam.is_updated(before, @exam, may_replace: has_replaced)
}

fn Merged.correct_paper(edit self, before: Exam, row: Size, paper: Paper) {
  proved require @corrects(before)
  claim @corrects(before)

  for number, text in paper.answers {
    invariant @corrects(before)

    part = before.questions[number]
    stored = part.answers[row].text
    if text.is_empty() or text == stored { continue }

    cell = Cell { line: paper.line, question: part.name }
    @differences.push(if stored.is_empty() { :filled_in(cell) } else { :replaced(cell) })
    @exam.correct(number, row, text)
  }
}

fn Merged.replaced_cells(self) -> List<Cell> {
  @differences.filter_map(difference => if difference is :replaced(cell) { cell } else { none })
}

// What to print, given how many feedback files the update removed.
pub fn report(differences: [Difference], removed: Size) -> Text {
  if differences.is_empty() { return "Nothing to update." }

  lines = differences.map(difference => match difference {
    :new_paper(line) => "line {line}: new paper\n"
    :filled_in(cell) => "{cell.label()}: filled in\n"
    :replaced(cell) => "{cell.label()}: replaced\n"
  })

  added = differences.count(difference => difference is :new_paper(_))
  filled_in = differences.count(difference => difference is :filled_in(_))
  replaced = differences.count(difference => difference is :replaced(_))
  counts = "Added: {added}. Filled in: {filled_in}. Replaced: {replaced}."
  "{lines.join("")}{counts} Feedback files removed: {removed}."
}
