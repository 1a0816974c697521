import ./answers_file
import ./rubric_file

// Zoë's paper is fully marked, and the other has one answer left.
fn sample() -> Exam {
  sections = rubric_file.parse("Q1 (5) Why?\n-1 Vague | Be exact.\n-2 Late\nQ2 (3)\n-1 Units")
  answers = "student,Q1,Q2\nZoë O'Neil,\"It\nfloats\x1b[2J\",\n=Bo,x,y"
  var exam = answers_file.parse(answers, sections, 7).exam
  exam.apply(0, :mark(0, Set.of([2, 1])))
  exam.apply(1, :mark(0, Set.of([0, 1])))
  exam.apply(0, :mark(1, Set()))
  exam
}

test "a sheet has the student's answers, deductions, comments and total" {
  expect files(sample())[0].text == """
    Zoë O'Neil
    Total: 2/8

    Q1: 2/5
    Why?
      > It
      > floats\u{fffd}[2J
      -1 Vague
         Be exact.
      -2 Late

    Q2: 0/3
      (blank)
      -3 No credit
      -1 Units
      A question never scores below zero.

    """
}

test "a paper that's partly unmarked has no sheet and no scores" {
  released = files(sample())
  expect released.map(file => file.name) == ["01-zoë-o-neil.txt", "totals.csv"]
  expect csv.rows(released[1].text, ',') == [
    ["student", "Q1", "Q2", "total"],
    ["Zoë O'Neil", "2", "0", "2"],
    ["'=Bo", "", "", "withheld"],  // The mark keeps a spreadsheet from running it.
  ]
}
