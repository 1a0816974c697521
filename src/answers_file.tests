fn load(text: Str) -> Loaded {
  parse(text, rubric_file.parse("Q1 (4)\n-1 Vague\nQ2 (2)"), 7)
}

fn problem_in(text: Str) -> Text {
  _ = load(text) catch e { return e.message }
  "no problem"
}

test "columns are found by name, and the rest are reported" {
  loaded =
    load("\u{feff}Time,q2, Student ,Q1,\r\n9:00,b, Ann ,\"x,\r\ny\",\r\n,,,,\r\n9:05, ,Bo,z,\r\n")
  texts = loaded.exam.questions.map(part => part.answers.map(answer => answer.text))
  expect texts == [["x,\ny", "z"], ["b", ""]]
  expect loaded.exam.outcome(0).student == "Ann" and loaded.exam.outcome(1).student == "Bo"
  expect loaded.unused_columns == [:named("Time")]
}

test "semicolons and tabs separate cells too" {
  text = "student,Q1,Q2\nAnn,a,b\n".replace(",", each(";", "\t"))
  expect load(text).exam.questions[1].answers[0].text == "b"
}

test "every question begins with a deduction for no credit" {
  expect load("student,Q1,Q2\nAnn,a,b").exam.questions[0].deductions
    == [Deduction { fault: "No credit", cost: 4 }, Deduction { fault: "Vague", cost: 1 }]
}

test "mistakes are explained" {
  expect problem_in("name,Q1,Q2\nAnn,a,b") == "no column is called student"
  expect problem_in("student,Q1\nAnn,a") == "no column is called Q2"
  expect problem_in("student,Q1,Q2,q2\nAnn,a,b,c") == "more than one column is called Q2"
  expect problem_in("student,Q1,Q2\n") == "it has no students"
  expect problem_in("student,Q1,Q2\n ,a,b") == "line 2: the student has no name"
  expect problem_in("student,Q1,Q2\nAnn,a,b\nANN,c,d")
    == "line 3: there's already a student called ANN"
  expect problem_in("student,Q1,Q2\nAnn,a,b\nBo,c,d,e").contains("line 3")
}

test "a missing column is named whatever the separator is" {
  separator = each(";", "\t", "|")
  expect problem_in("name,Q1,Q2\nAnn,a,b".replace(",", separator)) == "no column is called student"
  expect problem_in("student,Q1\nAnn,a".replace(",", separator)) == "no column is called Q2"
  expect problem_in("") == "no column is called student"
}

test "the names can't be loaded as the answers to a question" {
  expect parse("student,Q1\nAnn,a", rubric_file.parse("Student (1)"), 7) fails Problem {
    message: "a question can't be called student",
  }
}

test "no text causes a panic" (text: Text) {
  _ = problem_in(text)
  _ = problem_in("student,Q1,Q2\n{text}")
}

test "answers of several lines can't be mistaken for rows with another separator" {
  code = "\"x = 1;\ny = 2;\nz = 3;\""
  expect load("student,Q1,Q2\nAnn,{code},{code}").exam.paper_count() == 1
  expect load("student;Q1;Q2\nAnn;\"a, b\nc, d\ne, f\nf, g\";b").exam.paper_count() == 1
}

table Mark  | text: Str {
  comma     | ","
  semicolon | ";"
  tab       | "\t"
  bar       | "|"
  quote     | "\""
}

// An answer that repeats a line with some punctuation in it, as code, a list or a table does.
data Written { marks: [Mark; 2], lines: Lines }
type Lines = Int where 0 <= it <= 8

fn Written.text(self) -> Text {
  List.filled(@lines, "a{@marks[0].text}b{@marks[1].text}c").join("\n")
}

test "whatever a spreadsheet's cells hold, they load as they were written" (
  first: [Written; 2],
  rest: List<[Written; 2]>,
) {
  var table = csv.Writer.for_programs(each(',', ';', '\t', '|'))
  table.write_row(["student", "Q1", "Q2"])
  papers = [first] + rest
  for at, [one, other] in papers { table.write_row(["Doe, J{at}", one.text(), other.text()]) }

  exam = load(table.take_text()).exam
  expect exam.paper_count() == papers.size
  for at, written in papers {
    expect exam.outcome(at).student == "Doe, J{at}"
    expect exam.questions.map(part => part.answers[at].text) == written.map(cell => cell.text())
  }
}

test "a paper has the line that an error in its row would give" {
  text = "student,Q1,Q2\nAnn,\"a\nb\",c\n\n,,\nBo,\"d\ne\",f\n"
  expect read_papers(text, ["Q1", "Q2"]).papers.map(paper => paper.line) == [2, 6]
  expect problem_in(text.replace("Bo", "")) == "line 6: the student has no name"
}

test "a repeated heading is refused just when its column is needed, and the message names it" {
  name = each("student", "Q1", "Q2", "Time")
  again = each(Text(name), name.upper_ascii(), " {name} ")
  wanted = if name == "Time" { "no problem" } else { "more than one column is called {name}" }
  expect problem_in("student,Q1,Q2,Time,{again}\nAnn,a,b,c,d") == wanted
  expect problem_in("{again},student,Q1,Q2,Time\nAnn,a,b,c,d") == wanted
}

test "a row with too few cells or too many is refused, even if they're empty" {
  row = each("Bo,\"c\nd\"", "Bo,c,d,", "Bo,c,d,\"e", ",,,", " ")
  expect problem_in("student,Q1,Q2\nAnn,a,b\n{row}\n")
    == "a row has a different number of cells than the header, on line 3"
}
