// Two students, and two questions out of 5 and 3, whose deduction 1 costs 2.
fn sample() -> Exam {
  vague = Deduction { fault: "vague", cost: 2 }
  Exam.new(
    ["Ann", "Bo"],
    [
      Question.new("Q1", "", 5, [question.no_credit(5), vague], ["a1", "b1"]),
      Question.new("Q2", "", 3, [question.no_credit(3), vague], ["a2", "b2"]),
    ],
    seed: 7,
  )
}

fn with_ann_marked() -> Exam {
  var exam = sample()
  exam.apply(0, :mark(0, Set.of([1])))
  exam.apply(1, :mark(0, Set()))
  exam.apply(0, :mark(1, Set()))
  exam
}

test "only a paper that's fully marked has a total" {
  exam = with_ann_marked()
  expect exam.outcome(0) == Outcome { student: "Ann", grade: Grade { scores: [3, 3], total: 6 } }
  expect exam.outcome(1) == Outcome { student: "Bo", grade: none }
  expect exam.finished_count() == 1
}

test "a total follows a new price" {
  var exam = with_ann_marked()
  exam.apply(0, :reprice(1, 1))
  expect exam.outcome(0).grade?.total == 7
}

test "a split withholds a total until the answer has had its second look" {
  var exam = with_ann_marked()
  exam.apply(0, :split(1, Deduction { fault: "a", cost: 1 }, Deduction { fault: "b", cost: 4 }))
  expect exam.outcome(0).grade is none and exam.finished_count() == 0
  exam.apply(0, :mark(0, Set.of([2])))
  expect exam.outcome(0).grade?.total == 4
}

test "late papers wait at the end of the class list, and the saved exam knows which came together" {
  var exam = with_ann_marked()
  exam.add_papers(["Di", "Cy"], [["d1", "d2"], ["c1", ""]])
  exam.add_papers([], [])
  exam.add_papers(["Ed"], [["e1", "e2"]])

  saved = Exam.decode(exam.encode())
  expect saved.students == ["Ann", "Bo", "Di", "Cy", "Ed"] and saved.late_starts == [2, 4]
  expect saved.questions[1].answers.map(answer => answer.text) == ["a2", "b2", "d2", "", "e2"]
  expect saved.finished_count() == 1 and saved.outcome(0).grade?.total == 6
}

test "a saved exam whose late papers aren't in its class list is refused" {
  damaged = each("[0]", "[2]", "[1,1]")
  saved = sample().encode().replace(`"late_starts":[]`, `"late_starts":` + damaged)
  expect Exam.decode(saved) fails json.Error { .. }
}
