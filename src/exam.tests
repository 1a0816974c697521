// Two students, and two questions out of 5 and 3, whose deduction 1 costs 2.
fn sample() -> Exam {
  vague = Deduction { fault: "vague", cost: 2 }
  Exam.new(
    ["Ann", "Bo"],
    [
      Question.new("Q1", "", 5, [question.no_credit(5), vague], ["a1", "b1"]),
      Question.new("Q2", "", 3, [question.no_credit(3), vague], ["a2", "b2"]),
    ],
    seed: 7,
  )
}

fn with_ann_marked() -> Exam {
  var exam = sample()
  exam.apply(0, :mark(0, Set.of([1])))
  exam.apply(1, :mark(0, Set()))
  exam.apply(0, :mark(1, Set()))
  exam
}

test "only a paper that's fully marked has a total" {
  exam = with_ann_marked()
  expect exam.outcome(0) == Outcome { student: "Ann", grade: Grade { scores: [3, 3], total: 6 } }
  expect exam.outcome(1) == Outcome { student: "Bo", grade: none }
  expect exam.finished_count() == 1
}

test "a total follows a new price" {
  var exam = with_ann_marked()
  exam.apply(0, :reprice(1, 1))
  expect exam.outcome(0).grade?.total == 7
}

test "a split withholds a total until the answer has had its second look" {
  var exam = with_ann_marked()
  exam.apply(0, :split(1, Deduction { fault: "a", cost: 1 }, Deduction { fault: "b", cost: 4 }))
  expect exam.outcome(0).grade is none and exam.finished_count() == 0
  exam.apply(0, :mark(0, Set.of([2])))
  expect exam.outcome(0).grade?.total == 4
}
