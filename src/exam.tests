// Two students, and two questions out of 5 and 3, each with one deduction that costs 2.
fn sample() -> Exam {
  deductions = [Deduction { fault: "vague", cost: 2 }]
  Exam.new(
    ["Ann", "Bo"],
    [
      Question.new("Q1", "", 5, deductions, ["a1", "b1"]),
      Question.new("Q2", "", 3, deductions, ["a2", "b2"]),
    ],
    seed: 7,
  )
}

fn with_ann_marked() -> Exam {
  var exam = sample()
  exam.apply(0, :mark(0, Set.of([0])))
  exam.apply(1, :mark(0, Set()))
  exam.apply(0, :mark(1, Set()))
  exam
}

test "only a paper that's fully marked has a total" {
  exam = with_ann_marked()
  expect exam.outcome(0) == Outcome { student: "Ann", grade: Grade { scores: [3, 3], total: 6 } }
  expect exam.outcome(1) == Outcome { student: "Bo", grade: none }
  expect exam.finished_count() == 1
}

test "a total follows a new price" {
  var exam = with_ann_marked()
  exam.apply(0, :reprice(0, 1))
  expect exam.outcome(0).grade?.total == 7
}

test "a split withholds a total until the answer has had its second look" {
  var exam = with_ann_marked()
  exam.apply(0, :split(0, Deduction { fault: "a", cost: 1 }, Deduction { fault: "b", cost: 4 }))
  expect exam.outcome(0).grade is none and exam.finished_count() == 0
  exam.apply(0, :mark(0, Set.of([1])))
  expect exam.outcome(0).grade?.total == 4
}
