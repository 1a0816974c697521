// A question out of 5 with three answers, whose deductions cost 1, 2 and 4.
fn sample() -> Question {
  deductions = [1, 2, 4].map(cost => Deduction { fault: "fault {cost}", cost: Points(cost) })
  Question.new("Q1", "Why?", 5, deductions, ["one", "two", "three"])
}

fn Question.scores(self) -> List<Points?> { List.filled_by(@answers.size, paper => @score(paper)) }

test "an answer has no score until it's marked" {
  var question = sample()
  question.mark(1, Set())
  expect question.scores() == [none, 5, none]
}

test "deductions add up in any order, and stop at zero" {
  var question = sample()
  question.mark(0, Set.of([0, 1]))
  question.mark(1, Set.of([1, 0]))
  question.mark(2, Set.of([1, 2]))
  expect question.scores() == [2, 2, 0]
}

test "marking again replaces the deductions" {
  var question = sample()
  question.mark(0, Set.of([2]))
  question.mark(0, Set.of([0]))
  expect question.score(0) == 4
}

test "the largest costs don't overflow" {
  huge = Deduction { fault: "huge", cost: Size.largest() }
  question = Question.new("Q1", "", Size.largest(), List.filled(200, huge), [])
  expect question.score_with(Set.of(List.filled_by(200, id => id))) == 0
}
