// A question out of 5 with three answers, whose deductions cost 1, 2 and 4.
fn sample() -> Question {
  deductions = [1, 2, 4].map(cost => Deduction { fault: "fault {cost}", cost: Points(cost) })
  Question.new("Q1", "Why?", 5, deductions, ["one", "two", "three"])
}

fn Question.scores(self) -> List<Points?> { List.filled_by(@answers.size, paper => @score(paper)) }

test "an answer has no score until it's marked" {
  var question = sample()
  question.mark(1, Set())
  expect question.scores() == [none, 5, none]
}

test "deductions add up in any order, and stop at zero" {
  var question = sample()
  question.mark(0, Set.of([0, 1]))
  question.mark(1, Set.of([1, 0]))
  question.mark(2, Set.of([1, 2]))
  expect question.scores() == [2, 2, 0]
}

test "marking again replaces the deductions" {
  var question = sample()
  question.mark(0, Set.of([2]))
  question.mark(0, Set.of([0]))
  expect question.score(0) == 4
}

test "the largest costs don't overflow" {
  huge = Deduction { fault: "huge", cost: Size.largest() }
  question = Question.new("Q1", "", Size.largest(), List.filled(200, huge), [])
  expect question.score_with(Set.of(List.filled_by(200, id => id))) == 0
}

fn marked_sample() -> Question {
  var question = sample()
  question.mark(0, Set.of([0, 1]))
  question.mark(1, Set.of([0]))
  question.mark(2, Set.of([1]))
  question
}

const half = Deduction { fault: "half", cost: 1 }

test "repricing regrades the answers that were already marked" {
  var question = marked_sample()
  question.reprice(1, 3)
  expect question.scores() == [1, 4, 2]
  question.reprice(1, 0)
  expect question.scores() == [4, 4, 5]
}

test "a split sends back only the answers that carried the deduction" {
  var question = marked_sample()
  expect question.carriers(1) == 2
  question.split(1, half, half)
  expect question.scores() == [none, 4, none]
  expect question.answers[0].carried == Set.of([0])
  expect question.answers[0].status == :sent_back(["fault 2"])
}

test "an answer that's split twice before its second look remembers both faults" {
  var question = marked_sample()
  question.split(1, half, half)
  question.split(0, question.deductions[0], half)
  expect question.answers.map(answer => answer.status)
    == [:sent_back(["fault 2", "fault 1"]), :sent_back(["fault 1"]), :sent_back(["fault 2"])]
}

test "splitting a deduction that nobody carries, or adding one, changes no score" {
  var question = marked_sample()
  question.split(2, half, half)
  question.add_deduction(half)
  expect question.scores() == [2, 4, 3] and question.deductions.size == 5
}

test "a check compares deductions and not scores, and leaves the marks alone" {
  var question = marked_sample()
  question.reprice(1, 1)
  question.record_check(0, Set.of([1, 0]))
  question.record_check(1, Set.of([1]))
  expect question.answers.map(answer => answer.check) == [:agreed, :differed, none]
  expect question.answers[1].carried == Set.of([0])
}

test "a corrected answer waits as a new one, even if it was sent back, and its check still counts" {
  var question = marked_sample()
  question.record_check(0, Set())
  if each(false, true) { question.split(1, half, half) }
  others = copy question.answers[1..]

  question.correct(0, "one, in full")
  answer = question.answers[0]
  expect answer.text == "one, in full" and answer.status is :unseen and answer.carried.is_empty()
  expect answer.check == :differed and question.answers[1..] == others
}

fn with_texts(texts: [Text]) -> Question {
  Question.new("Q1", "Which gas?", 5, sample().deductions, texts)
}

test "marks of one text agree if they have the same deductions, whatever the order or the score" {
  var question = with_texts(["CO", "CO", "CO"])
  expect question.agreed_mark(2) is none
  question.mark(0, Set.of([0, 1]))
  question.mark(1, Set.of([1, 0]))
  expect question.agreed_mark(2) == Set.of([0, 1])

  question.reprice(2, 3)
  question.mark(1, Set.of([2]))
  expect question.scores() == [2, 2, none] and question.agreed_mark(each(0..3)) is none
}

test "an agreed mark takes another paper with exactly the same text" {
  var question = with_texts(["CO", "Co", "CO.", "CO"])
  question.mark(0, Set())
  expect question.agreed_mark(3) == Set<Size>() and question.agreed_mark(each(0..3)) is none
}

test "an answer that's been sent back or corrected has no say in the agreed mark" {
  var question = with_texts(["CO", "CO", "CO"])
  question.mark(0, Set.of([0, 1]))
  question.mark(1, Set.of([2]))
  if each(false, true) { question.split(1, half, half) } else { question.correct(0, "CO2") }
  expect question.agreed_mark(2) == Set.of([2])
  question.split(2, half, half)
  expect question.agreed_mark(2) is none
}
