import ./question { Deduction }

const vague = Deduction { fault: "vague", cost: 1 }

fn class_of(size: Size) -> Question {
  Question.new("Q1", "", 5, [vague], List.filled_by(size, paper => "answer {paper}"))
}

test "each question has its own order, which is the same in every sitting" {
  part = class_of(90)
  order = Queue.new(part, 7, 0).order
  expect not order.is_sorted()
  expect order == Queue.new(part, 7, 0).order
  expect order != Queue.new(part, 7, 1).order and order != Queue.new(part, 8, 0).order
}

test "an answer that was skipped comes up at the end" {
  var part = class_of(3)
  queue = Queue.new(part, 7, 0)
  part.mark(queue.order[1], Set())
  expect queue.next(part, 1) == 2
  part.mark(queue.order[2], Set())
  expect queue.next(part, 2) == 0
  part.mark(queue.order[0], Set())
  expect queue.next(part, 0) is none
}

test "an answer that was sent back comes before the new ones" {
  var part = class_of(4)
  queue = Queue.new(part, 7, 0)
  part.mark(queue.order[0], Set())
  part.mark(queue.order[1], Set.of([0]))
  part.split(0, vague, vague)
  expect queue.next(part, 2) == 1
}
