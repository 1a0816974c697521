import ./question { Deduction }

const vague = Deduction { fault: "vague", cost: 1 }

fn class_of(size: Size) -> Question {
  Question.new("Q1", "", 5, [vague], List.filled_by(size, paper => "answer {paper}"))
}

test "each question has its own order, which is the same in every sitting" {
  part = class_of(90)
  order = Queue.new(part, 7, 0, []).order
  expect not order.is_sorted()
  expect order == Queue.new(part, 7, 0, []).order
  expect order != Queue.new(part, 7, 1, []).order and order != Queue.new(part, 8, 0, []).order
}

test "an answer that was skipped comes up at the end" {
  var part = class_of(3)
  queue = Queue.new(part, 7, 0, [])
  part.mark(queue.order[1], Set())
  expect queue.next(part, 1) == 2
  part.mark(queue.order[2], Set())
  expect queue.next(part, 2) == 0
  part.mark(queue.order[0], Set())
  expect queue.next(part, 0) is none
}

test "an answer that was sent back comes before the new ones" {
  var part = class_of(4)
  queue = Queue.new(part, 7, 0, [])
  part.mark(queue.order[0], Set())
  part.mark(queue.order[1], Set.of([0]))
  part.split(0, vague, vague)
  expect queue.next(part, 2) == 1
}

test "a class of ninety has three checks of different answers, long after each was marked" (
  seed: Int,
) {
  queue = Queue.new(class_of(90), seed, 0, [])
  expect queue.checks.size == 3 and Set.of(queue.checks.values()).size == 3
  for position, paper in queue.checks {
    expect 45 <= position < 90 and queue.order[..30].has(paper)
  }
}

test "a tiny class has one check or none, and a blank answer is never one" {
  expect [0, 1, 2, 3, 30, 31].map(size => Queue.new(class_of(Size(size)), 7, 0, []).checks.size)
    == [0, 0, 0, 1, 1, 2]
  blanks = Question.new("Q1", "", 5, [vague], List.filled(90, Text()))
  expect Queue.new(blanks, 7, 0, []).checks.is_empty()
}

test "a check is due once, and only while its answer has a mark to compare with" {
  var part = class_of(3)
  queue = Queue.new(part, 7, 0, [])
  paper = queue.order[0]
  expect queue.check_at(part, 2) is none
  part.mark(paper, Set.of([0]))
  expect queue.check_at(part, 2) == paper and queue.check_at(part, 1) is none
  part.split(0, vague, vague)
  expect queue.check_at(part, 2) is none
  part.mark(paper, Set())
  expect queue.check_at(part, 2) == paper
  part.record_check(paper, Set())
  expect queue.check_at(part, 2) is none
}

// The order isn't saved, so any change to how it's drawn would renumber exams that have been begun.
test "the order and the checks are those that earlier versions gave" {
  written = Queue.new(class_of(31), 7, 0, [])
  expect written.checks == Map.of_pairs([(18, 10), (16, 4)])
  expect written.order == [
    10, 19, 4, 16, 18, 0, 5, 12, 25, 13, 20, 28, 23, 6, 30, 29, 7, 15, 17, 14, 11, 3, 9, 2, 1, 22,
    26, 27, 24, 8, 21,
  ]

  texts = List.filled_by(31, paper => "a".repeat(paper % 3))
  with_blanks = Queue.new(Question.new("Q2", "", 5, [vague], texts), 7, 1, [])
  expect with_blanks.checks == Map.of_pairs([(27, 1), (19, 4)])
  expect with_blanks.order == [
    9, 6, 27, 20, 24, 0, 1, 4, 2, 10, 13, 3, 23, 30, 18, 16, 12, 21, 7, 19, 8, 29, 11, 26, 14, 25,
    28, 5, 15, 17, 22,
  ]
}

type ClassSize = Int where 1 <= it <= 70
type LateClasses = List<ClassSize> where it.size <= 4

test "late papers take the next numbers, and get the checks that a class of their size would" (
  seed: u32,
  loaded: ClassSize,
  late: LateClasses,
) {
  var before = Queue.new(class_of(loaded), seed, 0, []), starts = List<Size>()
  for size in late {
    start = before.order.size
    starts.push(start)
    after = Queue.new(class_of(start + size), seed, 0, starts)
    expect after.order[..start] == before.order
    expect after.order[start..].sorted() == List.filled_by(size, offset => Size(start + offset))

    expect before.checks.all((position, paper) => after.checks.get(position) == paper)
    expect after.checks.size - before.checks.size == if size < 3 { 0 } else { size.ceil_div(30) }
    for position, paper in after.checks {
      if before.checks.has(position) { continue }
      expect start + size - size / 2 <= position < start + size
      expect after.order[start..start + size / 3].has(paper)
    }

    before = after
  }
}

test "late papers are shuffled anew for each question and each update" {
  orders = [0, 1].map(number => Queue.new(class_of(60), 7, Size(number), [20, 40]).order)
  shuffles = orders.flat_map(order => order.chunks(20).map(papers => papers.map(it => it % 20)))
  expect Set.of(shuffles).size == 6 and not shuffles.any(papers => papers.is_sorted())
}

test "filling in and replacing answers moves no answer and no check" (
  seed: u32,
  is_blank: [Bool; 40],
  corrected: List<u8>,
) {
  var part = Question.new("Q1", "", 5, [vague], is_blank.map(it => Text(if it { "" } else { "a" })))
  before = Queue.new(part, seed, 0, [31])
  for text in ["once", "twice"] {
    for paper in corrected { part.correct(paper % 40, text) }
    expect Queue.new(part, seed, 0, [31]) == before
  }
}

test "a check that's still to come survives a correction of either answer" {
  var part = class_of(3)
  queue = Queue.new(part, 7, 0, [])
  part.mark(queue.order[0], Set())
  part.correct(queue.order[2], "other")
  expect queue.check_at(part, 2) == queue.order[0]
  part.correct(queue.order[0], "another")
  expect queue.check_at(part, 2) is none
  part.mark(queue.order[0], Set())
  expect queue.check_at(part, 2) == queue.order[0]
}

test "a check that was left out doesn't come back when the answer in its place is corrected" {
  var part = class_of(3)
  queue = Queue.new(part, 7, 0, [])
  for paper in reverse queue.order { part.mark(paper, Set()) }
  for text in ["once", "twice"] {
    part.correct(queue.order[2], text)
    expect queue.check_at(part, 2) is none
  }
}
