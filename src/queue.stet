// The order in which one question's answers come up, and which of them return as consistency
// checks. Both follow from the exam's seed and from which papers joined it together, so they aren't
// saved, and are the same in every sitting.
import random
import ./question { Question }

const answers_per_check = 30

// `order` has the paper at each position. `checks` has the paper that's slipped in before the
// answer at a position.
pub type Queue { pub readonly order: List<Size>, checks: Map<Size, Size> }
  // Every paper comes up.
  claim every paper in 0..@order.size { @order.has(paper) }
  claim every paper in @order { paper < @order.size }

// Each question has its own order, so that a position gives away neither the class list nor who
// wrote an earlier answer. Each update's papers are queued as a class of their own, after the rest,
// so that they move no earlier answer or check.
pub fn Queue.new(part: Question, seed: Int, number: Size, late_starts: [Size]) -> Queue {
  claim result.order.size == part.answers.size

  var queue = Queue { order: [], checks: Map() }
  for start in late_starts { queue.extend_to(start, part, seed, number) }
  queue.extend_to(part.answers.size, part, seed, number)
  queue
}

// Adds the papers before `end` that it doesn't have yet, as one class.
fn Queue.extend_to(edit self, end: Size, part: Question, seed: Int, number: Size) {
  require @order.size <= end

  // An exam's seed has 32 bits, so each class gets a seed of its own, and the first keeps the
  // exam's.
  start = @order.size
  var rng = random.stream(i128(seed) + (i128(start) << 32), number)
  var papers: List<Size> = List.filled_by(end - start, offset => start + offset)
  rng.shuffle(edit papers)

  for position, paper in plan_checks(part, papers, edit rng) { @checks[start + position] = paper }
  @order.extend(papers)
}

// Answers from the first third return in the second half, when they've had time to be forgotten.
// A blank one would test nothing, and counting it once it's filled in would draw other checks.
fn plan_checks(part: Question, order: [Size], edit rng: random.Rng) -> Map<Size, Size> {
  early = order[..order.size / 3].filter(paper => not part.answers[paper].began_blank())
  papers = rng.sample(early, order.size.ceil_div(answers_per_check))
  late: List<Size> = List.filled_by(order.size / 2, from_end => order.size - 1 - from_end)

  var checks = Map<Size, Size>()
  for index, position in rng.sample(late, papers.size) { checks[position] = papers[index] }
  checks
}

// Returns the paper to show at this position in place of a new answer, if a check is due there.
pub fn Queue.check_at(self, part: Question, position: Size) -> Size? {
  require position < @order.size, @order.size == part.answers.size

  // A check has a mark to compare with, comes once, and only stands where a new answer would.
  claim if result is some(checked) {
    part.answers[checked].is_marked()
      and part.answers[checked].check is none
      and part.answers[@order[position]].status is :unseen
  }

  // A check's turn is over once the answer there is confirmed, even if an update reopens that.
  paper = try @checks.get(position)
  earlier = part.answers[paper]
  is_due = earlier.is_marked()
    and earlier.check is none
    and not part.answers[@order[position]].was_ever_confirmed()
  if is_due { paper } else { none }
}

// Leaves out the check at this position, for as long as this queue lasts.
pub fn Queue.drop_check(edit self, position: Size) { _ = @checks.swap_remove(position) }

// Returns the position to mark next, looking from `start` and then from the top. Answers that were
// sent back come first, while the new distinction is fresh in the teacher's mind.
pub fn Queue.next(self, part: Question, start: Size) -> Size? {
  require start <= @order.size, @order.size == part.answers.size
  claim (result is none) == every answer in part.answers { answer.is_marked() }
  claim if result is some(position) { not part.answers[@order[position]].is_marked() }

  @find_from(start, paper => part.answers[paper].status is :sent_back(_))
    else @find_from(start, paper => not part.answers[paper].is_marked())
}

fn Queue.find_from(self, start: Size, is_wanted: fn(Size) -> Bool) -> Size? {
  require start <= @order.size

  for position in start..@order.size {
    if is_wanted(@order[position]) { return position }
  }

  @order.find_where(is_wanted)
}
