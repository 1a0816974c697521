// The order in which one question's answers come up. It follows from the exam's seed, so it isn't
// saved, and is the same in every sitting.
import random
import ./question { Question }

// `order` has the paper at each position.
pub type Queue { pub readonly order: List<Size> }
  // Every paper comes up.
  claim every paper in 0..@order.size { @order.has(paper) }
  claim every paper in @order { paper < @order.size }

// Each question has its own order, so that a position gives away neither the class list nor who
// wrote an earlier answer.
pub fn Queue.new(part: Question, seed: Int, number: Size) -> Queue {
  claim result.order.size == part.answers.size

  var rng = random.stream(seed, number)
  var order: List<Size> = List.filled_by(part.answers.size, paper => paper)
  rng.shuffle(edit order)
  Queue { order }
}

// Returns the position to mark next, looking from `start` and then from the top. Answers that were
// sent back come first, while the new distinction is fresh in the teacher's mind.
pub fn Queue.next(self, part: Question, start: Size) -> Size? {
  require start <= @order.size, @order.size == part.answers.size
  claim (result is none) == every answer in part.answers { answer.is_marked() }
  claim if result is some(position) { not part.answers[@order[position]].is_marked() }

  @find_from(start, paper => part.answers[paper].status is :sent_back(_))
    else @find_from(start, paper => not part.answers[paper].is_marked())
}

fn Queue.find_from(self, start: Size, is_wanted: fn(Size) -> Bool) -> Size? {
  require start <= @order.size

  for position in start..@order.size {
    if is_wanted(@order[position]) { return position }
  }

  @order.find_where(is_wanted)
}
