// One question: its deductions, the class's answers to it, and how those are scored. It holds no
// names. A paper is known by its row in the class list, and a deduction by its place in the rubric.
import json { Json }
import unicode

pub type Points = Size

pub fn parse_points(text: Str) -> Points? { Points.of(try unicode.trim(text).parse_digits(10)) }

// `fault` is the short name that the teacher picks it by, and `comment` is for the student.
pub data Deduction { fault: Text, cost: Points, comment: Text = "" }

// The deduction that every question begins with.
pub const no_credit_id: Size = 0
const no_credit_fault = "No credit"

pub fn no_credit(maximum: Points) -> Deduction {
  Deduction { fault: no_credit_fault, cost: maximum }
}

// `sent_back` holds the faults that the answer carried before they were split.
pub type Status = unseen | sent_back(List<Text>) | marked

// Whether an answer got the same deductions when it came back as a consistency check.
pub type Check = agreed | differed

// What the queue has to remember of an answer that updates have corrected, so that they don't
// change which checks are due.
pub data Past { was_blank: Bool = false, was_confirmed: Bool = false }

// An answer stores its deductions and never its score, so a score can't be out of date.
pub data Answer {
  text: Text,
  carried: Set<Size> = Set(),
  status: Status = :unseen,
  check: Check? = none,
  past: Past? = none,
}

pub fn Answer.is_marked(self) -> Bool { @status is :marked }

pub fn Answer.is_waiting_blank(self) -> Bool { @text.is_empty() and not @is_marked() }

pub fn Answer.began_blank(self) -> Bool { @text.is_empty() or @past?.was_blank == true }

// Whether this text or an earlier one has ever had a mark.
pub fn Answer.was_ever_confirmed(self) -> Bool {
  @status is not :unseen or @past?.was_confirmed == true
}

// There's nothing to such an answer but its text.
pub spec fn is_new(answer: Answer) -> Bool {
  answer.status is :unseen
    and answer.carried.is_empty()
    and answer.check is none
    and answer.past is none
}

pub type Question {
  pub readonly name: Text,
  pub readonly prompt: Text,
  pub readonly maximum: Points,
  pub readonly deductions: List<Deduction>,
  pub readonly answers: List<Answer>,
}
  // Every deduction that an answer carries is in the rubric.
  claim every answer in @answers {
    every id in answer.carried { id < @deductions.size }
  }

pub Question is Json

pub fn Question.new(
  name: Str,
  prompt: Str,
  maximum: Points,
  deductions: [Deduction],
  texts: [Text],
) -> Question {
  claim result.maximum == maximum and result.deductions == deductions
  claim result.answers.size == texts.size
  claim every paper, answer in result.answers { is_new(answer) and answer.text == texts[paper] }

  Question { name, prompt, maximum, deductions, answers: texts.map(text => Answer { text }) }
}

pub fn Question.offers_no_credit(self) -> Bool {
  @deductions.get(no_credit_id) is some(first)
    and first.fault == no_credit_fault
    and first.cost == @maximum
}

pub fn Question.waiting_count(self) -> Size { @answers.count(answer => not answer.is_marked()) }

pub fn Question.sent_back_count(self) -> Size {
  @answers.count(answer => answer.status is :sent_back(_))
}

// The cost of those of the first `count` deductions that are carried.
pub spec fn cost_of(deductions: [Deduction], carried: Set<Size>, count: Int) -> Int {
  claim result >= 0
  claim if 0 < count <= deductions.size and carried.has(0) { result >= deductions[0].cost }

  if not 0 < count <= deductions.size { return 0 }
  last = if carried.has(count - 1) { deductions[count - 1].cost } else { 0 }
  cost_of(deductions, carried, count - 1) + last
}

pub spec fn Question.deserved(self, carried: Set<Size>) -> Int {
  max(@maximum - cost_of(@deductions, carried, @deductions.size), 0)
}

// The score of any answer that carries these deductions, at today's prices.
pub fn Question.score_with(self, carried: Set<Size>) -> Points {
  claim result == @deserved(carried)
  claim 0 <= result <= @maximum

  var left = @maximum
  for id, deduction in @deductions {
    if carried.has(id) { left = max(left - deduction.cost, 0) }
  }

  left
}

// Returns none while the answer is waiting to be marked.
pub fn Question.score(self, paper: Size) -> Points? {
  require paper < @answers.size
  claim (result is not none) == @answers[paper].is_marked()
  claim if result is some(score) { score == @deserved(@answers[paper].carried) }

  answer = @answers[paper]
  if answer.is_marked() { @score_with(answer.carried) } else { none }
}

// It makes no difference who wrote an answer, or in which order its deductions were attached.
pub proof fn same_deductions_same_score(question: Question, one: Size, other: Size) {
  require one < question.answers.size, other < question.answers.size
  require question.answers[one].is_marked(), question.answers[other].is_marked()
  require question.answers[one].carried == question.answers[other].carried
  claim question.score(one) == question.score(other)
}

// Nobody loses to a classmate who made all of the same mistakes and more.
pub proof fn more_faults_never_score_higher(question: Question, fewer: Set<Size>, more: Set<Size>) {
  require every id in fewer { more.has(id) }
  claim question.score_with(more) <= question.score_with(fewer)
}

// Every marked answer with this text has just these deductions.
spec fn Question.agrees_on(self, text: Str, mark: Set<Size>) -> Bool {
  every answer in @answers {
    if answer.status is :marked and answer.text == text { answer.carried == mark }
  }
}

// `source` is another paper with the same text, whose mark all of the others with that text share.
spec fn Question.can_copy(self, paper: Int, source: Int) -> Bool {
  source != paper
    and @answers.get(paper) is some(answer)
    and @answers.get(source) is some(earlier)
    and earlier.status is :marked
    and earlier.text == answer.text
    and @agrees_on(answer.text, earlier.carried)
}

// There's a mark exactly when there's a paper to copy from, and then it's that paper's.
pub spec fn Question.is_agreed_mark(self, paper: Int, mark: Set<Size>?) -> Bool {
  (mark is not none) == (any source in 0..@answers.size { @can_copy(paper, source) })
    and every source, answer in @answers {
      if @can_copy(paper, source) { mark == answer.carried }
    }
}

// The deductions that every marked answer with this paper's text has. Returns none if they differ,
// or if no other paper has such an answer.
pub fn Question.agreed_mark(self, paper: Size) -> Set<Size>? {
  require paper < @answers.size
  claim @is_agreed_mark(paper, result)

  text = @answers[paper].text
  for source, earlier in @answers {
    if source == paper or not earlier.is_marked() or earlier.text != text { continue }
    differs = @answers.any(answer => {
      answer.is_marked() and answer.text == text and answer.carried != earlier.carried
    })

    prove @can_copy(paper, source) == not differs
    return if differs { none } else { earlier.carried }
  }

  none
}

// What each change does is a relation between the question before it and after, so that
// `Exam.apply` can claim the same.

pub spec fn is_mark(before: Question, after: Question, paper: Size, carried: Set<Size>) -> Bool {
  changes_one_answer(before, after, paper) and identical(after.answers[paper], Answer {
    ..before.answers[paper],
    carried,
    status: :marked,
  })
}

spec fn changes_one_answer(before: Question, after: Question, paper: Size) -> Bool {
  keeps_heading(before, after)
    and after.deductions == before.deductions
    and paper < before.answers.size
    and after.answers.size == before.answers.size
    and every other, answer in before.answers {
      if other != paper { identical(after.answers[other], answer) }
    }
}

spec fn keeps_heading(before: Question, after: Question) -> Bool {
  after.name == before.name and after.prompt == before.prompt and after.maximum == before.maximum
}

pub fn Question.mark(edit self, paper: Size, carried: Set<Size>) {
  require paper < @answers.size
  require every id in carried { id < @deductions.size }
  claim is_mark(old self, self, paper, carried)

  @answers[paper].carried = carried
  @answers[paper].status = :marked
}

pub spec fn is_check_recorded(
  before: Question,
  after: Question,
  paper: Size,
  carried: Set<Size>,
) -> Bool {
  if not changes_one_answer(before, after, paper) { return false }
  first = before.answers[paper]
  is_same = every id: Size { first.carried.has(id) == carried.has(id) }
  identical(after.answers[paper], Answer {
    ..first,
    check: if is_same { :agreed } else { :differed },
  })
}

// Notes how a consistency check went. It changes no mark, even if the deductions differ.
pub fn Question.record_check(edit self, paper: Size, carried: Set<Size>) {
  require paper < @answers.size
  claim is_check_recorded(old self, self, paper, carried)

  edit answer = @answers[paper]
  answer.check = if carried == answer.carried { :agreed } else { :differed }
}

// How many answers carry this deduction.
pub fn Question.carriers(self, id: Size) -> Size {
  @answers.count(answer => answer.carried.has(id))
}

pub spec fn is_reprice(before: Question, after: Question, id: Size, cost: Points) -> Bool {
  keeps_heading(before, after)
    and identical(after.answers, before.answers)
    and after.deductions.size == before.deductions.size
    and keeps_other_deductions(before, after, id)
    and after.deductions[id] == Deduction { ..before.deductions[id], cost }
}

spec fn keeps_other_deductions(before: Question, after: Question, id: Size) -> Bool {
  id < before.deductions.size <= after.deductions.size
    and every other, deduction in before.deductions {
      if other != id { after.deductions[other] == deduction }
    }
}

// Every answer that carries the deduction is regraded by this, and stays marked.
pub fn Question.reprice(edit self, id: Size, cost: Points) {
  require id < @deductions.size, id != no_credit_id
  claim is_reprice(old self, self, id, cost)

  @deductions[id].cost = cost
}

pub spec fn is_addition(before: Question, after: Question, deduction: Deduction) -> Bool {
  keeps_heading(before, after)
    and identical(after.answers, before.answers)
    and after.deductions == before.deductions + [deduction]
}

pub fn Question.add_deduction(edit self, deduction: Deduction) {
  claim is_addition(old self, self, deduction)

  @deductions.push(deduction)
}

// Exactly the answers that carried it are sent back, and they keep their other deductions.
pub spec fn is_split(
  before: Question,
  after: Question,
  id: Size,
  first: Deduction,
  second: Deduction,
) -> Bool {
  keeps_heading(before, after)
    and after.deductions.size == before.deductions.size + 1
    and keeps_other_deductions(before, after, id)
    and after.deductions[id] == first
    and after.deductions.last() == second
    and after.answers.size == before.answers.size
    and every paper, answer in before.answers {
      if answer.carried.has(id) {
        is_sent_back_without(id, answer, after.answers[paper])
      } else {
        identical(after.answers[paper], answer)
      }
    }
}

// The first half takes the old deduction's place and the second goes last, so that no other
// deduction changes its key. "No credit" is its own first half.
pub fn Question.split(edit self, id: Size, first: Deduction, second: Deduction) {
  require id < @deductions.size, id != no_credit_id or first == @deductions[id]
  claim is_split(old self, self, id, first, second)

  // Nobody is charged for either half until the teacher has chosen it for them.
  claim every answer in @answers {
    not answer.carried.has(id) and not answer.carried.has(@deductions.size - 1)
  }

  fault = @deductions[id].fault
  for edit answer in @answers {
    if answer.carried.has(id) { answer.send_back(id, fault) }
  }

  @deductions[id] = first
  @deductions.push(second)
}

spec fn is_sent_back_without(id: Size, before: Answer, after: Answer) -> Bool {
  after.status is :sent_back(_)
    and after.text == before.text
    and after.check == before.check
    and every other: Size {
      after.carried.has(other) == (other != id and before.carried.has(other))
    }
}

fn Answer.send_back(edit self, id: Size, fault: Str) {
  var faults: List<Text> = if @status is :sent_back(earlier) { earlier } else { [] }
  faults.push(fault)
  @status = :sent_back(faults)
  _ = @carried.swap_remove(id)
}

// What an update may do to a question. An answer either stays just as it was, or has other text,
// which isn't blank, and waits with no deductions. The answers that it adds wait in the same way.
pub spec fn is_updated(before: Question, after: Question, may_replace: Bool) -> Bool {
  keeps_heading(before, after)
    and after.deductions == before.deductions
    and after.answers.size >= before.answers.size
    and every paper, now in after.answers {
      is_waiting = now.status is :unseen and now.carried.is_empty()
      if paper >= before.answers.size {
        is_waiting
      } else {
        was = before.answers[paper]
        identical(now, was)
          or (is_waiting
            and now.text != was.text
            and not now.text.is_empty()
            and now.check == was.check
            and (may_replace or was.text.is_empty()))
      }
    }
}

pub spec fn is_extended(before: Question, after: Question) -> Bool {
  keeps_heading(before, after)
    and after.deductions == before.deductions
    and after.answers.size >= before.answers.size
    and every paper, now in after.answers {
      if paper < before.answers.size { identical(now, before.answers[paper]) } else { is_new(now) }
    }
}

// Adds the answers of papers that came late.
pub fn Question.add_answers(edit self, texts: [Text]) {
  claim is_extended(old self, self)
  claim @answers.size == (old @answers).size + texts.size

  @answers.append(texts.map(text => Answer { text }))
}

// The answer waits as a new one, with this text. A check that it has had stays counted.
pub fn Question.correct(edit self, paper: Size, text: Str) {
  require paper < @answers.size, not text.is_empty()
  claim changes_one_answer(old self, self, paper) and @answers[paper].text == text

  before = @answers[paper]
  past = Past { was_blank: before.began_blank(), was_confirmed: before.was_ever_confirmed() }
  @answers[paper] = Answer { text, check: before.check, past }
}

// Earlier versions let "No credit" be repriced or replaced. What they left under its key moves to
// the next free one, and the answers that carried it still do.
pub fn Question.restore_no_credit(edit self) {
  require @deductions.size > 0
  claim @offers_no_credit() and @answers.size == (old @answers).size
  claim if (old self).offers_no_credit() { identical(self, old self) }

  // Nobody's score changes, and nobody is sent back.
  claim every paper, before in old @answers {
    after = @answers[paper]
    after.status == before.status
      and @deserved(after.carried) == (old self).deserved(before.carried)
  }

  if @offers_no_credit() { return }

  moved_id = @deductions.size
  @deductions.push(replace(edit @deductions[no_credit_id], no_credit(@maximum)))
  for edit answer in @answers {
    if answer.carried.has(no_credit_id) {
      _ = answer.carried.swap_remove(no_credit_id)
      answer.carried.add(moved_id)
    }
  }
}
