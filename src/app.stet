// The state of the interface, and what the teacher can do to it. It knows nothing about keys, the
// screen or the disk.
import ./exam { Change, Exam }
import ./form { Fields, FirstHalf, Form }
import ./question { Answer, Question, no_credit_id }
import ./queue { Queue }

// `comparing` follows a consistency check that differed from this paper's mark.
pub type Screen = overview | marking | comparing(paper: Size)

data Place { number: Size, position: Size }

// Whose answer is on the screen, and whether it's a check that's passing for a new answer.
data OnScreen { paper: Size, is_check: Bool }

pub type App {
  pub readonly exam: Exam,
  // Counts the changes to `exam`.
  pub readonly revision: Int = 0,
  queues: List<Queue>,
  pub readonly screen: Screen = :overview,
  // The question that's being marked, or is selected in the overview.
  pub readonly number: Size = 0,
  // How far along that question's queue the answer on the screen is.
  pub readonly position: Size = 0,
  // The deductions that are ticked. They don't count until they're confirmed.
  pub readonly ticked: Set<Size> = Set(),
  // The mark that the answer on the screen copied as it opened, from others with the same text.
  pub readonly copied: Set<Size>? = none,
  pub readonly selected_deduction: Size = 0,
  // The answers that were confirmed in this sitting, the latest last.
  trail: List<Place> = [],
  pub form: Form? = none,
  // Why the form was last refused.
  pub readonly form_problem: Text = "",
  // What she's told until her next key.
  pub readonly notice: Text = "",
}
  // Whatever the teacher does, key 0 is "No credit" and costs the question's maximum.
  claim every part in @exam.questions { part.offers_no_credit() }

// The exam never changes without a new revision, which is what gets it saved.
pub spec fn App.follows(self, earlier: App) -> Bool {
  @revision >= earlier.revision
    and if @revision == earlier.revision { identical(@exam, earlier.exam) }
}

pub fn App.new(take exam: Exam) -> App {
  require every part in exam.questions { part.offers_no_credit() }

  queues = List.filled_by(exam.questions.size, number => {
    Queue.new(exam.questions[number], exam.seed, number, exam.late_starts)
  })

  var app = App { exam, queues }
  app.select_unfinished_question()
  app
}

pub fn App.notify(edit self, take notice: Text) { @notice = notice }

pub fn App.clear_notice(edit self) { @notice.clear() }

pub fn App.question(self) -> read Question { @exam.questions[@number] }

// Only this asks the queue whether a check is due. It's private, so that the view can't.
fn App.shown(self) -> OnScreen {
  claim if @screen is :comparing(paper) { result.paper == paper and not result.is_check }
  claim if @screen is :marking {
    match @queues[@number].check_at(@question(), @position) {
      some(checked) => result.is_check and result.paper == checked
      none => not result.is_check and result.paper == @queues[@number].order[@position]
    }
  }

  if @screen is :comparing(paper) { return OnScreen { paper, is_check: false } }
  queue = @queues[@number]
  check = queue.check_at(@question(), @position)
  OnScreen { paper: check else queue.order[@position], is_check: check is not none }
}

// The answer on the screen. A check is passed off as a new answer here, so the view has nothing to
// give it away by.
pub fn App.answer(self) -> Answer {
  claim result.text == @question().answers[@shown().paper].text
  claim if @shown().is_check {
    question.is_new(result)
  } else {
    identical(result, @question().answers[@shown().paper])
  }

  shown = @shown()
  answer = @question().answers[shown.paper]
  if shown.is_check { Answer { text: answer.text } } else { answer }
}

fn App.position_of(self, paper: Size) -> Size {
  @queues[@number].order.find(paper) else panic("every paper is in the queue")
}

fn App.apply(edit self, change: Change) {
  @exam.apply(@number, change)
  @revision += 1
}

// Moving about

pub fn App.select_question(edit self, number: Size) { @number = number }

fn App.select_unfinished_question(edit self) {
  @number = @exam.questions.find_where(part => part.waiting_count() > 0) else @number
}

pub fn App.open_question(edit self) { @go_to(@queues[@number].next(@question(), 0) else 0) }

pub fn App.close_question(edit self) { @screen = :overview }

fn App.go_to(edit self, position: Size) {
  claim @screen is :marking and @position == position and identical(@exam, old @exam)

  // A new answer or a check copies the mark of its text, and no other answer copies anything.
  claim if @shown().is_check or @question().answers[@shown().paper].status is :unseen {
    @question().is_agreed_mark(@shown().paper, @copied)
  } else {
    @copied is none
  }

  // An answer opens with what it copied. If that's nothing, it has its own deductions ticked, and a
  // check has none of them.
  claim @shows_opening_ticks()

  // Enter on copied ticks never gives two students different deductions for the same words.
  claim if @copied is not none {
    text = @question().answers[@shown().paper].text
    every other in @question().answers {
      if other.is_marked() and other.text == text and not text.is_empty() {
        other.carried == @ticked
      }
    }
  }

  // Enter can't give points to a blank answer that's waiting, unless she changes its ticks.
  claim if @question().answers[@shown().paper].is_waiting_blank() {
    @question().deserved(@ticked) == 0
  }

  @screen = :marking
  @position = position

  // A check copies as a new answer does, or it would stand out among those with its text.
  @copied = if @answer().status is :unseen { @question().agreed_mark(@shown().paper) } else { none }
  @drop_ticks()
}

spec fn App.shows_opening_ticks(self) -> Bool {
  stored = @question().answers[@shown().paper]
  is_check = @shown().is_check
  has_no_credit = stored.text.is_empty() and (is_check or stored.status is not :marked)
  every id: Size {
    is_given = if @copied is some(mark) {
      mark.has(id)
    } else {
      not is_check and stored.carried.has(id)
    }

    @ticked.has(id) == ((id == 0 and has_no_credit) or is_given)
  }
}

pub fn App.can_leave(self) -> Bool { @screen is :overview or not @has_unconfirmed_ticks() }

// Returns false, and says why, if leaving this answer would lose something.
pub fn App.try_to_leave(edit self) -> Bool {
  if @can_leave() { return true }
  @notice = "Press Enter to keep these deductions, or Esc to drop them."
  false
}

pub fn App.browse(edit self, step: Int) {
  position = @position + step
  if 0 <= position < @exam.paper_count() and @try_to_leave() { @go_to(position) }
}

// Returns to the answer that was confirmed last, which may be under another question.
pub fn App.go_back(edit self) {
  if not @try_to_leave() { return }
  place = @trail.pop() else return
  @number = place.number
  @go_to(place.position)
}

// Marking

// A blank answer that's waiting starts with "No credit", whatever it copied, so that Enter can't
// give it points.
fn App.opening_ticks(self) -> Set<Size> {
  answer = @answer()
  var ticks = @copied else answer.carried
  if answer.is_waiting_blank() { ticks.add(no_credit_id) }
  ticks
}

pub fn App.has_unconfirmed_ticks(self) -> Bool { @ticked != @opening_ticks() }

pub fn App.drop_ticks(edit self) { @ticked = @opening_ticks() }

pub fn App.select_deduction(edit self, id: Size) { @selected_deduction = id }

pub fn App.toggle(edit self, id: Size) {
  @selected_deduction = id
  if @ticked.has(id) { _ = @ticked.swap_remove(id) } else { @ticked.add(id) }
}

pub fn App.confirm(edit self) {
  // Enter gives the ticks to the answer on the screen, but at a check it only records a verdict.
  claim if old @shown().is_check {
    exam.is_applied(old @exam, @exam, old @number, :record_check(old @shown().paper, old @ticked))
  } else {
    exam.is_applied(old @exam, @exam, old @number, :mark(old @shown().paper, old @ticked))
  }

  shown = @shown()
  @trail.push(Place { number: @number, position: @position_of(shown.paper) })
  if shown.is_check { return @confirm_check(shown.paper) }

  @apply(:mark(shown.paper, @ticked))
  @advance()
}

fn App.confirm_check(edit self, paper: Size) {
  @apply(:record_check(paper, @ticked))
  if @question().answers[paper].check == :differed {
    @screen = :comparing(paper)
  } else {
    @notice = "That was a consistency check, and you marked it the same both times."
    @go_to(@position)
  }
}

pub fn App.keep_first_mark(edit self) {
  claim identical(@exam, old @exam)

  @go_to(@position)
}

pub fn App.use_second_mark(edit self) {
  claim if old @screen is :comparing(paper) {
    exam.is_applied(old @exam, @exam, old @number, :mark(paper, old @ticked))
  }

  @apply(:mark(@shown().paper, @ticked))
  @go_to(@position)
}

fn App.advance(edit self) {
  if @queues[@number].next(@question(), @position) is some(next) { return @go_to(next) }

  // Stopping at the overview keeps a key that was meant for this question from marking the next.
  @notice = "{@question().name} is finished."
  @screen = :overview
  @select_unfinished_question()
}

// Changing the rubric

pub fn App.start_reprice(edit self) {
  if @selected_deduction == no_credit_id {
    @notice = "“No credit” can't be repriced. It always costs the question's maximum."
  } else {
    @open_form(:reprice(@selected_deduction, ""))
  }
}

pub fn App.start_split(edit self) {
  id = @selected_deduction
  @open_form(:split(id, FirstHalf.of(id, @question().deductions[id]), Fields {}))
}

pub fn App.start_new_deduction(edit self) { @open_form(:add(Fields {})) }

fn App.open_form(edit self, take typed: Form) {
  @form = typed
  @form_problem.clear()
}

pub fn App.submit_form(edit self) {
  claim if old @form is some(filled) and filled.change() returns wanted {
    exam.is_applied(old @exam, @exam, old @number, wanted)
  }

  // A change to the rubric copies no mark onto the answer on the screen.
  claim @copied is none or identical(@copied, old @copied)

  typed = @form else return
  change = typed.change() catch e {
    @form_problem = e.message
    return
  }

  was_shown = @shown()
  carried = @question().answers[was_shown.paper].carried
  @apply(change)
  @form = none
  match typed {
    :reprice(id, _) =>
      @notice = "Regraded {@question().carriers(id).with_noun("answer", "answers")}."
    :split(id, _, _) => @after_split(id, was_shown, carried)
    :add(_) => @selected_deduction = @question().deductions.size - 1
  }
}

// The answer that was shown stays on the screen. `carried` is what it carried before.
fn App.after_split(edit self, id: Size, was_shown: OnScreen, carried: Set<Size>) {
  waiting = @question().sent_back_count().with_noun("answer is", "answers are")
  @notice = "{waiting} waiting for a second look."

  // The answers that a mark was copied from all agree, so a split sends back all of them or none.
  if @copied is some(mark) and mark.has(id) { @copied = none }

  // The teacher chooses between the halves, except that a waiting blank answer keeps "No credit",
  // and one that has just been sent back gets it.
  if not @opening_ticks().has(id) { _ = @ticked.swap_remove(id) }
  if carried.has(id) and @answer().is_waiting_blank() { @ticked.add(no_credit_id) }

  // If it was a check and has just been sent back, the teacher now knows that it wasn't new.
  if was_shown.is_check and not @shown().is_check {
    @queues[@number].drop_check(@position)
    @go_to(@position_of(was_shown.paper))
  }
}
