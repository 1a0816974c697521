// Marks a class of ninety in the built program, PROGRAM, on a terminal of its own. It then reprices
// one deduction, splits another, and checks every sheet.
import exec
import io
import net
import settings
import tasks
import extra/tui

const class_size = 90
const questions = ["Q1", "Q2", "Q3", "Q4", "Q5"]

// `pane` is a terminal emulator that plays the program's output.
type Teacher { terminal: net.ConnId, pane: tui.Pane }

fn Teacher.screen(self) -> Text { @pane.frame(0).text() }

fn Teacher.read_more(edit self) {
  output = tasks.limit_waits(30s, () => @terminal.next()) catch _ { none }
  _ = @pane.push(output else panic("it stopped at {@screen()}"))
}

fn Teacher.press(edit self, keys: Str, expected: Str) {
  @terminal.add(keys.bytes)
  while not @screen().contains(expected) { @read_more() }
}

// The number comes twice, so that a row that's half redrawn can't pass for another paper's.
fn label(paper: Int) -> Text { "#{paper.zero_pad(2)}#{paper.zero_pad(2)}#" }

fn paper_on(screen: Str) -> Int? {
  for paper in 0..class_size {
    if screen.contains(label(paper)) { return paper }
  }

  none
}

// Marks answers until the question is finished, and returns how many came up.
fn Teacher.mark_question(edit self, name: Str, keys_for: fn(Int) -> Text) -> Int {
  var count = 0, previous: Int? = none
  while not @screen().contains("{name} is finished") {
    if paper_on(@screen()) is some(paper) and paper != previous {
      @terminal.add("{keys_for(paper)}\r".bytes)
      previous = paper
      count += 1
    }

    @read_more()
  }

  count
}

fn first_keys(paper: Int) -> Text {
  "{if paper % 3 == 0 { "1" } else { "" }}{if paper % 2 == 0 { "2" } else { "" }}"
}

// Deduction 1 costs 1 and deduction 2 costs 2. In the last question they end up costing 4 and 3.
fn expected_total(paper: Int) -> Int {
  one = if paper % 3 == 0 { 1 } else { 0 }
  two = if paper % 2 == 0 { 1 } else { 0 }
  4 * (5 - one - 2 * two) + max(5 - 4 * one - 3 * two, 0)
}

fn write_inputs() {
  var answers = "student,{questions.join(",")}\n"
  for paper in 0..class_size {
    cell = ",{label(paper)} {"A sentence of the answer. ".repeat(15)}"
    answers.add("Pupil {paper}{cell.repeat(questions.size)}\n")
  }

  io.save("answers.csv", answers)
  io.save("rubric.txt", questions.map(name => "{name} (5) Why?\n-1 Vague\n-2 Wrong\n").join(""))
}

fn mark_everything(edit teacher: Teacher) {
  teacher.press("", "0 of 90 papers")
  for name in questions {
    teacher.press("\r", "(new)")
    seen = teacher.mark_question(name, first_keys)
    if seen != class_size + 3 {
      panic("{name} showed {seen} answers, and not 90 with 3 checks")
    }
  }

  teacher.press("\r", "(marked)")
  teacher.press("22r3\r", "Regraded 45 answers.")
  teacher.press("11s\r1\r\rHazy\r4\r\r", "30 answers are waiting")
  teacher.press("\x1b", "60 of 90 papers")
  teacher.press("\r", "(second look)")
  again = teacher.mark_question("Q5", _ => "3")
  if again != 30 { panic("{again} answers came back") }
  teacher.press("f", "Wrote 90 sheets")
}

fn main() {
  program = settings.program("PROGRAM") else panic("PROGRAM isn't set")
  write_inputs()
  loading = exec.run("{program} load exam answers.csv rubric.txt")
  if loading.status is not :exited(0) { panic("it didn't load: {loading.error.utf8_lossy()}") }

  options = exec.Start {
    input: :terminal,
    output: :terminal,
    rows: 24,
    columns: 80,
    input_permit: exec.any_input(),
  }

  :started(child) = exec.start("{program} mark exam", options) else panic("it didn't start")
  terminal = Exec.stream(child, :input) else panic("it has no terminal")
  var teacher = Teacher { terminal, pane: tui.Pane.new(80, 24, 0) }
  mark_everything(edit teacher)
  teacher.terminal.add("q".bytes)

  // Read to the end, since it can't end while the terminal's buffer is full.
  while tasks.limit_waits(30s, () => teacher.terminal.next()) is not none {}
  if not exec.wait_for_end(child) is :exited(0) { panic("it didn't end cleanly") }

  for paper in 0..class_size {
    sheet = io.read_text("exam/feedback/{(paper + 1).zero_pad(2)}-pupil-{paper}.txt")
    if not sheet.contains("Total: {expected_total(paper)}/25") { panic("this is wrong: {sheet}") }
  }
}
