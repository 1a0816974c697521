// What the screen shows, and what each key does.
import extra/term_ui as ui
import extra/tui { Style }
import ./app { App }
import ./exam { Exam }
import ./form_view
import ./question { Question }
import ./removals

const bold = Style { bold: true }
const dim = Style { dim: true }
const alarm = Style { color: :red, bold: true }
const warning = Style { color: :yellow, bold: true }

// Commands are in lower case, so they can't clash with these. The arrows and Space reach the
// deductions that come after the last of them.
const deduction_keys = "0123456789ABCDEFGHIJKLMNOPQRSTUVWXYZ"

// What the screen says about the exam's folder. The sitting keeps it, and the view only reads it.
pub data FolderStatus {
  // Why the marks as they stand aren't on the disk.
  save_error: Text? = none,
  // How many feedback files the latest save has removed, over all of its tries.
  removed_count: Size = 0,
  // Some feedback didn't match the marks when the exam was opened, and hasn't been replaced since.
  has_wrong_feedback: Bool = false,
}

// What a key asks for that needs the disk, and so is left to the sitting.
pub type Request = write_feedback | quit

// This runs again after every key or timer, so change the state only inside a handler.
pub fn show(edit app: App, status: FolderStatus) -> Request? {
  claim app.follows(old app)
  claim never uses Exam.outcome
  claim never uses Exam.encode
  claim never uses files

  ui.intercept_keys(_ => {
    app.clear_notice()
    false
  })

  var request: Request? = none
  ui.column(height: :fill, padding: (1, 0), () => {
    match app.screen {
      :overview => request = overview(edit app, status)
      :marking => ui.with_size((_, rows) => request = marking(edit app, status, rows))
      :comparing(_) => comparison(edit app, status)
    }

    if status.save_error is some(reason) {
      ui.text("NOT SAVED, still trying: {reason}", style: alarm)
    }
  })

  form_view.show(edit app)
  request
}

fn footer(edit app: App, status: FolderStatus, help: Str) -> Request? {
  if ui.is_pressed(:backspace) { app.go_back() }
  ui.text(news(app, status), style: warning)
  ui.text(help, style: dim)
  if ui.is_pressed(:char('q')) { :quit } else { none }
}

fn news(app: App, status: FolderStatus) -> Text {
  removal = removals.message(:change, status.removed_count) else return app.notice
  "{app.notice} {removal}".trim()
}

const overview_columns = [
  ui.TableColumn { title: "Question" },
  ui.TableColumn { title: "Marked", width: :fixed(11), align: :right },
  ui.TableColumn { title: "Sent back", width: :fixed(10), align: :right },
  ui.TableColumn { title: "Checks agreed", width: :fixed(14), align: :right },
]

fn overview(edit app: App, status: FolderStatus) -> Request? {
  claim app.follows(old app)

  ui.label("Mark by the Rubric", style: bold)
  ui.label("{app.exam.finished_count()} of {app.exam.paper_count()} papers are fully marked.")
  if status.has_wrong_feedback {
    ui.text("Some feedback doesn't match the marks. Press f to replace it.", style: alarm)
  }

  ui.panel("Questions", height: :fill, padding: (1, 0), () => {
    count = app.exam.questions.size
    app.select_question(
      ui.table_list("questions", overview_columns, count, app.number, (row, column) => {
        ui.label(
          overview_cell(app.exam.questions[row], column),
          align: overview_columns[column].align,
        )
      })
    )
  })

  if ui.is_pressed(:enter) { app.open_question() }
  help = "↑↓ choose  Enter mark  f write feedback  Backspace last answer  q quit"
  request = footer(edit app, status, help)
  if ui.is_pressed(:char('f')) { :write_feedback } else { request }
}

// Only the checks that are over are counted, so that those to come stay a surprise.
fn overview_cell(part: Question, column: Size) -> Text {
  match column {
    0 => "{part.name}  {part.prompt}"
    1 => "{part.answers.size - part.waiting_count()}/{part.answers.size}"
    2 => "{part.sent_back_count()}"
    else => {
      done = part.answers.count(answer => answer.check is not none)
      if done == 0 {
        "-"
      } else {
        "{part.answers.count(answer => answer.check == :agreed)}/{done}"
      }
    }
  }
}

fn marking(edit app: App, status: FolderStatus, rows: Size) -> Request? {
  claim app.follows(old app)

  answer_panel(app)
  if app.copied is not none {
    ui.text("Same text as an answer that you've marked.", style: warning)
  }

  if app.answer().status is :sent_back(faults) {
    carried = faults.map(fault => "“{fault}”").join(" and ")
    ui.text("This carried {carried} before the split. Tick what applies now.", style: warning)
  }

  // A long rubric scrolls, so that it can't crowd out the answer.
  deductions_panel(edit app, max_rows: max(rows / 3, 1))

  for id, key in deduction_keys.bytes.first_items(app.question().deductions.size) {
    if ui.is_pressed(:char(Char(key))) { app.toggle(id) }
  }

  if ui.is_pressed(:char(' ')) { app.toggle(app.selected_deduction) }
  if ui.is_pressed(:enter) { app.confirm() }
  if ui.is_pressed(:char('r')) { app.start_reprice() }
  if ui.is_pressed(:char('s')) { app.start_split() }
  if ui.is_pressed(:char('n')) { app.start_new_deduction() }
  if ui.is_pressed(:left) { app.browse(-1) }
  if ui.is_pressed(:right) { app.browse(1) }
  if ui.is_pressed(:escape) {
    if app.has_unconfirmed_ticks() { app.drop_ticks() } else { app.close_question() }
  }

  footer(
    edit app,
    status,
    "0-9 or Space tick  Enter confirm  ↑↓ choose  r reprice  s split  n new\n←→ browse  Backspace last answer  Esc overview  q quit",
  )
}

fn answer_panel(app: App) {
  part = app.question()
  marked = part.answers.size - part.waiting_count()
  ui.row(gap: 2, () => {
    ui.label(part.name, style: bold)
    ui.progress_bar(marked, part.answers.size, style: Style { color: :green })
    ui.label("{marked}/{part.answers.size} marked")
  })

  ui.column(height: :at_most(4), () => ui.text(part.prompt, style: bold))

  answer = app.answer()
  title = match answer.status {
    _ if app.screen is :comparing(_) => "Consistency check"
    :unseen => "Answer {app.position + 1} (new)"
    :sent_back(_) => "Answer {app.position + 1} (second look)"
    :marked => "Answer {app.position + 1} (marked)"
  }

  ui.panel(title, height: :fill, padding: (1, 0), () => {
    // Its name changes with the answer, so that each one is shown from its top.
    ui.scroll("{app.position} {answer.text}", takes_focus: false, () => {
      if answer.text.is_empty() { ui.text("(blank)", style: dim) } else { ui.text(answer.text) }
    })
  })
}

fn deductions_panel(edit app: App, max_rows: Size) {
  part = app.question()
  title = "Score {part.score_with(app.ticked)}/{part.maximum}"
  var selected = app.selected_deduction
  ui.panel(title, padding: (1, 0), () => {
    count = part.deductions.size
    selected = ui.list(
      "deductions",
      count,
      selected,
      takes_focus: false,
      height: :fixed(min(count, max_rows)),
      id => { deduction_row(part, id, app.ticked.has(id)) },
    )
  })

  app.select_deduction(selected)
}

fn deduction_row(part: Question, id: Size, is_ticked: Bool) {
  deduction = part.deductions[id]
  key = if deduction_keys.get(id) is some(byte) { Char(byte) } else { ' ' }
  style = if is_ticked { Style { color: :red, bold: true } } else { Style {} }
  ui.row(gap: 1, () => {
    ui.label(
      "{key} [{if is_ticked { "x" } else { " " }}] {"-{deduction.cost}".pad_start(3)}",
      style: style,
    )
    ui.styled_text(
      runs: [
        tui.Run { text: deduction.fault, style },
        tui.Run { text: "  {deduction.comment}", style: dim },
      ],
      wraps: false,
      width: :fill,
    )
    ui.label("{part.carriers(id)} so far", style: dim)
  })
}

// The choice takes letters, so that a digit or an Enter typed ahead can't make it.
fn comparison(edit app: App, status: FolderStatus) {
  claim app.follows(old app)

  answer_panel(app)
  ui.text("You've marked this answer before, with different deductions.", style: warning)
  ui.row(() => {
    mark_panel("First", app.question(), app.answer().carried)
    mark_panel("Second", app.question(), app.ticked)
  })

  if status.removed_count > 0 { ui.text(news(app, status), style: warning) }
  ui.text("k keep the first mark  u use the second", style: dim)
  if ui.is_pressed(:char('k')) { app.keep_first_mark() }
  if ui.is_pressed(:char('u')) { app.use_second_mark() }
}

fn mark_panel(which: Str, part: Question, carried: Set<Size>) {
  ui.panel(
    "{which}: {part.score_with(carried)}/{part.maximum}",
    width: :fill,
    padding: (1, 0),
    () => {
      if carried.is_empty() { ui.label("No deductions", style: dim) }
      for id, deduction in part.deductions {
        if carried.has(id) { ui.label("-{deduction.cost} {deduction.fault}") }
      }
    },
  )
}
