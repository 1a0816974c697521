// The dialogs that change the rubric.
import extra/term_ui as ui
import extra/tui { Style }
import ./app { App }
import ./form { Fields, FirstHalf }

pub fn show(edit app: App) {
  claim app.follows(old app)

  var form = app.form else return
  part = app.question()
  title = match form {
    :reprice(id, _) => "Reprice: {part.deductions[id].fault}"
    :split(id, _, _) => "Split: {part.deductions[id].fault}"
    :add(_) => "New deduction"
  }

  var is_submitted = false, is_canceled = false
  ui.dialog("form", title, width: :percent(90), () => {
    match edit form {
      :reprice(id, cost) => {
        ui.text("It costs {part.deductions[id].cost}. This regrades {answers(part.carriers(id))}.")
        is_submitted = field("new cost", "New cost", edit cost)
      }
      :split(id, first, second) => {
        costs = if first is :kept(_) { "still costs" } else { "costs" }
        ui.text(
          "It {costs} {part.deductions[id].cost}. This sends back {answers(part.carriers(id))}."
        )
        ui.separator()
        first_half(edit first)
        is_submitted = deduction_fields("second", edit second)
      }
      :add(fields) => is_submitted = deduction_fields("new", edit fields)
    }

    ui.label(app.form_problem, style: Style { color: :red, bold: true })
    ui.text("Enter next, then apply  ↑↓ move  Ctrl-U clear  Esc cancel", style: Style { dim: true })
    is_canceled = ui.is_pressed(:escape)
  })

  app.form = if is_canceled { none } else { form }
  if is_submitted { app.submit_form() }
}

fn answers(count: Size) -> Text { count.with_noun("answer", "answers") }

fn first_half(edit half: FirstHalf) {
  match edit half {
    :typed(fields) => {
      if deduction_fields("first", edit fields) { ui.focus("second fault") }
      ui.separator()
    }
    :kept(_) => ui.label("The other half")
  }
}

// Returns true at Enter in the last of them.
fn deduction_fields(name: Str, edit fields: Fields) -> Bool {
  if field("{name} fault", "Fault", edit fields.fault) { ui.focus("{name} cost") }
  if field("{name} cost", "Cost", edit fields.cost) { ui.focus("{name} comment") }
  field("{name} comment", "Comment", edit fields.comment)
}

fn field(name: Str, title: Str, edit value: Text) -> Bool {
  var is_entered = false
  ui.row(() => {
    ui.label(title, style: Style { bold: ui.has_focus(name) }, width: :fixed(10))
    is_entered = ui.text_input(name, edit value)
  })

  is_entered
}
