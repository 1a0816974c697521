// What the screen shows, and what each key does.
import extra/term_ui as ui
import extra/tui { Style }
import ./app { App }
import ./question { Question }

const bold = Style { bold: true }

// This runs again after every key or timer, so change the state only inside a handler.
pub fn show(edit app: App) {
  ui.column(height: :fill, padding: (1, 0), () => {
    overview(edit app)
    ui.key_help()
  })
}

const overview_columns = [
  ui.TableColumn { title: "Question" },
  ui.TableColumn { title: "Marked", width: :fixed(11), align: :right },
  ui.TableColumn { title: "Sent back", width: :fixed(10), align: :right },
  ui.TableColumn { title: "Checks agreed", width: :fixed(14), align: :right },
]

fn overview(edit app: App) {
  ui.label("Mark by the Rubric", style: bold)
  ui.label("{app.exam.finished_count()} of {app.exam.paper_count()} papers are fully marked.")
  ui.panel("Questions", height: :fill, padding: (1, 0), () => {
    count = app.exam.questions.size
    app.select_question(
      ui.table_list("questions", overview_columns, count, app.number, (row, column) => {
        ui.label(
          overview_cell(app.exam.questions[row], column),
          align: overview_columns[column].align,
        )
      })
    )
  })

  if ui.is_pressed(:char('q'), help: "quit") { ui.quit() }
}

// Only the checks that are over are counted, so that those to come stay a surprise.
fn overview_cell(part: Question, column: Size) -> Text {
  match column {
    0 => "{part.name}  {part.prompt}"
    1 => "{part.answers.size - part.waiting_count()}/{part.answers.size}"
    2 => "{part.sent_back_count()}"
    else => {
      done = part.answers.count(answer => answer.check is not none)
      if done == 0 {
        "-"
      } else {
        "{part.answers.count(answer => answer.check == :agreed)}/{done}"
      }
    }
  }
}
