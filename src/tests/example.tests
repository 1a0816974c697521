// Follows the example in README.md.
import server/scenarios { read_file, run_command }
import ./helpers/actions { Action }
import ./helpers/machine { load_command, open_exam, table_path, with_files }

const readme: Str = embed "../../README.md"
const rubric: Str = embed "../../sample/rubric.txt"
const answers: Str = embed "../../sample/answers.csv"

// The other answers are confirmed as they open.
fn ticks_for(screen: Str) -> List<Action> {
  if screen.contains("Ice is lighter than water.") { return [:tick(1), :tick(3)] }
  if screen.contains("600 / 2 = 300 m/s") { return [:tick(1)] }
  if screen.contains("The metal is colder than the wood.") { return [:tick(1), :tick(3)] }
  []
}

fn indented(text: Str) -> Text {
  text.lines().map(line => if line.is_empty() { Text() } else { "    {line}" }).join("\n")
}

test "the README's example gives the message, the sheet and the row that it shows" with scenarios {
  with_files(rubric, answers, () => {
    expect readme.contains("\"{run_command(load_command).stdout.trim()}\"")
    window = open_exam()
    var screen = window.screen()
    while not screen.contains("12 of 12 papers") {
      screen = window.press(ticks_for(screen) + [:open_or_confirm])
    }

    window.press_and_see([:write_feedback], "Wrote 12 sheets")
    window.quit()
    sheet = read_file("exam/feedback/02-ben-hartley.txt") else panic("it was just written")
    expect readme.contains("\n\n{indented(sheet)}\n\n")
    table = read_file(table_path) else panic("it was just written")
    expect readme.contains("`{table.lines()[2]}`")
  })
}
