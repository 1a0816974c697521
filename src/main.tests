// These tests run the real main on a simulated machine.
import extra/tui
import server/scenarios {
  CommandResult, HostProcess, becomes_true, main_host, read_file, run_command, power_loss,
  set_disk_fault, remove_file, wait, start_command, write_file,
}

// Only this file can name `main`, so the tests in tests/ reach it through here.
pub fn on_machine(files: [(Str, [u8])], scene: fn()) {
  scenarios.run(main, autostart: false, files: files, scene)
}

const load_command = "load exam answers.csv rubric.txt"

fn with_files(scene: fn()) {
  scenarios.run(
    main,
    autostart: false,
    files: [
      ("answers.csv", "student,Q1\nAnn,It floats.\nBo,It floats.\n"),
      ("rubric.txt", "Q1 (5) Why?\n-2 Vague | Be exact.\n"),
    ],
    scene,
  )
}

fn screen(process: HostProcess) -> Text {
  var pane = tui.Pane.new(80, 24, 0)
  _ = pane.push(process.terminal_output().bytes)
  pane.frame(0).text()
}

// Types the keys, and waits for the screen to show the text.
fn press(process: HostProcess, keys: Str, expected: Str) {
  process.type_text(keys)
  expect becomes_true(5s, () => screen(process).contains(expected))
}

fn resume() -> HostProcess {
  process = start_command("mark exam", has_terminal: true)
  press(process, "", "fully marked")
  process
}

fn load_and_start() -> HostProcess {
  expect run_command(load_command) == CommandResult { stdout: "Loaded 2 papers with 1 question.\n" }
  resume()
}

// The total on each student's sheet, if it has been written.
fn released_totals() -> List<Text> {
  ["01-ann", "02-bo"]
    .filter_map(name => read_file("exam/feedback/{name}.txt"))
    .map(sheet => Text(sheet.lines()[1]))
    .sorted()
}

// One paper carries the deduction, and the other has it unticked. It ends on the first of those.
fn mark_and_release() -> HostProcess {
  process = load_and_start()
  press(process, "\r1\r1\rf", "Wrote 2 sheets")
  expect released_totals() == ["Total: 3/5", "Total: 5/5"]
  press(process, "\r", "Score 3/5")
  process
}

test "a sheet that can't be removed or written doesn't give away whose it is" with scenarios {
  with_files(() => {
    process = mark_and_release()

    // A folder with a file in it can be neither removed nor replaced.
    for name in ["01-ann", "02-bo"] {
      remove_file("exam/feedback/{name}.txt")
      write_file("exam/feedback/{name}.txt/in-the-way", "")
    }

    (keys, warning) = each(("1\r", "NOT SAVED, still trying"), ("\rf", "Can't write the feedback"))
    press(process, keys, warning)
    expect screen(process).contains("{warning}: a file in exam/feedback: ")
    expect not screen(process).contains("-ann") and not screen(process).contains("-bo")
  })
}
