// What `load` takes, reports and refuses. The two files' formats are tested beside their readers.
import server/scenarios { CommandResult, read_file, remove_file, run_command, write_file }
import ./helpers/machine {
  ann_sheet, dry_run_line, expect_refusal, expect_success, expect_update_refusal, has_folder,
  load_and_open, load_command, mark_and_release, marks_path, open_exam, totals_on_sheets,
  update_command, with_files, write_late,
}

test "loading says how many papers and questions there are" with scenarios {
  with_files(() => {
    expect run_command(load_command)
      == CommandResult { stdout: "Loaded 2 papers with 1 question.\n" }
  })
}

test "a load happens completely or not at all" with scenarios {
  with_files(() => {
    simulate(() => _ = run_command(load_command))
    if read_file(marks_path) is none { expect_success(load_command) }
    open_exam().wait_for("0 of 2 papers")
  })
}

const rubric_with_bars = """
  Q1 (4) Why?
  -2 Forgot that |x| has two cases | Both 3 and -3 work.
  -1 Swapped P(A|B)
  -1 No units |
  -1 Sign | Use |x| | not x.
  """

test "a fault or a comment can hold a bar, on the screen and on the sheet" with scenarios {
  with_files(rubric_with_bars, "student,Q1\nAnn,It floats.\nBo,It floats.\n", () => {
    window = load_and_open()
    rows =
      window.press([:open]).lines().filter_map(line => line.cut_text("[ ]  ").1.map(it => Text(it)))
    expect rows[1..].map(row => Text(row.cut_text("0 so far").0.trim())) == [
      "-2 Forgot that |x| has two cases  Both 3 and -3 work.",
      "-1 Swapped P(A|B)",
      "-1 No units",
      "-1 Sign  Use |x| | not x.",
    ]

    _ = window.press([:tick(1), :tick(2), :tick(3), :tick(4), :confirm])
    window.press_and_see([:confirm, :write_feedback], "Wrote 2 sheets")
    expect read_file(ann_sheet) == """
      Ann
      Total: 0/4

      Q1: 0/4
      Why?
        > It floats.
        -2 Forgot that |x| has two cases
           Both 3 and -3 work.
        -1 Swapped P(A|B)
        -1 No units
        -1 Sign
           Use |x| | not x.
        A question never scores below zero.

      """
  })
}

// Refusals

test "a mistake in a file is reported, and nothing is saved" with scenarios {
  with_files(() => {
    expect_refusal("load exam lost.csv rubric.txt", "lost.csv: no such file")
    write_file("rubric.txt", "Q2 (1)")
    expect_refusal(load_command, "answers.csv: no column is called Q2")
    write_file("rubric.txt", "Q1")
    expect_refusal(load_command, "rubric.txt: line 1: expected a question")
    expect_refusal("mark exam", "can't open the exam")
  })
}

test "an empty row above the headings, or text that isn't UTF-8, gets the answers refused"
    with scenarios {
  with_files(() => {
    write_file("answers.csv", ",\nstudent,Q1\nAnn,a\n")
    expect_refusal(load_command, "no column is called student")
    write_file("answers.csv", concat(["student,Q1\nZo", [0xeb], ",a\n"]))
    expect_refusal(load_command, "it isn't UTF-8 text")
    expect not has_folder("exam")
  })
}

test "loading never replaces an exam" with scenarios {
  with_files(() => {
    expect_success(load_command)
    before = read_file(marks_path)
    expect_refusal(load_command, "choose another folder")
    expect read_file(marks_path) == before
  })
}

test "an exam isn't loaded beside the feedback of an earlier one" with scenarios {
  with_files(() => {
    mark_and_release().quit()
    remove_file(marks_path)

    // The late student moves the others down a row, so new sheets wouldn't replace their old ones.
    write_file("answers.csv", "student,Q1\nAbe,c\nAnn,a\nBo,b\n")
    expect_refusal(load_command, "exam/feedback holds an earlier exam's feedback")
    expect read_file(marks_path) is none
    expect totals_on_sheets() == ["Total: 2/4", "Total: 4/4"]

    for name in ["01-ann.txt", "02-bo.txt", "totals.csv"] { remove_file("exam/feedback/{name}") }
    write_file("exam/feedback/mine.txt", "not the program's")
    expect_success(load_command)
  })
}

test "a file that may be a renamed sheet stops a load, and one numbered with one digit doesn't"
    with scenarios {
  with_files(() => {
    (name, is_refused) = each(("04-cy copy.txt", true), ("4-cy.txt", false))
    write_file("exam/feedback/{name}", "mine")
    if is_refused {
      expect_refusal(load_command, "holds an earlier exam's feedback")
    } else {
      expect_success(load_command)
    }

    expect read_file("exam/feedback/{name}") == "mine"
  })
}

// Columns that won't be marked, which `update` reports as `load` does

test "a column that won't be marked is reported" with scenarios {
  with_files(answers: "student,Q1,Q2\nAnn,a,b\n", () => {
    result = run_command(load_command)
    expect result.exit_code == 0 and result.stderr.contains("the column Q2 isn't in the rubric")
  })
}

test "an update reports a column that won't be marked, even if nothing differs" with scenarios {
  with_files(() => {
    expect_success(load_command)
    write_late("student,Q1,Q2\n{each("Ann", "Cy")},a,b\n")
    result = run_command(update_command)
    expect result.exit_code == 0 and result.stderr.contains("the column Q2 isn't in the rubric")
  })
}

// Loads the answers and updates from them. Each has to go ahead, and report just these lines.
fn expect_column_reports(loaded: Str, reports: [Text]) {
  stderr = reports.map(report => "rubric: {report}\n").join("")
  expect run_command(load_command) == CommandResult { stdout: "{loaded}\n", stderr }
  expect run_command("update exam answers.csv")
    == CommandResult { stdout: "Nothing to update.\n", stderr }
  expect run_command("update exam answers.csv --dry-run")
    == CommandResult { stdout: "Nothing to update.\n{dry_run_line}\n", stderr }
}

test "a column with no heading is reported once, if it holds any text" with scenarios {
  (answers, papers, column) = each(
    (
      "student,Q1,\nAnn,It is lighter,because it is less dense\nBo,,It is less dense\n",
      "2 papers",
      3,
    ),
    ("student,Q1,,\nAnn,a, ,x\n", "1 paper", 4),
  )

  with_files(answers: answers, () => {
    report = "column {column} has no heading, so its text won't be marked"
    expect_column_reports("Loaded {papers} with 1 question.", [report])
  })
}

test "columns that won't be marked may share a heading, and one that will be can't" with scenarios {
  answers = "student,Q1,Comments,Q2,Comments\nAnn,a,,b,\n"
  with_files("Q1 (4) Why?\nQ2 (3) How fast?\n", answers, () => {
    report = "the column Comments isn't in the rubric, so it won't be marked"
    expect_column_reports("Loaded 1 paper with 2 questions.", [report, report])

    write_late("student,Q1,Q1,Q2\nAnn,a,b,c\n")
    expect_refusal("load other late.csv rubric.txt", "more than one column is called Q1")
    expect_update_refusal(update_command, "more than one column is called Q1")
  })
}

table Heading | text: Str {
  missing     | ""
  spaces      | "\u{a0} "
  comments    | "Comments"
  time        | "Time"
}

// A column that isn't in the rubric. `at` is how many columns are to its left when it's put in.
data Extra { heading: Heading, at: u8, is_written: [Bool; 2] }
type Extras = List<Extra> where it.size <= 4

test "whatever other columns a file has, each with a heading or any text is reported" (
  extras: Extras,
) with scenarios {
  set_time_limit(120s)
  var columns: List<List<Text>> = [["student", "Ann", "Bo"], ["Q1", "a", ""]]
  for extra in extras {
    cells = extra.is_written.map(is_written => Text(if is_written { "x" } else { " " }))
    columns.insert(extra.at % (columns.size + 1), [extra.heading.text, cells[0], cells[1]])
  }

  var reports = List<Text>()
  for at, column in columns {
    if column[0] is "Comments" | "Time" {
      reports.push("the column {column[0]} isn't in the rubric, so it won't be marked")
    } else if column.has("x") {
      reports.push("column {at + 1} has no heading, so its text won't be marked")
    }
  }

  rows = [0, 1, 2].map(row => columns.map(column => column[row]).join(","))
  with_files(answers: rows.join("\n"), () => {
    expect_column_reports("Loaded 2 papers with 1 question.", reports)
  })
}
