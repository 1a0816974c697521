// rubric load FOLDER ANSWERS RUBRIC
// rubric mark FOLDER
// rubric update FOLDER ANSWERS [--replace] [--dry-run]
import cli
import io
import json
import screen_io { ScreenIo }
import system
import terminal
import extra/term_ui as ui
import ./answers_file
import ./exam
import ./folder
import ./problem { Problem }
import ./removals
import ./rubric_file
import ./sitting { Sitting }
import ./update

// Marks a class's short answers by a rubric, one question at a time.
type Command =
  | load(folder: cli.File, answers: cli.File, rubric: cli.File)  // start an exam in FOLDER
  | mark(folder: cli.File)                                       // mark the exam in FOLDER
  | update(folder: cli.File, answers: cli.File, UpdateOptions)   // add late papers and corrections

data UpdateOptions {
  may_replace: Bool,  // replace written answers that differ
  is_dry_run: Bool,   // say what would change, and change nothing
}

Command is cli.Cli
UpdateOptions is cli.Cli { may_replace as "--replace", is_dry_run as "--dry-run" }

// Marks and feedback are written only by the functions whose claims say what they write.
claim never uses files except [
  files.read,
  folder.create,
  folder.lock,
  folder.save,
  folder.sync,
  folder.release,
]

claim never uses folder.release except [Sitting.release]

type Failure { message: Text }

// How long the program has to finish after a signal such as SIGTERM.
const time_to_stop = 5s

fn load(into: Path, answers: Path, rubric: Path) {
  rubric_text = read_input(rubric)
  sections = in_file(rubric, () => rubric_file.parse(rubric_text))
  answers_text = read_input(answers)
  seed = u32(Random.below(1 << 32))
  loaded = in_file(answers, () => answers_file.parse(answers_text, sections, seed))

  folder.create(into, loaded.exam) catch e {
    if e.reason is :exists {
      fail Failure { message: "{e.unquoted()}, so choose another folder" }
    }

    if e.reason is :not_empty {
      fail Failure {
        message: "{e.path} holds an earlier exam's feedback, so move it or choose another folder",
      }
    }

    fail Failure { message: "can't save the exam: {e.unquoted()}" }
  }

  report_unused(loaded.unused_columns)
  papers = loaded.exam.paper_count().with_noun("paper", "papers")
  Console.print("Loaded {papers} with {sections.size.with_noun("question", "questions")}.")
}

fn update_exam(place: Path, answers: Path, options: UpdateOptions) {
  // It saves at most once, under the lock, and only an update of the exam that it opened.
  claim folder.save.calls.size <= 1
  claim before folder.open(_) { folder.lock returned _ }
  claim before folder.save(_, was, now, _, _) {
    exam.is_updated(was, now, options.may_replace)
      and any folder.open(_) returned found { identical(found.exam, was) }
  }

  claim if options.is_dry_run { folder.save never called }
  claim never uses files except [files.read, folder.lock, folder.save, folder.sync]

  text = read_input(answers)
  _lock = lock_exam(place)
  var opened = open_exam(place)
  questions = opened.exam.questions.map(part => part.name)
  contents = in_file(answers, () => answers_file.read_papers(text, questions))
  merged = update.merge(opened.exam, contents.papers, options.may_replace) catch e {
    cells = e.cells.map(cell => cell.label()).join("; ")
    fail failure_in(answers, "these answers differ from the exam's, and need --replace: {cells}")
  }

  var removed: Size = 0
  save_update(place, edit opened, merged, options.is_dry_run, edit removed) catch e {
    report_removals(:failed_update, removed)
    fail Failure { message: "can't save the update: {e.unquoted()}" }
  }

  report_unused(contents.unused_columns)
  Console.print(update.report(merged.differences, removed))
  if options.is_dry_run { Console.print("Dry run: nothing was changed.") }
}

// A dry run only counts the feedback files that would be removed.
fn save_update(
  place: Path,
  edit opened: folder.Opened,
  merged: update.Merged,
  is_dry_run: Bool,
  edit removed: Size,
) {
  if merged.differences.is_empty() {
    // This may be the second try of an update that got as far as its last step.
    if not is_dry_run { folder.sync(place) }
    return
  }

  if is_dry_run {
    removed = folder.removal_count(place, opened.exam, merged.exam)
  } else {
    folder.save(place, opened.exam, merged.exam, edit opened.expected, edit removed)
  }
}

fn report_unused(columns: [answers_file.UnusedColumn]) {
  for column in columns {
    match column {
      :named(heading) =>
        Log.line("rubric: the column {heading} isn't in the rubric, so it won't be marked")
      :unnamed(number) =>
        Log.line("rubric: column {number} has no heading, so its text won't be marked")
    }
  }
}

fn read_input(file: Path) -> Text {
  io.read_text(file) catch e { fail Failure { message: e.unquoted() } }
}

// Puts the file's name before any problem that `parse` finds.
fn in_file<T>(file: Path, parse: fn() -> T fails Problem) -> T {
  parse() catch e { fail failure_in(file, e.message) }
}

fn failure_in(file: Path, message: Str) -> Failure {
  Failure { message: "{file.display()}: {message}" }
}

fn lock_exam(place: Path) -> io.Lock {
  folder.lock(place) catch e {
    if e.reason is :busy {
      fail Failure { message: "that exam is being marked in another window" }
    }

    fail Failure { message: "can't open the exam: {e.unquoted()}" }
  }
}

fn open_exam(from: Path) -> folder.Opened {
  folder.open(from) catch e {
    fail match e {
      io.Error(reason) => Failure { message: "can't open the exam: {reason.unquoted()}" }
      json.Error(reason) => Failure { message: "marks.json is damaged: {reason}" }
    }
  }
}

// Takes over the terminal, runs the view until it ends, and then puts the terminal back.
fn run_on_screen(edit current: Sitting, place: Path) -> ui.Ending {
  (ending, received) = terminal.full_screen(time_to_stop, screen => with ScreenIo = screen.io() {
    options = ui.Options { uses_alt: false, uses_mouse: false }
    ui.run(edit current, options, (edit draft, edit provider) => with ui.View = edit provider {
      draft.show(place)
    })
  }) catch e {
    fail Failure { message: "can't use the terminal: {e}" }
  }

  // If a signal stopped the program, it exits by that signal once main has returned.
  if received is some(signal) { Signals.exit_with_signal(signal) }
  ending
}

fn mark(place: Path) -> ui.Ending {
  // However the screen was left, the sitting ends with a save, and fails if that does.
  claim if succeeds {
    after run_on_screen(_, _) returned _ { Sitting.save returned _ }
  }

  _lock = lock_exam(place)
  var current = Sitting.new(open_exam(place), place)
  ending = run_on_screen(edit current, place) catch e {
    save_at_end(edit current, place)
    fail e
  }

  save_at_end(edit current, place)
  ending
}

// A save may have failed or been cut short by a signal, or its file may since have gone.
fn save_at_end(edit current: Sitting, place: Path) {
  current.save(place) catch e {
    report_removals(:last_save, current.removed_count())
    fail Failure { message: "the latest marks weren't saved: {e.unquoted()}" }
  }

  report_removals(:last_save, current.removed_count())
}

fn report_removals(cause: removals.Cause, count: Size) {
  if removals.message(cause, count) is some(message) { io.print_error("rubric: {message}") }
}

fn run(command: Command) -> u8 {
  match command {
    :load(into, answers, rubric) => {
      load(into.path(), answers.path(), rubric.path())
      0
    }
    :mark(place) => match mark(place.path()) {
      :quit => 0
      :interrupted => 130  // as a shell reports Ctrl-C
    }
    :update(place, answers, options) => {
      update_exam(place.path(), answers.path(), options)
      0
    }
  }
}

fn main() -> u8 {
  command = cli.read<Command>("rubric") catch e { return cli.report(e) }
  run(command) catch e { io.report(1, "rubric: {system.unquoted_line(e.message)}") }
}
