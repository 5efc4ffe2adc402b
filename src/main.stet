// The command line, and the files in a student's folder.
import cli
import io
import json
import system
import time { Date }
import zone
import ./calendar { Dates }
import ./course { Course }
import ./course_file
import ./naming
import ./pages
import ./planning { Plan }
import ./printed { Printed }
import ./progress { Outcome, Progress }
import ./replies { Receipt }
import ./reporting
import ./sheets

// Divides a Torah reading into daily practice. FOLDER holds the tutor's reading.txt.
data Options {
  today: Date?,  // act as if it were this date
  command: Command,
}

type Command =
  | plan(folder: cli.File)                  // show the lessons and the date she should be ready
  | sheets(folder: cli.File, SheetOptions)  // print a practice sheet for each week
  // report the day's sheet as done, or just these lessons and aliyot
  | done(folder: cli.File, lessons: List<Text>, ReportOptions)
  // report lessons that need another try
  | shaky(folder: cli.File, lessons: List<Text>, ReportOptions)
  // report the day as missed, or just these lessons and aliyot
  | missed(folder: cli.File, lessons: List<Text>, ReportOptions)

type WeekCount = Int where it >= 1

data SheetOptions {
  weeks: WeekCount?,  // print only the first N sheets
}

data ReportOptions {
  on: Dates?,  // the day, or FIRST..LAST, if it isn't today
}

Options is cli.Cli { today as "--today DATE", command as "COMMAND" }
SheetOptions is cli.Cli
ReportOptions is cli.Cli { on as "--on DATES" }

// Every command writes only by `io.update`, which replaces a file whole, and locks the folder
// first.
claim never uses files except [files.read, lock_folder, io.update]
claim before io.update(_, _, _, _) { lock_folder returned _ }

// Why a command can't go on, in words for the user.
data Stop { message: Text }

fn read_course(folder: Path, today: Date) -> Course {
  text = io.read_text("{folder}/reading.txt")
  course = course_file.parse(text) catch mistake {
    place = if mistake.line is some(line) { ", line {line}" } else { "" }
    fail Stop { message: "reading.txt{place}: {mistake.message}" }
  }

  if today >= course.ceremony {
    fail Stop {
      message: "the ceremony's date is {course.ceremony}, so there's nothing left to plan",
    }
  }

  course
}

// A file that can't be understood is refused, since saving over it would lose her reports.
fn decode_progress(saved: [u8]) -> Progress {
  json.decode_saved<Progress>(saved) catch e { fail Stop { message: "progress.json: {e}" } }
}

fn read_progress(folder: Path) -> Progress {
  saved = io.read("{folder}/progress.json") catch io.Error { reason: :missing, .. } {
    return Progress {}
  }

  decode_progress(saved)
}

// A file that can't be understood is refused, since without it she could get the wrong credit.
fn decode_printed(saved: [u8]) -> Printed {
  json.decode_saved<Printed>(saved) catch e { fail Stop { message: "printed.json: {e}" } }
}

fn printed_path(folder: Path) -> Path { "{folder}/printed.json" }

fn read_printed(folder: Path) -> Printed {
  saved = io.read(printed_path(folder)) catch io.Error { reason: :missing, .. } {
    return Printed {}
  }

  decode_printed(saved)
}

fn save_printed(folder: Path, course: Course, printing: sheets.Printing) {
  claim before io.update(path, _, _, _) { path == printed_path(folder) }
  claim if succeeds { io.update returned _ }

  io.update(printed_path(folder), contents => {
    var all = if contents is some(saved) { decode_printed(saved) } else { Printed {} }
    all.remember(course, printing.days)
    (json.encode(all) + "\n").into_bytes()
  })
}

// A printing depends on her reports, and a report on what was printed, so they take turns.
fn lock_folder(folder: Path) -> io.Lock { io.lock("{folder}/") }

fn local_today() -> Date {
  here = zone.local(system.time_zone()) catch e { fail Stop { message: "{e}" } }
  here.to_local(Clock.now()).date
}

data Output { text: Text, exit_code: u8 }

fn exit_code_for(plan: Plan) -> u8 {
  claim result == Int(plan.is_late or plan.missing_rehearsals != 0)

  if plan.is_on_track() { 0 } else { 1 }
}

fn show_overview(folder: Path, today: Date) -> Output {
  claim never uses files except [files.read]

  // It shows the plan that her saved reports give, and exits with 1 if that has a warning.
  claim if succeeds {
    any read_course(_, _) returned course {
      any read_progress(_) returned saved {
        plan = saved.plan(course, today)
        result.text == pages.overview(course, plan) and result.exit_code == exit_code_for(plan)
      }
    }
  }

  course = read_course(folder, today)
  plan = read_progress(folder).plan(course, today)
  Output { text: pages.overview(course, plan), exit_code: exit_code_for(plan) }
}

fn print_sheets(folder: Path, today: Date, options: SheetOptions) -> Output {
  // No sheet goes out unless it has been remembered, and nothing else is written.
  claim if succeeds { save_printed returned _ }
  claim never uses files except [files.read, lock_folder, save_printed]
  claim before read_progress(_) { lock_folder returned _ }

  // It prints the plan that her saved reports give, and exits with 1 if that has a warning.
  claim if succeeds {
    any read_course(_, _) returned course {
      any read_progress(_) returned saved {
        plan = saved.plan(course, today)
        result.text == sheets.weekly(course, plan, options.weeks).text
          and result.exit_code == exit_code_for(plan)
      }
    }
  }

  // What goes out is the printing that was remembered.
  claim if succeeds {
    any save_printed(_, _, printing) returned _ { result.text == printing.text }
  }

  course = read_course(folder, today)
  _lock = lock_folder(folder)
  plan = read_progress(folder).plan(course, today)
  printing = sheets.weekly(course, plan, options.weeks)
  save_printed(folder, course, printing)
  Output { text: printing.text, exit_code: exit_code_for(plan) }
}

// Saves a report, and returns the reply to it.
fn report(
  folder: Path,
  today: Date,
  outcome: Outcome,
  words: [Text],
  options: ReportOptions,
) -> Output {
  // A report is confirmed only once it has been saved.
  claim if succeeds { io.update returned _ }
  claim before read_printed(_) { lock_folder returned _ }

  // `done` with no lessons is checked against the sheets that were saved.
  claim before reporting.record(_, _, checked, _, _, said, items) {
    said is not :done
      or not items.is_empty()
      or (last read_printed returned saved and identical(saved, checked))
  }

  course = read_course(folder, today)
  items = words.map(word => naming.parse_item(course, word))
  dates = options.on else Dates { first: today, last: today }
  is_whole_sheet = outcome is :done and items.is_empty()
  lock = lock_folder(folder)
  last_printed = if is_whole_sheet { read_printed(folder) } else { Printed {} }
  var now = Progress {}, recorded = List<Date>(), left_out = List<Date>()
  io.update("{folder}/progress.json", contents => {
    now = if contents is some(saved) { decode_progress(saved) } else { Progress {} }
    left_out = reporting.days_left_out(now, dates)
    recorded = reporting.record(edit now, course, last_printed, today, dates, outcome, items)
    (json.pretty(json.encode(now)) + "\n").into_bytes()
  })

  _ = take lock

  receipt = Receipt { dates, is_whole_sheet, recorded, left_out }
  Output { text: replies.reply(now, course, today, receipt), exit_code: 0 }
}

fn run(options: Options) -> Output {
  today = options.today else local_today()
  match options.command {
    :plan(folder) => show_overview(folder.path(), today)
    :sheets(folder, wanted) => print_sheets(folder.path(), today, wanted)
    :done(folder, words, when) => report(folder.path(), today, :done, words, when)
    :shaky(folder, words, when) => report(folder.path(), today, :shaky, words, when)
    :missed(folder, words, when) => report(folder.path(), today, :missed, words, when)
  }
}

fn main() -> u8 {
  options = cli.read<Options>("leyn") catch e { return cli.report(e) }
  output = run(options) catch failure {
    return match failure {
      Stop(stop) => io.report(2, "leyn: {system.unquoted_line(stop.message)}")
      reporting.Refusal(refusal) => io.report(2, "leyn: {system.unquoted_line(refusal.message)}")
      io.Error(e) => io.report(2, "leyn: {e}")
    }
  }

  io.write_stdout(output.text) catch e {
    return io.report(3, "leyn: the output is incomplete: {e}")
  }

  output.exit_code
}
