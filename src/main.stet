// The command line, and the files in a student's folder.
import cli
import io
import json
import system
import time { Date }
import zone
import ./course { Course }
import ./course_file
import ./pages
import ./planning { Plan }
import ./progress { Progress }
import ./sheets

// Divides a Torah reading into daily practice. FOLDER holds the tutor's reading.txt.
data Options {
  today: Date?,  // act as if it were this date
  command: Command,
}

type Command =
  | plan(folder: cli.File)                  // show the lessons and the date she should be ready
  | sheets(folder: cli.File, SheetOptions)  // print a practice sheet for each week

type WeekCount = Int where it >= 1

data SheetOptions {
  weeks: WeekCount?,  // print only the first N sheets
}

Options is cli.Cli { today as "--today DATE", command as "COMMAND" }
SheetOptions is cli.Cli

// Why a command can't go on, in words for the user.
data Stop { message: Text }

fn read_course(folder: Path) -> Course {
  text = io.read_text("{folder}/reading.txt")
  course_file.parse(text) catch mistake {
    place = if mistake.line is some(line) { ", line {line}" } else { "" }
    fail Stop { message: "reading.txt{place}: {mistake.message}" }
  }
}

// A file that can't be understood is refused, since saving over it would lose her reports.
fn decode_progress(saved: [u8]) -> Progress {
  json.decode_saved<Progress>(saved) catch e { fail Stop { message: "progress.json: {e}" } }
}

fn read_progress(folder: Path) -> Progress {
  saved = io.read("{folder}/progress.json") catch io.Error { reason: :missing, .. } {
    return Progress {}
  }

  decode_progress(saved)
}

fn local_today() -> Date {
  here = zone.local(system.time_zone()) catch e { fail Stop { message: "{e}" } }
  here.to_local(Clock.now()).date
}

data Output { text: Text, exit_code: u8 }

// Prints a view of today's plan, and exits with 1 if the plan has a warning.
fn show(folder: Path, today: Date, view: fn(Course, Plan) -> Text) -> Output {
  course = read_course(folder)
  if today >= course.ceremony {
    fail Stop {
      message: "the ceremony's date is {course.ceremony}, so there's nothing left to plan",
    }
  }

  plan = planning.make(course, read_progress(folder).status(course, today))
  Output { text: view(course, plan), exit_code: if plan.is_on_track() { 0 } else { 1 } }
}

fn run(options: Options) -> Output {
  today = options.today else local_today()
  match options.command {
    :plan(folder) => show(folder.path(), today, pages.overview)
    :sheets(folder, wanted) =>
      show(folder.path(), today, (course, plan) => sheets.weekly(course, plan, wanted.weeks))
  }
}

fn main() -> u8 {
  options = cli.read<Options>("leyn") catch e { return cli.report(e) }
  output = run(options) catch failure {
    return match failure {
      Stop(stop) => io.report(2, "leyn: {system.unquoted_line(stop.message)}")
      io.Error(e) => io.report(2, "leyn: {e}")
    }
  }

  io.write_stdout(output.text) catch e {
    return io.report(3, "leyn: the output is incomplete: {e}")
  }

  output.exit_code
}
