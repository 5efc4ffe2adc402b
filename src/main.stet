// The command line, and the files in a student's folder.
import cli
import io
import system
import ./course { Course }
import ./course_file
import ./pages

// Divides a Torah reading into daily practice. FOLDER holds the tutor's reading.txt.
data Options { command: Command }

type Command =
  | plan(folder: cli.File)  // show the lessons

Options is cli.Cli { command as "COMMAND" }

// Why a command can't go on, in words for the user.
data Stop { message: Text }

fn read_course(folder: Path) -> Course {
  text = io.read_text("{folder}/reading.txt")
  course_file.parse(text) catch mistake {
    place = if mistake.line is some(line) { ", line {line}" } else { "" }
    fail Stop { message: "reading.txt{place}: {mistake.message}" }
  }
}

fn run(options: Options) -> Text {
  match options.command {
    :plan(folder) => pages.overview(read_course(folder.path()))
  }
}

fn main() -> u8 {
  options = cli.read<Options>("leyn") catch e { return cli.report(e) }
  text = run(options) catch failure {
    return match failure {
      Stop(stop) => io.report(2, "leyn: {system.unquoted_line(stop.message)}")
      io.Error(e) => io.report(2, "leyn: {e}")
    }
  }

  io.write_stdout(text) catch e { return io.report(3, "leyn: the output is incomplete: {e}") }
  0
}
