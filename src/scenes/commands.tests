// What the scenes share. A scene runs the real main on a simulated machine, and a day such as
// "01-10" is in 2027.
import json
import server/scenarios { CommandResult, read_file, run_command, write_file }
import ../main
import ../progress { Progress }

// Runs the scene with one folder, which has this reading and the student's name in lower case. With
// `followed_until`, she has first done all that was planned from her start through that day.
pub fn with_student(reading: Str, followed_until: Str? = none, scene: fn()) {
  folder = setting(reading, "student").lower_ascii()
  scenarios.run(main.main, autostart: false, files: [("{folder}/reading.txt", reading)], () => {
    if followed_until is some(last) {
      days = "{setting(reading, "start")}..2027-{last}"
      expect run_on(last, "done {folder} --on {days}").exit_code == 0
    }

    scene()
  })
}

fn setting(reading: Str, name: Str) -> Text {
  rest = reading.cut_text("{name}: ").1 else panic("every reading has it")
  copy rest.cut('\n').0
}

pub fn run_on(today: Str, arguments: Str) -> CommandResult {
  run_command("{arguments} --today 2027-{today}")
}

pub fn first_line(today: Str, arguments: Str) -> Text {
  copy run_on(today, arguments).stdout.cut('\n').0
}

// The step that `plan` shows next for a lesson.
pub fn next_step(today: Str, folder: Str, lesson: Int) -> Text {
  row = run_on(today, "plan {folder}").stdout
      .lines()
      .first_where(line => line.trim().starts_with("{lesson}  "))
    else panic("it's in the table")
  copy row.split_text("  ").last() else panic("it has columns")
}

// The first paragraph that has these words, as one line.
pub fn paragraph_with(words: Str, page: Str) -> Text? {
  page.split_text("\n\n")
    .map(each => each.replace("\n", " "))
    .first_where(each => each.contains(words))
}

pub fn refused(message: Str) -> CommandResult {
  CommandResult { exit_code: 2, stderr: "leyn: {message}\n" }
}

pub fn saved_progress(folder: Str) -> Progress {
  saved = read_file("{folder}/progress.json") else return Progress {}
  json.decode<Progress>(saved) catch e { panic("{e}") }
}

// Saves reports of rehearsals on these dates, as an earlier version or tutor's file allowed.
pub fn write_rehearsals(folder: Str, ceremony: Str, dates: [Text]) {
  report = `{"sessions":[],"rehearsal":{"ceremony":"` + ceremony + `","was_held":true}}`
  days = dates.map(date => "\"{date}\":{report}").join(",")
  write_file("{folder}/progress.json", `{"days":{` + days + "}}")
}
