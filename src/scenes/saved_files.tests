// Her saved files are never lost or half written, whatever fails or runs at the same time.
import json
import server/scenarios { check_all_or_nothing, check_concurrent, main_host, read_file, write_file }
import ../printed { Printed }
import ../samples
import ./commands { run_on, with_student }

test "the plan starts from her saved progress" with scenarios {
  with_student(samples.ruth, () => {
    write_file(
      "ruth/progress.json",
      `{"days":{"2027-01-10":{"sessions":[{"phrases":["1:1a","1:1b","gone"],"outcome":"done"}]}}}`,
    )
    words = run_on("01-15", "sheets ruth --weeks 1").stdout.replace("\n", " ")
    expect words.contains("Sun 17 Jan: 3 minutes   [ ]  3 min  Lesson 1: Repeat with marks")
    expect words.contains("Note: There's no report for 2 practice days, starting Tue 12 Jan.")
    expect words.contains("Note: Her reports name phrases that aren't in the reading: gone.")
  })
}

test "sheets remembers just the dates that it prints, and plan saves nothing" with scenarios {
  with_student(samples.ruth, () => {
    _ = run_on("01-07", "plan ruth")
    expect read_file("ruth/printed.json") is none

    _ = run_on("01-07", "sheets ruth --weeks 1")
    expect saved_sheets().days.size == 3
    expect sheet_of("01-10")?.lines
      == Set.of([printed.SheetLine { phrases: ["1:1a", "1:1b"], title: "Learn with marks" }])

    _ = run_on("01-07", "sheets ruth")
    first = saved_sheets()
    expect sheet_of("03-04") == printed.DaySheet { lines: Set(), has_rehearsal: false }
    expect sheet_of("03-07") == printed.DaySheet { lines: Set(), has_rehearsal: true }

    expect run_on("03-01", "sheets ruth --weeks 1").exit_code == 1
    changed = saved_sheets().days
      .keys()
      .filter(date => saved_sheets().days.get(date) != first.days.get(date))
    expect changed == [samples.date("2027-03-02"), samples.date("2027-03-04")]
    expect saved_sheets().days.size == 27 and read_file("ruth/progress.json") is none
  })
}

fn saved_sheets() -> Printed {
  saved = read_file("ruth/printed.json") else return Printed {}
  json.decode<Printed>(saved) catch e { panic("{e}") }
}

fn sheet_of(date: Str) -> printed.DaySheet? { saved_sheets().days.get(samples.date("2027-{date}")) }

test "damaged progress is refused, and left as it is" with scenarios {
  with_student(samples.ruth, () => {
    damaged = each("", `{"days":{"2027-01-10":{"sess`, `{"dais":{}}`)
    write_file("ruth/progress.json", damaged)
    result = run_on("01-10", each("done ruth", "plan ruth"))
    expect result.exit_code == 2 and result.stderr.starts_with("leyn: progress.json: ")
    expect read_file("ruth/progress.json") == damaged
  })
}

test "a damaged record of the sheets is refused, and left as it is" with scenarios {
  with_student(samples.ruth, () => {
    damaged = each("", `{"days":{"2027-01-10":{"less`, `{"dais":{}}`)
    write_file("ruth/printed.json", damaged)
    result = run_on("01-10", each("sheets ruth", "done ruth"))
    expect result.exit_code == 2 and result.stdout == ""
    expect result.stderr.starts_with("leyn: printed.json: ")
    expect read_file("ruth/progress.json") is none
    for unaffected in ["plan ruth", "done ruth 1", "shaky ruth 1", "missed ruth"] {
      expect run_on("01-10", unaffected).exit_code == 0
    }

    expect read_file("ruth/printed.json") == damaged
  })
}

test "sheets that can't be remembered aren't printed" with scenarios {
  with_student(samples.ruth, () => {
    main_host().edit_disk(disk => { disk.free_bytes = 0 })
    result = run_on("01-07", "sheets ruth")
    expect result.exit_code == 2 and result.stdout == "" and result.stderr.contains("printed.json")
  })
}

const show_plan: Text = "plan ruth --today 2027-01-12"

test "whatever fails, a report is saved whole or not at all" with scenarios {
  with_student(samples.ruth, () => {
    expect run_on("01-10", "done ruth").exit_code == 0
    check_all_or_nothing("done ruth --today 2027-01-12", reads: [show_plan])
  })
}

test "whatever fails, a printing is saved whole or not at all, and her reports stay"
    with scenarios {
  with_student(samples.ruth, () => {
    expect run_on("01-10", "sheets ruth --weeks 2").exit_code == 0
    expect run_on("01-10", "shaky ruth 1").exit_code == 0
    reports = read_file("ruth/progress.json")
    check_all_or_nothing("sheets ruth --weeks 1 --today 2027-01-12")
    expect read_file("ruth/progress.json") == reports
  })
}

table Concurrent | arguments: Str {
  whole_day      | "done ruth --today 2027-01-10"
  one_lesson     | "shaky ruth 1 --today 2027-01-10"
  another_day    | "done ruth 2 --today 2027-01-12"
  plan           | "plan ruth --today 2027-01-12"
}

test "two commands at once act as if one ran after the other" (
  first: Concurrent,
  second: Concurrent,
) with scenarios {
  with_student(samples.ruth, () => {
    check_concurrent(first.arguments, second.arguments, reads: [show_plan])
  })
}

table Rival      | arguments: Str {
  catch_up       | "done ruth --on 2027-01-10..2027-01-12 --today 2027-01-12"
  correction     | "shaky ruth 1 --on 2027-01-10 --today 2027-01-12"
  other_printing | "sheets ruth --weeks 2 --today 2027-01-10"
}

// The order matters. A printing that comes before the catch-up takes Sunday to be missed.
test "a printing beside another command acts as if one ran after the other" with scenarios {
  set_time_limit(120s)
  with_student(samples.ruth, () => {
    expect run_on("01-10", "sheets ruth --weeks 1").exit_code == 0
    printing = "sheets ruth --weeks 1 --today 2027-01-12"
    rival = each(Rival.all).arguments
    if each(true, false) {
      check_concurrent(printing, rival)
    } else {
      check_concurrent(rival, printing)
    }
  })
}

test "an aliyah and a shaky lesson at once act as if one ran after the other" with scenarios {
  with_student(samples.dina, followed_until: "01-28", () => {
    check_concurrent(
      "done dina Rishon --today 2027-01-31",
      "shaky dina 2 --on {each("2027-01-30", "2027-01-31")} --today 2027-01-31",
    )
  })
}
