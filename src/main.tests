// These tests run the real main on a simulated machine.
import server/scenarios {
  CommandResult, check_all_or_nothing, check_concurrent, read_file, run_command, write_file,
}
import ./samples { heading }

const reading = heading + """
  practice: Sun Tue Thu 20
  knows: sof pasuk
  1:1a | 3 | etnachta | Bereshit
  1:1b | 4 | sof pasuk
  break
  1:2a | 7 | katon, etnachta | Veha'aretz
  break
  1:2b | 7 | katon, sof pasuk
  """

fn with_folder(scene: fn()) {
  scenarios.run(main, autostart: false, files: [("maya/reading.txt", reading)], scene)
}

fn refused(message: Str) -> CommandResult {
  CommandResult { exit_code: 2, stderr: "leyn: {message}\n" }
}

fn run_on(today: Str, arguments: Str) -> CommandResult {
  run_command("{arguments} --today 2027-{today}")
}

test "plan shows the ready date and the lessons" with scenarios {
  with_folder(() => {
    expect run_on("01-07", "plan maya") == CommandResult {
      stdout: """
        Maya: Genesis 1
        Ceremony: Sat 13 Mar 2027
        Ready: Tue 26 Jan 2027
        Final rehearsals: Sun 7 Mar, Tue 9 Mar, Thu 11 Mar

        Lesson  Phrases       Words  New melodies  Next step
             1  1:1a to 1:1b      7  etnachta      Learn with marks
             2  1:2a              7  katon         Learn with marks
             3  1:2b              7                Learn with marks

        """,
    }
  })
}

test "a plan that falls short says so, and exits with 1" with scenarios {
  with_folder(() => {
    late = run_on("03-08", "plan maya")
    expect late.exit_code == 1
    expect late.stdout.contains("""
      Ready: Thu 25 Mar 2027
      Final rehearsals: Tue 9 Mar, Thu 11 Mar

      WARNING: She won't be ready before the next final rehearsal. At the ceremony
      she would still need the marks for lessons 1-3.

      WARNING: There's no day left for 1 final rehearsal of the 3 wanted. Each needs
      a practice day of at least 2 minutes.

      Adding 60 minutes to each practice day wouldn't be enough.
      """)

    expect run_on("03-13", "plan maya")
      == refused("the ceremony's date is 2027-03-13, so there's nothing left to plan")
  })
}

test "a lesson that's too long is explained" with scenarios {
  with_folder(() => {
    write_file("maya/reading.txt", reading + "\n1:3 | 30 | katon")
    words = run_on("01-07", "plan maya").stdout.replace("\n", " ")
    expect words.contains("Ready: no date")
    expect words.contains("Lesson 3 needs a session of 25 minutes")
    expect words.contains("Adding 5 minutes to each practice day would put her on track.")
    expect words.contains(
      "The breaks don't allow lesson 3 to be kept to 12 words and 1 new melody."
    )
  })
}

test "a missing file or a mistake in it is reported" with scenarios {
  with_folder(() => {
    expect run_command("plan dina") == refused(`"dina/reading.txt": no such file or folder`)
    write_file("maya/reading.txt", heading + "pace:")
    expect run_command("plan maya") == refused(`reading.txt, line 5: "pace" needs a value`)
  })
}

test "sheets prints every week, or the first few" with scenarios {
  with_folder(() => {
    expect run_on("01-07", "sheets maya").stdout.count("== Week ending") == 9
    expect run_on("01-07", "sheets maya --weeks 2").stdout.count("== Week ending") == 2
    expect run_on("01-07", "sheets maya --weeks 0").exit_code == 2
    expect run_on("03-08", "sheets maya").exit_code == 1
  })
}

test "the plan starts from her saved progress" with scenarios {
  with_folder(() => {
    write_file(
      "maya/progress.json",
      `{"days":{"2027-01-10":{"sessions":[{"phrases":["1:1a","1:1b","gone"],"outcome":"done"}]}}}`,
    )
    words = run_on("01-15", "sheets maya --weeks 1").stdout.replace("\n", " ")
    expect words.contains("Sun 17 Jan: 3 minutes   [ ]  3 min  Lesson 1: Repeat with marks")
    expect words.contains("Note: There's no report for 2 practice days, starting Tue 12 Jan.")
    expect words.contains("Note: Her reports name phrases that aren't in the reading: gone.")
  })
}

test "a report is saved, and moves the ready date" with scenarios {
  with_folder(() => {
    expect run_on("01-10", "done maya") == CommandResult {
      stdout: """
        Sun 10 Jan: lesson 1 done

        Ceremony: Sat 13 Mar 2027
        Ready: Tue 26 Jan 2027
        Final rehearsals: Sun 7 Mar, Tue 9 Mar, Thu 11 Mar

        """,
    }

    expect run_on("01-11", "done maya").stdout
      .starts_with("There was nothing to report for 2027-01-11.")
    expect run_on("01-13", "shaky maya 1 --on 2027-01-12").stdout.contains("Ready: Thu 28 Jan 2027")
    expect run_on("01-13", "plan maya").stdout.contains("etnachta      Repeat with marks")
    expect run_on("01-13", "done maya 4")
      == refused(`expected a lesson from 1 to 3 or "rehearsal", not "4"`)
  })
}

test "damaged progress is refused, and left as it is" with scenarios {
  with_folder(() => {
    damaged = each("", `{"days":{"2027-01-10":{"sess`, `{"dais":{}}`)
    write_file("maya/progress.json", damaged)
    result = run_on("01-10", each("done maya", "plan maya"))
    expect result.exit_code == 2 and result.stderr.starts_with("leyn: progress.json: ")
    expect read_file("maya/progress.json") == damaged
  })
}

const show_plan: Text = "plan maya --today 2027-01-12"

table Concurrent | arguments: Str {
  whole_day      | "done maya --today 2027-01-10"
  one_lesson     | "shaky maya 1 --today 2027-01-10"
  another_day    | "done maya 2 --today 2027-01-12"
  plan           | "plan maya --today 2027-01-12"
}

test "two commands at once act as if one ran after the other" (
  first: Concurrent,
  second: Concurrent,
) with scenarios {
  with_folder(() => check_concurrent(first.arguments, second.arguments, reads: [show_plan]))
}

test "whatever fails, a report is saved whole or not at all" with scenarios {
  with_folder(() => {
    expect run_on("01-10", "done maya").exit_code == 0
    check_all_or_nothing("done maya --today 2027-01-12", reads: [show_plan])
  })
}
