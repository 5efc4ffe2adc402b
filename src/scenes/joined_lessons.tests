// Each phrase goes by its own reports when the tutor joins or splits lessons.
import server/scenarios { CommandResult, write_file }
import ../samples
import ./commands { next_step, run_on, with_student }

test "a lesson that has been joined to a reported one isn't confirmed as done" with scenarios {
  with_student(samples.ruth, () => {
    expect run_on("01-10", "done ruth 1").exit_code == 0
    write_file(
      "ruth/reading.txt",
      samples.ruth + "\nlesson words: 14\nlesson melodies: 2\npace: 50",
    )
    expect run_on("01-10", "done ruth").stdout.lines()[0]
      == "Sun 10 Jan: lesson 2 done; part of lesson 1 done"
    expect next_step("01-10", "ruth", 1) == "Learn with marks"

    expect run_on("01-10", "done ruth 1").stdout.lines()[0] == "Sun 10 Jan: lessons 1-2 done"
    expect next_step("01-10", "ruth", 1) == "Repeat with marks"
  })
}

test "a shaky report on a joined lesson sends each of its phrases back" with scenarios {
  with_student(samples.tali("break"), followed_until: "01-25", () => {
    write_file("tali/reading.txt", samples.tali(""))
    expect run_on("01-26", "shaky tali 1").exit_code == 0
    write_file("tali/reading.txt", samples.tali("break"))
    expect run_on("01-27", "plan tali") == CommandResult {
      stdout: """
        Tali: Test
        Ceremony: Sat 13 Mar 2027
        Ready: Thu 4 Feb 2027
        Final rehearsals: Tue 9 Mar, Wed 10 Mar, Thu 11 Mar

        Lesson  Phrases  Words  New melodies  Next step
             1  a            8  etnachta      Learn without marks
             2  b            8  katon         Learn without marks

        """,
    }
  })
}

test "naming a joined lesson as done for an earlier day leaves her ready" with scenarios {
  with_student(samples.tali("break"), followed_until: "01-25", () => {
    write_file("tali/reading.txt", samples.tali(""))
    expect run_on("01-25", "done tali 1 --on 2027-01-12") == CommandResult {
      stdout: """
        Tue 12 Jan: lesson 1 done
        Unless all went as the sheet said, print new sheets.

        Ceremony: Sat 13 Mar 2027
        Ready: now
        Final rehearsals: Tue 9 Mar, Wed 10 Mar, Thu 11 Mar

        """,
    }
  })
}

test "correcting one half of a split lesson leaves the other half ready" with scenarios {
  with_student(samples.tali(""), followed_until: "01-20", () => {
    write_file("tali/reading.txt", samples.tali("break"))
    expect run_on("01-20", "shaky tali 2 --on 2027-01-11") == CommandResult {
      stdout: """
        Mon 11 Jan: lesson 1 done; lesson 2 shaky
        Unless all went as the sheet said, print new sheets.

        Note: Some reports for lesson 2 don't count, starting Tue 12 Jan, since their
        sheets had steps that no longer come next.

        Ceremony: Sat 13 Mar 2027
        Ready: Thu 28 Jan 2027
        Final rehearsals: Tue 9 Mar, Wed 10 Mar, Thu 11 Mar

        Note: There's no report for 1 practice day, starting Tue 19 Jan. A day counts
        as missed until it's reported.

        """,
    }

    expect run_on("01-20", "plan tali").stdout.ends_with("""
      Lesson  Phrases  Words  New melodies  Next step
           1  a            8  etnachta      Refresh without marks
           2  b            8  katon         Repeat with marks

      """)
  })
}

test "the other half of a split lesson also stays ready if the reports named the lesson"
    with scenarios {
  with_student(samples.tali(""), () => {
    for day in [10, 11, 12, 14, 18] { expect run_on("01-{day}", "done tali 1").exit_code == 0 }
    write_file("tali/reading.txt", samples.tali("break"))
    expect run_on("01-20", "missed tali 2 --on 2027-01-11").exit_code == 0
    expect run_on("01-20", "plan tali") == CommandResult {
      stdout: """
        Tali: Test
        Ceremony: Sat 13 Mar 2027
        Ready: Sun 24 Jan 2027
        Final rehearsals: Tue 9 Mar, Wed 10 Mar, Thu 11 Mar

        Lesson  Phrases  Words  New melodies  Next step
             1  a            8  etnachta      Refresh without marks
             2  b            8  katon         Review without marks

        """,
    }
  })
}
