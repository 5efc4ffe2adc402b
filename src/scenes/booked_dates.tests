// Final rehearsals on booked dates, and the ones that are planned again when those are lost.
import server/scenarios { CommandResult, write_file }
import ../samples { outdated }
import ./commands { first_line, refused, run_on, with_student }

test "a booked date has one of the rehearsals, and the days until the next are ordinary ones"
    with scenarios {
  with_student(samples.leah("booked: 2027-02-25"), () => {
    expect run_on("02-07", "plan leah") == CommandResult {
      stdout: """
        Leah: Pekudei
        Ceremony: Sat 13 Mar 2027
        Ready: Sun 21 Feb 2027
        Final rehearsals: Thu 25 Feb (booked), Wed 10 Mar, Thu 11 Mar

        Aliyah  Lessons  Words  Minutes  Next run-through
        Shevii  1-3         25        2  Mon 22 Feb
        Maftir  4           10        1  Wed 24 Feb

        Lesson  Phrases  Words  New melodies  Next step
             1  40:28        6                Learn with marks
             2  40:29a       8                Learn with marks
             3  40:29b      11                Learn with marks
             4  40:34       10                Learn with marks

        """,
    }

    expect run_on("02-21", "done leah --on 2027-02-07..2027-02-20") == CommandResult {
      stdout: """
        Sun 7 Feb: lessons 1-3 done
        Mon 8 Feb: lessons 1-4 done
        Wed 10 Feb: lessons 1-3 done
        Thu 11 Feb: lesson 4 done
        Sun 14 Feb: lessons 1-4 done
        Wed 17 Feb: lesson 4 done
        Thu 18 Feb: lessons 1-3 done

        Ceremony: Sat 13 Mar 2027
        Ready: Sun 21 Feb 2027
        Final rehearsals: Thu 25 Feb (booked), Wed 10 Mar, Thu 11 Mar

        """,
    }

    expect run_on("02-21", "sheets leah --weeks 1") == CommandResult {
      stdout: """
        Leah: Pekudei
        Ceremony: Sat 13 Mar 2027
        Ready: Sun 21 Feb 2027
        Final rehearsals: Thu 25 Feb (booked), Wed 10 Mar, Thu 11 Mar

        == Week ending Sat 27 Feb 2027 ==

        Sun 21 Feb: 2 minutes
          [ ]  2 min  Lesson 4: Review without marks

        Mon 22 Feb: 2 minutes
          [ ]  2 min  Shevii: Run through without marks

        Wed 24 Feb: 1 minute
          [ ]  1 min  Maftir: Run through without marks

        Thu 25 Feb: 2 minutes
          [ ]  2 min  FINAL REHEARSAL of the whole reading, without marks

        Shevii    40:28 to 40:29b  25 words  Vayasem
        Maftir    40:34            10 words  Vayechas
        Lesson 4  40:34            10 words  Vayechas

        If you miss a step, or it's still shaky, report it and print a new sheet.
        Don't go on to the lesson's next step from this one.

        """,
    }

    expect run_on("03-01", "done leah --on 2027-02-21..2027-03-01") == CommandResult {
      stdout: """
        Sun 21 Feb: lesson 4 done
        Mon 22 Feb: lessons 1-3 done
        Wed 24 Feb: lesson 4 done
        Thu 25 Feb: rehearsal done
        Sun 28 Feb: lessons 1-3 done
        Mon 1 Mar: lesson 4 done

        Ceremony: Sat 13 Mar 2027
        Ready: now
        Final rehearsals: 1 done, Wed 10 Mar, Thu 11 Mar

        """,
    }
  })
}

test "a booked rehearsal stays if she won't be ready for it, and she's warned" with scenarios {
  lines = "booked: 2027-03-11\nbooked: 2027-02-16\non: 2027-02-16 2"
  with_student(samples.leah(lines, start: "2027-02-14"), () => {
    expect run_on("02-14", "sheets leah --weeks 1") == CommandResult {
      exit_code: 1,
      stdout: """
        Leah: Pekudei
        Ceremony: Sat 13 Mar 2027
        Ready: Sun 28 Feb 2027
        Final rehearsals: Tue 16 Feb (booked), Wed 10 Mar, Thu 11 Mar (booked)

        WARNING: She won't be ready before the next final rehearsal.

        Adding 60 minutes to each practice day wouldn't be enough.

        == Week ending Sat 20 Feb 2027 ==

        Sun 14 Feb: 18 minutes
          [ ]  4 min  Lesson 1: Learn with marks
          [ ]  6 min  Lesson 2: Learn with marks
          [ ]  8 min  Lesson 3: Learn with marks

        Mon 15 Feb: 19 minutes
          [ ]  3 min  Lesson 1: Repeat with marks
          [ ]  4 min  Lesson 2: Repeat with marks
          [ ]  5 min  Lesson 3: Repeat with marks
          [ ]  7 min  Lesson 4: Learn with marks

        Tue 16 Feb: 2 minutes
          [ ]  2 min  FINAL REHEARSAL of the whole reading, with marks for lessons 1-4

        Wed 17 Feb: 18 minutes
          [ ]  4 min  Lesson 1: Learn without marks
          [ ]  6 min  Lesson 2: Learn without marks
          [ ]  8 min  Lesson 3: Learn without marks

        Thu 18 Feb: 5 minutes
          [ ]  5 min  Lesson 4: Repeat with marks

        Lesson 1  40:28    6 words  Vayasem
        Lesson 2  40:29a   8 words
        Lesson 3  40:29b  11 words
        Lesson 4  40:34   10 words  Vayechas

        If you miss a step, or it's still shaky, report it and print a new sheet.
        Don't go on to the lesson's next step from this one.

        """,
    }
  })
}

test "a booking that can't be kept is refused with its line, even once it has passed"
    with scenarios {
  (lines, message) = each<(Str, Str)>(
    (
      "booked: 2027-02-26",
      "line 6: 2027-02-26 has to be a practice day of at least 2 minutes for the rehearsal",
    ),
    (
      "booked: 2027-02-25\nbooked: 2027-02-11",
      "line 7: 2027-02-11 is before the final weeks, which begin on 2027-02-13",
    ),
    (
      "booked: 2027-03-04\nbooked: 2027-02-25\nrehearsals: 1",
      "line 7: more dates are booked than the 1 rehearsal wanted",
    ),
  )
  with_student(samples.leah(lines), () => {
    expect run_on(each("02-07", "03-12"), "plan leah") == refused("reading.txt, {message}")
  })
}

test "rehearsals can be reported from a booked one on, and a missed one is planned until it's made up"
    with scenarios {
  with_student(samples.leah("booked: 2027-02-25"), followed_until: "02-24", () => {
    expect run_on("02-24", "done leah rehearsal")
      == refused("the final rehearsals haven't begun by 2027-02-24")
    expect run_on("02-25", "done leah rehearsal").stdout
      .ends_with("Final rehearsals: 1 done, Wed 10 Mar, Thu 11 Mar\n")
    expect run_on("02-25", "missed leah rehearsal").stdout
      .ends_with("Final rehearsals: Mon 8 Mar, Wed 10 Mar, Thu 11 Mar\n")
    expect run_on("02-26", "plan leah").exit_code == 0

    // Once that day has gone by too, she's warned.
    expect run_on("03-09", "plan leah").stdout.contains("""
      Final rehearsals: Wed 10 Mar, Thu 11 Mar

      WARNING: There's no day left for 1 final rehearsal of the 3 wanted.
      """)

    expect run_on("03-09", "plan leah").exit_code == 1
    expect run_on("02-26", "done leah rehearsal").stdout
      .ends_with("Final rehearsals: 1 done, Wed 10 Mar, Thu 11 Mar\n")
    expect run_on("02-26", "plan leah").exit_code == 0
  })
}

test "adding or removing a booking outdates the days that it changes, and she keeps her progress"
    with scenarios {
  with_student(samples.leah("booked: 2027-02-25"), followed_until: "02-24", () => {
    (before, after, dates) = each<(Str, Str, Str)>(
      ("booked: 2027-02-25", "", "Mon 8 Mar"),
      ("", "booked: 2027-02-25", "Thu 25 Feb (booked)"),
    )
    write_file("leah/reading.txt", samples.leah(before))
    expect run_on("02-25", "sheets leah").exit_code == 0
    write_file("leah/reading.txt", samples.leah(after))
    expect run_on("02-25", "done leah") == refused(outdated("02-25"))
    expect run_on("02-25", "sheets leah").stdout
      .contains("Ready: now\nFinal rehearsals: {dates}, Wed 10 Mar, Thu 11 Mar\n")
    expect run_on("02-25", "done leah").exit_code == 0
  })
}

test "a rehearsal that she held stays done when its booking is removed" with scenarios {
  with_student(samples.leah("booked: 2027-02-25"), followed_until: "02-24", () => {
    expect first_line("02-25", "done leah") == "Thu 25 Feb: rehearsal done"
    write_file("leah/reading.txt", samples.leah(""))
    expect run_on("02-26", "plan leah").stdout
      .contains("Final rehearsals: 1 done, Mon 8 Mar, Wed 10 Mar, Thu 11 Mar\n")
  })
}

const break_and_booking: Str = "break\nbooked: 2027-02-25"

test "a booked rehearsal that she misses is planned again, until she makes it up" with scenarios {
  with_student(samples.tali(break_and_booking), followed_until: "02-24", () => {
    expect run_on("02-25", "missed tali") == CommandResult {
      stdout: """
        Thu 25 Feb: missed
        Unless all went as the sheet said, print new sheets.

        Ceremony: Sat 13 Mar 2027
        Ready: now
        Final rehearsals: Tue 9 Mar, Wed 10 Mar, Thu 11 Mar

        """,
    }

    expect run_on("02-28", "done tali rehearsal") == CommandResult {
      stdout: """
        Sun 28 Feb: rehearsal done
        Unless all went as the sheet said, print new sheets.

        Ceremony: Sat 13 Mar 2027
        Ready: now
        Final rehearsals: 1 done, Wed 10 Mar, Thu 11 Mar

        """,
    }
  })
}

test "a booked rehearsal is planned again if it's unreported, or the ceremony has moved"
    with scenarios {
  with_student(samples.tali(break_and_booking), followed_until: "02-24", () => {
    expect run_on("02-25", "plan tali").stdout
      .contains("Final rehearsals: Thu 25 Feb (booked), Wed 10 Mar, Thu 11 Mar\n")
    expect run_on("02-26", "plan tali").stdout
      .contains("Final rehearsals: Tue 9 Mar, Wed 10 Mar, Thu 11 Mar\n")

    expect run_on("02-25", "done tali").exit_code == 0
    write_file("tali/reading.txt", samples.tali(break_and_booking).replace("03-13", "03-20"))
    moved = run_on("02-26", "plan tali")
    expect moved.stdout.contains("Final rehearsals: Tue 16 Mar, Wed 17 Mar, Thu 18 Mar\n")
    expect moved.exit_code == 0
  })
}

test "a printed day is outdated if it gains or loses a rehearsal that's planned again"
    with scenarios {
  with_student(samples.tali(break_and_booking), followed_until: "02-24", () => {
    (before, after) = each(("done", "missed"), ("missed", "done"))
    expect run_on("02-25", "{before} tali rehearsal").exit_code == 0
    expect run_on("02-25", "sheets tali").stderr == ""
    expect run_on("02-25", "{after} tali rehearsal").exit_code == 0
    expect run_on("03-11", "done tali --on 2027-02-26..2027-03-11") == refused(outdated("03-09"))

    expect run_on("02-25", "sheets tali").exit_code == 0
    expect run_on("03-11", "done tali --on 2027-02-26..2027-03-11").stdout
      .ends_with("Final rehearsals: 3 done\n")
  })
}

test "a day that has only a rehearsal that's planned again needs a report" with scenarios {
  with_student(samples.tali(break_and_booking), followed_until: "02-24", () => {
    expect run_on("02-25", "missed tali").exit_code == 0
    expect run_on("03-08", "done tali --on 2027-02-26..2027-03-08").exit_code == 0
    expect run_on("03-10", "done tali").stderr.contains("2027-03-09 has no report")
  })
}

test "naming only a lesson on a booked date plans another rehearsal, until that's reported too"
    with scenarios {
  reading = samples.tali(break_and_booking).replace("01-10", "02-07")
  with_student(reading, followed_until: "02-24", () => {
    expect run_on("02-25", "done tali 1") == CommandResult {
      stdout: """
        Thu 25 Feb: lesson 1 done
        Unless all went as the sheet said, print new sheets.

        Ceremony: Sat 13 Mar 2027
        Ready: now
        Final rehearsals: Tue 9 Mar, Wed 10 Mar, Thu 11 Mar

        """,
    }

    expect run_on("02-25", "done tali") == CommandResult {
      stdout: """
        Thu 25 Feb: rehearsal done; lesson 1 done

        Ceremony: Sat 13 Mar 2027
        Ready: now
        Final rehearsals: 1 done, Wed 10 Mar, Thu 11 Mar

        """,
    }
  })
}

test "after the ceremony moves, a rehearsal that's said to be done counts once it's named again"
    with scenarios {
  reading = samples.tali(break_and_booking).replace("01-10", "02-07")
  with_student(reading, followed_until: "02-25", () => {
    write_file("tali/reading.txt", reading.replace("03-13", "03-20"))
    expect run_on("02-26", "done tali --on 2027-02-25") == CommandResult {
      stdout: """
        Thu 25 Feb: rehearsal done

        Ceremony: Sat 20 Mar 2027
        Ready: now
        Final rehearsals: Tue 16 Mar, Wed 17 Mar, Thu 18 Mar

        """,
    }

    expect run_on("02-26", "done tali rehearsal --on 2027-02-25") == CommandResult {
      stdout: """
        Thu 25 Feb: rehearsal done
        Unless all went as the sheet said, print new sheets.

        Ceremony: Sat 20 Mar 2027
        Ready: now
        Final rehearsals: 1 done, Wed 17 Mar, Thu 18 Mar

        """,
    }
  })
}
