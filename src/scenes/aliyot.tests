// How aliyot are shown, run through and reported.
import server/scenarios { CommandResult, read_file, write_file }
import ../samples { heading }
import ./commands { first_line, refused, run_on, with_student }

test "plan has a table of the aliyot, and a sheet says where to find those that it names"
    with scenarios {
  with_student(samples.dina, () => {
    expect run_on("01-10", "plan dina") == CommandResult {
      stdout: """
        Dina: Bereshit, Genesis 1:1-5
        Ceremony: Sat 27 Feb 2027
        Ready: Sun 31 Jan 2027
        Final rehearsals: Mon 22 Feb, Wed 24 Feb, Thu 25 Feb

        Aliyah  Lessons  Words  Minutes  Next run-through
        Rishon  1-3         21        2  Mon 25 Jan
        Sheni   4-7         31        2  Wed 3 Feb

        Lesson  Phrases  Words  New melodies  Next step
             1  1:1          7                Learn with marks
             2  1:2a         8                Learn with marks
             3  1:2b         6                Learn with marks
             4  1:3          6                Learn with marks
             5  1:4         12  tevir         Learn with marks
             6  1:5a         7                Learn with marks
             7  1:5b         6                Learn with marks

        """,
    }

    expect run_on("01-28", "done dina --on 2027-01-10..2027-01-28") == CommandResult {
      stdout: """
        Sun 10 Jan: lessons 1-3 done
        Mon 11 Jan: lessons 1-4 done
        Wed 13 Jan: lessons 1-3 done
        Thu 14 Jan: lessons 4-5 done
        Sun 17 Jan: lessons 1-5 done
        Mon 18 Jan: lessons 5-6 done
        Wed 20 Jan: lessons 4-7 done
        Thu 21 Jan: lessons 1-3, 6-7 done
        Sun 24 Jan: lessons 4-7 done
        Mon 25 Jan: lessons 1-3 done
        Wed 27 Jan: lesson 7 done
        Thu 28 Jan: lesson 6 done

        Ceremony: Sat 27 Feb 2027
        Ready: Sun 31 Jan 2027
        Final rehearsals: Mon 22 Feb, Wed 24 Feb, Thu 25 Feb

        """,
    }

    expect run_on("01-31", "sheets dina --weeks 2") == CommandResult {
      stdout: """
        Dina: Bereshit, Genesis 1:1-5
        Ceremony: Sat 27 Feb 2027
        Ready: Sun 31 Jan 2027
        Final rehearsals: Mon 22 Feb, Wed 24 Feb, Thu 25 Feb

        == Week ending Sat 6 Feb 2027 ==

        Sun 31 Jan: 3 minutes
          [ ]  1 min  Lesson 7: Review without marks
          [ ]  1 min  Lesson 4: Refresh without marks
          [ ]  1 min  Lesson 5: Refresh without marks

        Mon 1 Feb: 2 minutes
          [ ]  2 min  Rishon: Run through without marks

        Wed 3 Feb: 2 minutes
          [ ]  2 min  Sheni: Run through without marks

        Thu 4 Feb: 2 minutes
          [ ]  2 min  Rishon: Run through without marks

        Rishon    1:1 to 1:2b  21 words  Bereshit bara
        Sheni     1:3 to 1:5b  31 words  Vayomer Elohim
        Lesson 4  1:3           6 words  Vayomer Elohim
        Lesson 5  1:4          12 words  Vayar Elohim
        Lesson 7  1:5b          6 words  vayhi erev

        If you miss a step, or it's still shaky, report it and print a new sheet.
        Don't go on to the lesson's next step from this one.
        \u{c}
        Dina: Bereshit, Genesis 1:1-5
        Ceremony: Sat 27 Feb 2027
        Ready: Sun 31 Jan 2027
        Final rehearsals: Mon 22 Feb, Wed 24 Feb, Thu 25 Feb

        == Week ending Sat 13 Feb 2027 ==

        Sun 7 Feb: 2 minutes
          [ ]  2 min  Sheni: Run through without marks

        Mon 8 Feb: 2 minutes
          [ ]  2 min  Rishon: Run through without marks

        Wed 10 Feb: 2 minutes
          [ ]  2 min  Sheni: Run through without marks

        Thu 11 Feb: 2 minutes
          [ ]  2 min  Rishon: Run through without marks

        Rishon  1:1 to 1:2b  21 words  Bereshit bara
        Sheni   1:3 to 1:5b  31 words  Vayomer Elohim

        If you miss a step, or it's still shaky, report it and print a new sheet.
        Don't go on to the lesson's next step from this one.

        """,
    }
  })
}

test "an aliyah that fits no day has no next run-through" with scenarios {
  with_student(heading + "practice: Sun 1\naliyah: Maftir\np | 21 | a", () => {
    expect run_on("01-10", "plan maya").stdout.contains("""
      Aliyah  Lessons  Words  Minutes  Next run-through
      Maftir  1           21        2  none
      """)
  })
}

test "an aliyah with no phrase is refused with its own line" with scenarios {
  with_student(samples.dina.replace("Sheni", "Sheni\naliyah: Shlishi"), () => {
    expect run_on("01-10", "plan dina")
      == refused("reading.txt, line 14: the aliyah Sheni has no phrase")
  })
}

test "a folder that gains aliyot keeps its progress" with scenarios {
  with_student(samples.dina.replace("aliyah:", "#"), () => {
    expect run_on("02-04", "done dina --on 2027-01-10..2027-02-04").exit_code == 0
    expect run_on("02-05", "done dina Rishon")
      == refused(`expected a lesson from 1 to 6 or "rehearsal", not "Rishon"`)

    // Sheni begins in the middle of what was lesson 3.
    write_file("dina/reading.txt", samples.dina)
    expect run_on("02-05", "plan dina").stdout.count("Refresh without marks") == 7
    expect first_line("02-05", "done dina Rishon Sheni") == "Fri 5 Feb: lessons 1-7 done"
  })
}

test "a shaky lesson gets no credit from its aliyah, and holds it back until it's reviewed again"
    with scenarios {
  with_student(samples.dina, followed_until: "01-28", () => {
    expect run_on("01-31", "shaky dina 2") == CommandResult {
      stdout: """
        Sun 31 Jan: lesson 2 shaky
        Unless all went as the sheet said, print new sheets.

        Ceremony: Sat 27 Feb 2027
        Ready: Sun 7 Feb 2027
        Final rehearsals: Mon 22 Feb, Wed 24 Feb, Thu 25 Feb

        """,
    }

    expect run_on("01-31", "done dina rishon 7") == CommandResult {
      stdout: """
        Sun 31 Jan: lessons 1, 3, 7 done; lesson 2 shaky
        Unless all went as the sheet said, print new sheets.

        Ceremony: Sat 27 Feb 2027
        Ready: Sun 7 Feb 2027
        Final rehearsals: Mon 22 Feb, Wed 24 Feb, Thu 25 Feb

        """,
    }

    expect run_on("02-01", "sheets dina --weeks 2") == CommandResult {
      stdout: """
        Dina: Bereshit, Genesis 1:1-5
        Ceremony: Sat 27 Feb 2027
        Ready: Sun 7 Feb 2027
        Final rehearsals: Mon 22 Feb, Wed 24 Feb, Thu 25 Feb

        == Week ending Sat 6 Feb 2027 ==

        Mon 1 Feb: 8 minutes
          [ ]  6 min  Lesson 2: Learn without marks
          [ ]  2 min  Sheni: Run through without marks

        Wed 3 Feb: 2 minutes
          [ ]  2 min  Lesson 2: Review without marks

        Thu 4 Feb: 2 minutes
          [ ]  2 min  Sheni: Run through without marks

        Sheni     1:3 to 1:5b  31 words  Vayomer Elohim
        Lesson 2  1:2a          8 words  Veha'aretz hayetah

        If you miss a step, or it's still shaky, report it and print a new sheet.
        Don't go on to the lesson's next step from this one.
        \u{c}
        Dina: Bereshit, Genesis 1:1-5
        Ceremony: Sat 27 Feb 2027
        Ready: Sun 7 Feb 2027
        Final rehearsals: Mon 22 Feb, Wed 24 Feb, Thu 25 Feb

        == Week ending Sat 13 Feb 2027 ==

        Sun 7 Feb: 2 minutes
          [ ]  2 min  Lesson 2: Review without marks

        Mon 8 Feb: 2 minutes
          [ ]  2 min  Rishon: Run through without marks

        Wed 10 Feb: 2 minutes
          [ ]  2 min  Sheni: Run through without marks

        Thu 11 Feb: 2 minutes
          [ ]  2 min  Rishon: Run through without marks

        Rishon    1:1 to 1:2b  21 words  Bereshit bara
        Sheni     1:3 to 1:5b  31 words  Vayomer Elohim
        Lesson 2  1:2a          8 words  Veha'aretz hayetah

        If you miss a step, or it's still shaky, report it and print a new sheet.
        Don't go on to the lesson's next step from this one.

        """,
    }
  })
}

test "an aliyah that's shaky or can't be run through yet is refused, and nothing is recorded"
    with scenarios {
  with_student(samples.dina, followed_until: "01-28", () => {
    before = read_file("dina/progress.json")
    too_early =
      "Sheni can't be run through on 2027-01-31, since not all its lessons have had both reviews"
    for arguments in ["done dina Sheni", "missed dina sheni", "done dina 7 Rishon SHENI"] {
      expect run_on("01-31", arguments) == refused(too_early)
    }

    expect run_on("01-31", "shaky dina 4 rishon")
      == refused("name the lessons of Rishon that were shaky")
    expect run_on("01-31", "done dina Rishon --on 2027-01-29..2027-01-31")
      == refused("lessons can be named for only one day at a time")
    expect run_on("01-31", "done dina Shlishi")
      == refused(`expected a lesson from 1 to 7, an aliyah or "rehearsal", not "Shlishi"`)
    expect read_file("dina/progress.json") == before

    // The last review has to be on an earlier day.
    expect run_on("01-31", "done dina 7").exit_code == 0
    expect run_on("02-01", "done dina Sheni --on 2027-01-31") == refused(too_early)
    expect first_line("02-01", "done dina Sheni") == "Mon 1 Feb: lessons 4-7 done"
  })
}

test "an aliyah replaces the day's other reports, and a lesson that's named replaces a shaky one"
    with scenarios {
  with_student(samples.dina, followed_until: "01-28", () => {
    _ = run_on("01-29", "done dina 1")
    _ = run_on("01-29", "shaky dina 2")
    expect first_line("01-29", "missed dina Rishon")
      == "Fri 29 Jan: lesson 2 shaky; lessons 1, 3 missed"
    expect first_line("01-29", "done dina {each("2 Rishon", "Rishon 2")}")
      == "Fri 29 Jan: lessons 1-3 done"
  })
}

test "an aliyah leaves alone a lesson that's shaky in part" with scenarios {
  with_student(samples.dina, followed_until: "01-28", () => {
    _ = run_on("01-29", "shaky dina 2")
    write_file("dina/reading.txt", samples.dina + "lesson words: 15")
    expect first_line("01-29", "done dina Rishon")
      == "Fri 29 Jan: lesson 2 done; part of lesson 1 shaky"
  })
}

test "an aliyah that's missed also leaves alone a lesson that's shaky in part" with scenarios {
  reading = """
    student: Adi
    reading: Test
    start: 2027-01-10
    ceremony: 2027-03-13
    practice: Sun Mon Tue Wed Thu 30
    knows: etnachta
    aliyah: Rishon
    a | 8 | etnachta
    break
    b | 6 | etnachta
    break
    c | 8 | etnachta

    """
  with_student(reading, followed_until: "01-18", () => {
    expect run_on("01-19", "shaky adi 2").exit_code == 0
    write_file("adi/reading.txt", reading + "lesson words: 14")
    expect run_on("01-19", "missed adi rishon") == CommandResult {
      stdout: """
        Tue 19 Jan: part of lesson 1 shaky; lesson 2 missed
        Unless all went as the sheet said, print new sheets.

        Ceremony: Sat 13 Mar 2027
        Ready: Thu 28 Jan 2027
        Final rehearsals: Tue 9 Mar, Wed 10 Mar, Thu 11 Mar

        """,
    }
  })
}

test "done leaves alone the lessons of a run-through that already have a report" with scenarios {
  with_student(samples.dina, followed_until: "01-28", () => {
    _ = run_on("01-31", "sheets dina")
    _ = run_on("01-31", "done dina")
    _ = run_on("02-01", "missed dina 3")
    expect first_line("02-01", "done dina") == "Mon 1 Feb: lessons 1-2 done; lesson 3 missed"
  })
}

test "after a correction, a run-through doesn't stand in for a review" with scenarios {
  with_student(samples.dina, followed_until: "01-28", () => {
    (said, does_count, has_note) = each(
      ("done dina", false, true),
      ("done dina Sheni", false, true),
      ("missed dina Sheni", false, false),
      ("done dina 7 Sheni", true, false),
      ("done dina Sheni 7", true, false),
    )
    expect run_on("02-01", "done dina --on 2027-01-31..2027-02-01").exit_code == 0
    expect first_line("02-03", said).starts_with("Wed 3 Feb: lessons 4-7")

    reply = run_on("02-03", "missed dina 7 --on 2027-01-31").stdout
    expect reply.contains("Note") == has_note
    expect reply.contains("Some reports for lesson 7 don't count, starting Wed 3 Feb") == has_note
    expect run_on("02-03", "plan dina").stdout
      .ends_with(if does_count { "Refresh without marks\n" } else { "Review without marks\n" })
  })
}
