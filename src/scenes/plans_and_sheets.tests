// What `plan` and `sheets` print, when she's on track and when she's behind.
import server/scenarios { CommandResult }
import ../samples
import ./commands { refused, run_on, with_student }

test "plan shows the ready date and the lessons" with scenarios {
  with_student(samples.ruth, () => {
    expect run_on("01-07", "plan ruth") == CommandResult {
      stdout: """
        Ruth: Genesis 1
        Ceremony: Sat 13 Mar 2027
        Ready: Tue 26 Jan 2027
        Final rehearsals: Sun 7 Mar, Tue 9 Mar, Thu 11 Mar

        Lesson  Phrases       Words  New melodies  Next step
             1  1:1a to 1:1b      7  etnachta      Learn with marks
             2  1:2a              7  katon         Learn with marks
             3  1:2b              7                Learn with marks

        """,
    }
  })
}

test "a plan that falls short says so, and exits with 1" with scenarios {
  with_student(samples.ruth, () => {
    late = run_on("03-08", "plan ruth")
    expect late.exit_code == 1
    expect late.stdout.contains("""
      Ready: Thu 25 Mar 2027
      Final rehearsals: Tue 9 Mar, Thu 11 Mar

      WARNING: She won't be ready before the next final rehearsal. At the ceremony
      she would still need the marks for lessons 1-3.

      WARNING: There's no day left for 1 final rehearsal of the 3 wanted. Each needs
      a practice day of at least 2 minutes.

      Adding 60 minutes to each practice day wouldn't be enough.
      """)

    expect run_on("03-13", "plan ruth")
      == refused("the ceremony's date is 2027-03-13, so there's nothing left to plan")
  })
}

test "a lesson that's too long is explained" with scenarios {
  with_student(samples.ruth + "\n1:3 | 30 | katon", () => {
    words = run_on("01-07", "plan ruth").stdout.replace("\n", " ")
    expect words.contains("Ready: no date")
    expect words.contains("Lesson 3 needs a session of 25 minutes")
    expect words.contains("Adding 5 minutes to each practice day would put her on track.")
    expect words.contains(
      "The breaks don't allow lesson 3 to be kept to 12 words and 1 new melody."
    )
  })
}

test "a phrase that fits no day is explained, even when no days are left" with scenarios {
  reading = samples.tali("break").replace("Mon Tue Wed Thu 30", "Wed 15").replace("b | 8", "b | 20")
  with_student(reading, () => {
    expect run_on("01-10", "plan tali") == CommandResult {
      exit_code: 1,
      stdout: """
        Tali: Test
        Ceremony: Sat 13 Mar 2027
        Ready: no date
        Final rehearsals: Wed 3 Mar, Sun 7 Mar, Wed 10 Mar

        WARNING: She won't be ready before the next final rehearsal. At the ceremony
        she would still need the marks for lesson 2. Lesson 2 needs a session of 17
        minutes, and no weekly practice day is that long. Lengthen a day, or split its
        phrase.

        Adding 5 minutes to each practice day would put her on track.

        Lesson  Phrases  Words  New melodies  Next step
             1  a            8  etnachta      Learn with marks
             2  b           20  katon         Learn with marks

        The breaks don't allow lesson 2 to be kept to 12 words and 1 new melody.

        """,
    }

    expect run_on("03-11", "sheets tali") == CommandResult {
      exit_code: 1,
      stdout: """
        Tali: Test
        Ceremony: Sat 13 Mar 2027
        Ready: no date
        Final rehearsals: none

        WARNING: She won't be ready before the ceremony. At the ceremony she would
        still need the marks for lessons 1-2. Lesson 2 needs a session of 17 minutes,
        and no weekly practice day is that long. Lengthen a day, or split its phrase.

        WARNING: There's no day left for 3 final rehearsals of the 3 wanted. Each
        needs a practice day of at least 2 minutes.

        Adding 60 minutes to each practice day wouldn't be enough.

        Note: There's no report for 11 practice days, starting Sun 10 Jan. A day
        counts as missed until it's reported.

        No practice days are left.

        """,
    }
  })
}

test "sheets prints every week, or the first few" with scenarios {
  with_student(samples.ruth, () => {
    expect run_on("01-07", "sheets ruth").stdout.count("== Week ending") == 9
    expect run_on("01-07", "sheets ruth --weeks 2").stdout.count("== Week ending") == 2
    expect run_on("01-07", "sheets ruth --weeks 0").exit_code == 2
    expect run_on("03-08", "sheets ruth").exit_code == 1
  })
}

test "a sheet says where to find the lessons that a rehearsal has with marks" with scenarios {
  with_student(samples.maya, () => {
    expect run_on("03-08", "sheets maya") == CommandResult {
      exit_code: 1,
      stdout: """
        Maya: Bereshit, Genesis 1:1-8
        Ceremony: Sat 13 Mar 2027
        Ready: Thu 8 Apr 2027
        Final rehearsals: Mon 8 Mar, Wed 10 Mar, Thu 11 Mar

        WARNING: She won't be ready before the next final rehearsal. At the ceremony
        she would still need the marks for lessons 2-10.

        Adding 60 minutes to each practice day wouldn't be enough.

        Note: There's no report for 20 practice days, starting Sun 10 Jan. A day
        counts as missed until it's reported.

        == Week ending Sat 13 Mar 2027 ==

        Mon 8 Mar: 13 minutes
          [ ]  5 min  FINAL REHEARSAL of the whole reading, with marks for lessons 1-10
          [ ]  8 min  Lesson 1: Learn with marks
                        New melody: etnachta

        Wed 10 Mar: 8 minutes
          [ ]  5 min  FINAL REHEARSAL of the whole reading, with marks for lessons 1-10
          [ ]  3 min  Lesson 1: Repeat with marks

        Thu 11 Mar: 10 minutes
          [ ]  5 min  FINAL REHEARSAL of the whole reading, with marks for lessons 1-10
          [ ]  5 min  Lesson 1: Learn without marks

        Lesson 1   1:1a to 1:1b   7 words  Bereshit bara
        Lesson 2   1:2a           8 words  Veha'aretz hayetah
        Lesson 3   1:2b to 1:3   12 words  veruach Elohim
        Lesson 4   1:4a to 1:4b  12 words  Vayar Elohim
        Lesson 5   1:5a           7 words  Vayikra Elohim la'or
        Lesson 6   1:5b           6 words  vayhi erev
        Lesson 7   1:6a to 1:6b  11 words  Vayomer Elohim yehi rakia
        Lesson 8   1:7a           4 words  Vaya'as Elohim
        Lesson 9   1:7b to 1:7d  13 words  vayavdel bein hamayim
        Lesson 10  1:8a to 1:8b  10 words  Vayikra Elohim larakia

        If you miss a step, or it's still shaky, report it and print a new sheet.
        Don't go on to the lesson's next step from this one.

        """,
    }
  })
}

test "a week with only a rehearsal has the list and the closing paragraph" with scenarios {
  with_student(samples.shira("rehearsals: 1\non: 2027-10-24 1"), () => {
    expect run_on("10-24", "sheets shira") == CommandResult {
      exit_code: 1,
      stdout: """
        Shira: Bereshit, Genesis 1:1-2
        Ceremony: Sat 30 Oct 2027
        Ready: Sun 28 Nov 2027
        Final rehearsals: Sun 24 Oct

        WARNING: She won't be ready before the next final rehearsal. At the ceremony
        she would still need the marks for lessons 1-2.

        Adding 60 minutes to each practice day wouldn't be enough.

        Note: There's no report for 23 practice days, starting Sun 10 Jan. A day
        counts as missed until it's reported.

        == Week ending Sat 30 Oct 2027 ==

        Sun 24 Oct: 1 minute
          [ ]  1 min  FINAL REHEARSAL of the whole reading, with marks for lessons 1-2

        Lesson 1  1:1a to 1:1b  7 words  Bereshit bara
        Lesson 2  1:2a          8 words  Veha'aretz

        If you miss a step, or it's still shaky, report it and print a new sheet.
        Don't go on to the lesson's next step from this one.

        """,
    }
  })
}
