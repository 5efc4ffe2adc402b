// `done` with no lessons is refused for a day whose printed sheet is outdated.
import server/scenarios { CommandResult, read_file, write_file }
import ../samples { outdated }
import ./commands { refused, run_on, with_student }

test "after a missed day, she's credited only with the lessons that are named" with scenarios {
  with_student(samples.maya, () => {
    expect run_on("01-10", "sheets maya --weeks 2") == CommandResult {
      stdout: """
        Maya: Bereshit, Genesis 1:1-8
        Ceremony: Sat 13 Mar 2027
        Ready: Sun 7 Feb 2027
        Final rehearsals: Mon 8 Mar, Wed 10 Mar, Thu 11 Mar

        == Week ending Sat 16 Jan 2027 ==

        Sun 10 Jan: 8 minutes
          [ ]  8 min  Lesson 1: Learn with marks
                        New melody: etnachta

        Mon 11 Jan: 3 minutes
          [ ]  3 min  Lesson 1: Repeat with marks

        Wed 13 Jan: 17 minutes
          [ ]  5 min  Lesson 1: Learn without marks
          [ ] 12 min  Lesson 2: Learn with marks
                        New melody: revia
                        New melody: katon

        Thu 14 Jan: 12 minutes
          [ ]  4 min  Lesson 2: Repeat with marks
          [ ]  8 min  Lesson 3: Learn with marks

        Lesson 1  1:1a to 1:1b   7 words  Bereshit bara
        Lesson 2  1:2a           8 words  Veha'aretz hayetah
        Lesson 3  1:2b to 1:3   12 words  veruach Elohim

        If you miss a step, or it's still shaky, report it and print a new sheet.
        Don't go on to the lesson's next step from this one.
        \u{c}
        Maya: Bereshit, Genesis 1:1-8
        Ceremony: Sat 13 Mar 2027
        Ready: Sun 7 Feb 2027
        Final rehearsals: Mon 8 Mar, Wed 10 Mar, Thu 11 Mar

        == Week ending Sat 23 Jan 2027 ==

        Sun 17 Jan: 29 minutes
          [ ]  2 min  Lesson 1: Review without marks
          [ ]  6 min  Lesson 2: Learn without marks
          [ ]  5 min  Lesson 3: Repeat with marks
          [ ] 11 min  Lesson 4: Learn with marks
                        New melody: tevir
          [ ]  5 min  Lesson 5: Learn with marks

        Mon 18 Jan: 20 minutes
          [ ]  8 min  Lesson 3: Learn without marks
          [ ]  5 min  Lesson 4: Repeat with marks
          [ ]  3 min  Lesson 5: Repeat with marks
          [ ]  4 min  Lesson 6: Learn with marks

        Wed 20 Jan: 20 minutes
          [ ]  2 min  Lesson 2: Review without marks
          [ ]  8 min  Lesson 4: Learn without marks
          [ ]  5 min  Lesson 5: Learn without marks
          [ ]  3 min  Lesson 6: Repeat with marks
          [ ]  2 min  Lesson 3: Review without marks

        Thu 21 Jan: 20 minutes
          [ ]  2 min  Lesson 1: Review without marks
          [ ]  4 min  Lesson 6: Learn without marks
          [ ]  8 min  Lesson 7: Learn with marks
          [ ]  6 min  Lesson 8: Learn with marks
                        New melody: segol

        Lesson 1  1:1a to 1:1b   7 words  Bereshit bara
        Lesson 2  1:2a           8 words  Veha'aretz hayetah
        Lesson 3  1:2b to 1:3   12 words  veruach Elohim
        Lesson 4  1:4a to 1:4b  12 words  Vayar Elohim
        Lesson 5  1:5a           7 words  Vayikra Elohim la'or
        Lesson 6  1:5b           6 words  vayhi erev
        Lesson 7  1:6a to 1:6b  11 words  Vayomer Elohim yehi rakia
        Lesson 8  1:7a           4 words  Vaya'as Elohim

        If you miss a step, or it's still shaky, report it and print a new sheet.
        Don't go on to the lesson's next step from this one.

        """,
    }

    expect run_on("01-10", "done maya") == CommandResult {
      stdout: """
        Sun 10 Jan: lesson 1 done

        Ceremony: Sat 13 Mar 2027
        Ready: Sun 7 Feb 2027
        Final rehearsals: Mon 8 Mar, Wed 10 Mar, Thu 11 Mar

        """,
    }

    expect run_on("01-15", "missed maya --on 2027-01-11") == CommandResult {
      stdout: """
        Mon 11 Jan: missed
        Unless all went as the sheet said, print new sheets.

        Ceremony: Sat 13 Mar 2027
        Ready: Thu 11 Feb 2027
        Final rehearsals: Mon 8 Mar, Wed 10 Mar, Thu 11 Mar

        Note: There's no report for 2 practice days, starting Wed 13 Jan. A day counts
        as missed until it's reported.

        """,
    }

    expect run_on("01-15", "done maya --on 2027-01-13..2027-01-14") == refused(outdated("01-13"))
    expect run_on("01-15", "done maya 2 --on 2027-01-13") == CommandResult {
      stdout: """
        Wed 13 Jan: lesson 2 done
        Unless all went as the sheet said, print new sheets.

        Ceremony: Sat 13 Mar 2027
        Ready: Thu 11 Feb 2027
        Final rehearsals: Mon 8 Mar, Wed 10 Mar, Thu 11 Mar

        Note: There's no report for 1 practice day, starting Thu 14 Jan. A day counts
        as missed until it's reported.

        """,
    }

    expect run_on("01-15", "done maya 2 3 --on 2027-01-14") == CommandResult {
      stdout: """
        Thu 14 Jan: lessons 2-3 done
        Unless all went as the sheet said, print new sheets.

        Ceremony: Sat 13 Mar 2027
        Ready: Sun 7 Feb 2027
        Final rehearsals: Mon 8 Mar, Wed 10 Mar, Thu 11 Mar

        """,
    }

    expect run_on("01-15", "sheets maya --weeks 1") == CommandResult {
      stdout: """
        Maya: Bereshit, Genesis 1:1-8
        Ceremony: Sat 13 Mar 2027
        Ready: Sun 7 Feb 2027
        Final rehearsals: Mon 8 Mar, Wed 10 Mar, Thu 11 Mar

        == Week ending Sat 23 Jan 2027 ==

        Sun 17 Jan: 14 minutes
          [ ]  3 min  Lesson 1: Repeat with marks
          [ ]  6 min  Lesson 2: Learn without marks
          [ ]  5 min  Lesson 3: Repeat with marks

        Mon 18 Jan: 13 minutes
          [ ]  5 min  Lesson 1: Learn without marks
          [ ]  8 min  Lesson 3: Learn without marks

        Wed 20 Jan: 17 minutes
          [ ]  2 min  Lesson 2: Review without marks
          [ ]  2 min  Lesson 1: Review without marks
          [ ]  2 min  Lesson 3: Review without marks
          [ ] 11 min  Lesson 4: Learn with marks
                        New melody: tevir

        Thu 21 Jan: 14 minutes
          [ ]  5 min  Lesson 4: Repeat with marks
          [ ]  5 min  Lesson 5: Learn with marks
          [ ]  4 min  Lesson 6: Learn with marks

        Lesson 1  1:1a to 1:1b   7 words  Bereshit bara
        Lesson 2  1:2a           8 words  Veha'aretz hayetah
        Lesson 3  1:2b to 1:3   12 words  veruach Elohim
        Lesson 4  1:4a to 1:4b  12 words  Vayar Elohim
        Lesson 5  1:5a           7 words  Vayikra Elohim la'or
        Lesson 6  1:5b           6 words  vayhi erev

        If you miss a step, or it's still shaky, report it and print a new sheet.
        Don't go on to the lesson's next step from this one.

        """,
    }

    expect run_on("01-18", "done maya --on 2027-01-17..2027-01-18") == CommandResult {
      stdout: """
        Sun 17 Jan: lessons 1-3 done
        Mon 18 Jan: lessons 1, 3 done

        Ceremony: Sat 13 Mar 2027
        Ready: Sun 7 Feb 2027
        Final rehearsals: Mon 8 Mar, Wed 10 Mar, Thu 11 Mar

        """,
    }
  })
}

test "an edit can outdate a sheet, and then none of a range is recorded" with scenarios {
  with_student(samples.edited_reading(:shorter_lessons), () => {
    _ = run_on("01-10", "sheets maya --weeks 1")
    write_file("maya/reading.txt", samples.edited_reading(:faster))
    expect run_on("01-11", "done maya --on 2027-01-10..2027-01-11") == refused(outdated("01-10"))

    write_file("maya/reading.txt", samples.edited_reading(:shorter_lessons) + "on: 2027-01-13 1")
    expect run_on("01-14", "done maya --on 2027-01-10..2027-01-14") == refused(outdated("01-13"))
    expect read_file("maya/progress.json") is none

    _ = run_on("01-10", "sheets maya --weeks 1")
    expect run_on("01-14", "done maya --on 2027-01-10..2027-01-14").exit_code == 0
  })
}

test "lessons that are listed only for a rehearsal outdate no sheet, and get no credit"
    with scenarios {
  with_student(samples.maya, () => {
    expect run_on("03-08", "missed maya --on 2027-01-10..2027-03-07").exit_code == 0
    expect run_on("03-08", "sheets maya").stdout.contains("Lesson 10  1:8a to 1:8b")
    expect run_on("03-08", "done maya").stdout
      .starts_with("Mon 8 Mar: rehearsal done; lesson 1 done\n")
  })
}

test "a sheet that an earlier version printed with a rehearsal in February is outdated"
    with scenarios {
  with_student(samples.noa(), () => {
    write_file(
      "noa/printed.json",
      """
        \{"days":\{"2027-02-16":\{"lessons":[
        \{"phrases":["p17"],"title":"Review without marks"},
        \{"phrases":["p18"],"title":"Learn without marks"},
        \{"phrases":["p19"],"title":"Learn without marks"},
        \{"phrases":["p21"],"title":"Repeat with marks"}],"has_rehearsal":true}}}
        """,
    )
    expect run_on("02-15", "done noa --on 2027-01-10..2027-02-15").exit_code == 0
    expect run_on("02-16", "done noa") == refused(outdated("02-16"))
    expect run_on("02-16", "done noa 17 18 19 21").stdout
      .starts_with("Tue 16 Feb: lessons 17-19, 21 done\n")
  })
}
