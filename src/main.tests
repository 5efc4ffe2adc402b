// These tests run the real main on a simulated machine.
import time
import server/scenarios { CommandResult, checkpoint, move_clock, run_command, write_file }
import ./samples { heading }
import ./tutor
import ./scenes/commands {
  next_step, paragraph_with, refused, run_on, saved_progress, with_student, write_rehearsals,
}

test "plan shows the ready date and the lessons" with scenarios {
  with_student(samples.ruth, () => {
    expect run_on("01-07", "plan ruth") == CommandResult {
      stdout: """
        Ruth: Genesis 1
        Ceremony: Sat 13 Mar 2027
        Ready: Tue 26 Jan 2027
        Final rehearsals: Sun 7 Mar, Tue 9 Mar, Thu 11 Mar

        Lesson  Phrases       Words  New melodies  Next step
             1  1:1a to 1:1b      7  etnachta      Learn with marks
             2  1:2a              7  katon         Learn with marks
             3  1:2b              7                Learn with marks

        """,
    }
  })
}

test "a plan that falls short says so, and exits with 1" with scenarios {
  with_student(samples.ruth, () => {
    late = run_on("03-08", "plan ruth")
    expect late.exit_code == 1
    expect late.stdout.contains("""
      Ready: Thu 25 Mar 2027
      Final rehearsals: Tue 9 Mar, Thu 11 Mar

      WARNING: She won't be ready before the next final rehearsal. At the ceremony
      she would still need the marks for lessons 1-3.

      WARNING: There's no day left for 1 final rehearsal of the 3 wanted. Each needs
      a practice day of at least 2 minutes.

      Adding 60 minutes to each practice day wouldn't be enough.
      """)

    expect run_on("03-13", "plan ruth")
      == refused("the ceremony's date is 2027-03-13, so there's nothing left to plan")
  })
}

test "a lesson that's too long is explained" with scenarios {
  with_student(samples.ruth + "\n1:3 | 30 | katon", () => {
    words = run_on("01-07", "plan ruth").stdout.replace("\n", " ")
    expect words.contains("Ready: no date")
    expect words.contains("Lesson 3 needs a session of 25 minutes")
    expect words.contains("Adding 5 minutes to each practice day would put her on track.")
    expect words.contains(
      "The breaks don't allow lesson 3 to be kept to 12 words and 1 new melody."
    )
  })
}

test "a missing file or a mistake in it is reported" with scenarios {
  with_student(samples.ruth, () => {
    expect run_command("plan dina") == refused(`"dina/reading.txt": no such file or folder`)
    write_file("ruth/reading.txt", heading + "pace:")
    expect run_command("plan ruth") == refused(`reading.txt, line 5: "pace" needs a value`)
  })
}

test "sheets prints every week, or the first few" with scenarios {
  with_student(samples.ruth, () => {
    expect run_on("01-07", "sheets ruth").stdout.count("== Week ending") == 9
    expect run_on("01-07", "sheets ruth --weeks 2").stdout.count("== Week ending") == 2
    expect run_on("01-07", "sheets ruth --weeks 0").exit_code == 2
    expect run_on("03-08", "sheets ruth").exit_code == 1
  })
}

test "a report is saved, and moves the ready date" with scenarios {
  with_student(samples.ruth, () => {
    expect run_on("01-10", "done ruth") == CommandResult {
      stdout: """
        Sun 10 Jan: lesson 1 done

        Ceremony: Sat 13 Mar 2027
        Ready: Tue 26 Jan 2027
        Final rehearsals: Sun 7 Mar, Tue 9 Mar, Thu 11 Mar

        """,
    }

    expect run_on("01-11", "done ruth").stdout
      .starts_with("There was nothing to report for 2027-01-11.")
    expect run_on("01-13", "shaky ruth 1 --on 2027-01-12").stdout.contains("Ready: Thu 28 Jan 2027")
    expect run_on("01-13", "plan ruth").stdout.contains("etnachta      Repeat with marks")
    expect run_on("01-13", "done ruth 4")
      == refused(`expected a lesson from 1 to 3 or "rehearsal", not "4"`)
  })
}

test "days without marks don't stand in for a repeat with marks that's taken back" with scenarios {
  with_student(samples.maya, () => {
    expect run_on("01-10", "sheets maya --weeks 2").exit_code == 0
    expect run_on("01-17", "done maya --on 2027-01-10..2027-01-17").exit_code == 0
    expect run_on("01-17", "{each("missed maya", "shaky maya 1")} --on 2027-01-11").exit_code == 0
    expect next_step("01-17", "maya", 1) == "Repeat with marks"

    expect run_on("01-17", "done maya 1 --on 2027-01-11").exit_code == 0
    expect next_step("01-17", "maya", 1) == "Review without marks"
  })
}

test "a day with marks doesn't become one without them when an earlier day is made good"
    with scenarios {
  with_student(samples.maya, () => {
    expect run_on("01-10", "done maya").exit_code == 0
    expect run_on("01-11", "missed maya").exit_code == 0
    expect run_on("01-13", "sheets maya --weeks 1").stdout
      .contains("Wed 13 Jan: 3 minutes\n  [ ]  3 min  Lesson 1: Repeat with marks")
    expect run_on("01-13", "done maya").exit_code == 0
    expect run_on("01-13", "done maya --on 2027-01-11").exit_code == 0
    expect next_step("01-13", "maya", 1) == "Learn without marks"
  })
}

test "the reply to a correction says which later reports it leaves uncounted" with scenarios {
  with_student(samples.maya, () => {
    expect not run_on("01-17", "done maya --on 2027-01-10..2027-01-17").stdout.contains("Note")
    expect not run_on("01-11", "missed maya").stdout.contains("Note")
    expect run_on("01-17", "missed maya --on 2027-01-14").stdout.contains("""
      Note: Some reports for lessons 1-3 don't count, starting Sun 17 Jan, since
      their sheets had steps that no longer come next.
      """)

    expect run_on("01-17", "done maya 1 --on 2027-01-11").stdout
      .contains("Some reports for lessons 2-3 don't count, starting Sun 17 Jan")
    expect not run_on("01-17", "done maya 2 3 --on 2027-01-14").stdout.contains("Note")
  })
}

test "long days in February aren't final rehearsals for October" with scenarios {
  with_student(samples.noa(), () => {
    overview = run_on("01-10", "plan noa")
    expect overview.exit_code == 1
    expect overview.stdout.starts_with("""
      Noa: Noach
      Ceremony: Sat 30 Oct 2027
      Ready: Sun 21 Mar 2027
      Final rehearsals: none

      WARNING: There's no day left for 3 final rehearsals of the 3 wanted. Each
      needs a practice day of at least 21 minutes, on or after Sat 2 Oct 2027.

      Adding 5 minutes to each practice day would put her on track.
      """)

    expect run_on("02-16", "done noa rehearsal")
      == refused("the final rehearsals haven't begun by 2027-02-16")
  })
}

test "rehearsals that were reported in February stay on record, and don't count" with scenarios {
  with_student(samples.noa(), () => {
    write_rehearsals("noa", "2027-10-30", ["2027-02-16", "2027-02-17", "2027-02-18"])
    before = saved_progress("noa")
    expect run_on("02-21", "missed noa") == CommandResult {
      stdout: """
        Sun 21 Feb: missed
        Unless all went as the sheet said, print new sheets.

        Ceremony: Sat 30 Oct 2027
        Ready: Thu 13 May 2027
        Final rehearsals: none

        WARNING: There's no day left for 3 final rehearsals of the 3 wanted. Each
        needs a practice day of at least 21 minutes, on or after Sat 2 Oct 2027.

        Adding 5 minutes to each practice day would put her on track.

        """,
    }

    for date, report in before.days { expect saved_progress("noa").days.get(date) == report }
  })
}

test "the first day of the final weeks can have a rehearsal, and the day before can't"
    with scenarios {
  with_student(samples.noa("on: 2027-10-01..2027-10-02 21\non: 2027-10-29 21"), () => {
    printing = run_on("01-10", "sheets noa --weeks 1")
    expect printing.exit_code == 1
    expect printing.stdout.starts_with("""
      Noa: Noach
      Ceremony: Sat 30 Oct 2027
      Ready: Sun 21 Mar 2027
      Final rehearsals: Sat 2 Oct, Fri 29 Oct

      WARNING: There's no day left for 1 final rehearsal of the 3 wanted. Each needs
      a practice day of at least 21 minutes, on or after Sat 2 Oct 2027.

      Adding 5 minutes to each practice day would put her on track.
      """)

    expect run_on("10-01", "done noa rehearsal")
      == refused("the final rehearsals haven't begun by 2027-10-01")
    expect run_on("10-02", "done noa rehearsal").stdout
      .contains("Final rehearsals: 1 done, Fri 29 Oct\n")
  })
}

test "five rehearsals have five weeks, whose first day is named until it comes" with scenarios {
  with_student(samples.shira("rehearsals: 5\noff: 2027-10-10"), () => {
    early = run_on("01-10", "plan shira")
    expect early.exit_code == 1
    expect early.stdout.starts_with("""
      Shira: Bereshit, Genesis 1:1-2
      Ceremony: Sat 30 Oct 2027
      Ready: Sun 7 Feb 2027
      Final rehearsals: Sun 26 Sep, Sun 3 Oct, Sun 17 Oct, Sun 24 Oct

      WARNING: There's no day left for 1 final rehearsal of the 5 wanted. Each needs
      a practice day of at least 1 minute, on or after Sat 25 Sep 2027.

      Adding 60 minutes to each practice day wouldn't be enough.
      """)

    begun = run_on("09-25", "plan shira")
    expect begun.exit_code == 1
    expect begun.stdout.starts_with("""
      Shira: Bereshit, Genesis 1:1-2
      Ceremony: Sat 30 Oct 2027
      Ready: Sun 31 Oct 2027
      Final rehearsals: Sun 26 Sep, Sun 3 Oct, Sun 17 Oct, Sun 24 Oct

      WARNING: She won't be ready before the next final rehearsal.

      WARNING: There's no day left for 1 final rehearsal of the 5 wanted. Each needs
      a practice day of at least 1 minute.

      Adding 60 minutes to each practice day wouldn't be enough.

      Note: There's no report for 21 practice days, starting Sun 10 Jan. A day
      counts as missed until it's reported.
      """)
  })
}

test "the warning goes by today, even if the plan starts in the final weeks" with scenarios {
  ending = "at least 1 minute, on or after Sat 25 Sep 2027.\n"
  reading = samples.shira("rehearsals: 5\noff: 2027-10-10")
  with_student(reading, () => {
    expect run_on("09-24", "missed shira").stdout.contains(ending)

    write_file("shira/reading.txt", reading.replace("start: 2027-01-10", "start: 2027-10-01"))
    expect run_on("09-23", "plan shira").stdout.contains(ending)
  })
}

test "a sheet says where to find the lessons that a rehearsal has with marks" with scenarios {
  with_student(samples.maya, () => {
    expect run_on("03-08", "sheets maya") == CommandResult {
      exit_code: 1,
      stdout: """
        Maya: Bereshit, Genesis 1:1-8
        Ceremony: Sat 13 Mar 2027
        Ready: Thu 8 Apr 2027
        Final rehearsals: Mon 8 Mar, Wed 10 Mar, Thu 11 Mar

        WARNING: She won't be ready before the next final rehearsal. At the ceremony
        she would still need the marks for lessons 2-10.

        Adding 60 minutes to each practice day wouldn't be enough.

        Note: There's no report for 20 practice days, starting Sun 10 Jan. A day
        counts as missed until it's reported.

        == Week ending Sat 13 Mar 2027 ==

        Mon 8 Mar: 13 minutes
          [ ]  5 min  FINAL REHEARSAL of the whole reading, with marks for lessons 1-10
          [ ]  8 min  Lesson 1: Learn with marks
                        New melody: etnachta

        Wed 10 Mar: 8 minutes
          [ ]  5 min  FINAL REHEARSAL of the whole reading, with marks for lessons 1-10
          [ ]  3 min  Lesson 1: Repeat with marks

        Thu 11 Mar: 10 minutes
          [ ]  5 min  FINAL REHEARSAL of the whole reading, with marks for lessons 1-10
          [ ]  5 min  Lesson 1: Learn without marks

        Lesson 1   1:1a to 1:1b   7 words  Bereshit bara
        Lesson 2   1:2a           8 words  Veha'aretz hayetah
        Lesson 3   1:2b to 1:3   12 words  veruach Elohim
        Lesson 4   1:4a to 1:4b  12 words  Vayar Elohim
        Lesson 5   1:5a           7 words  Vayikra Elohim la'or
        Lesson 6   1:5b           6 words  vayhi erev
        Lesson 7   1:6a to 1:6b  11 words  Vayomer Elohim yehi rakia
        Lesson 8   1:7a           4 words  Vaya'as Elohim
        Lesson 9   1:7b to 1:7d  13 words  vayavdel bein hamayim
        Lesson 10  1:8a to 1:8b  10 words  Vayikra Elohim larakia

        If you miss a step, or it's still shaky, report it and print a new sheet.
        Don't go on to the lesson's next step from this one.

        """,
    }
  })
}

test "a week with only a rehearsal has the list and the closing paragraph" with scenarios {
  with_student(samples.shira("rehearsals: 1\non: 2027-10-24 1"), () => {
    expect run_on("10-24", "sheets shira") == CommandResult {
      exit_code: 1,
      stdout: """
        Shira: Bereshit, Genesis 1:1-2
        Ceremony: Sat 30 Oct 2027
        Ready: Sun 28 Nov 2027
        Final rehearsals: Sun 24 Oct

        WARNING: She won't be ready before the next final rehearsal. At the ceremony
        she would still need the marks for lessons 1-2.

        Adding 60 minutes to each practice day wouldn't be enough.

        Note: There's no report for 23 practice days, starting Sun 10 Jan. A day
        counts as missed until it's reported.

        == Week ending Sat 30 Oct 2027 ==

        Sun 24 Oct: 1 minute
          [ ]  1 min  FINAL REHEARSAL of the whole reading, with marks for lessons 1-2

        Lesson 1  1:1a to 1:1b  7 words  Bereshit bara
        Lesson 2  1:2a          8 words  Veha'aretz

        If you miss a step, or it's still shaky, report it and print a new sheet.
        Don't go on to the lesson's next step from this one.

        """,
    }
  })
}

fn set_clock(utc: Str) {
  moment = time.parse(utc) else panic("the test's time is valid")
  move_clock(moment - Moment.from_ms(checkpoint().at))
}

test "without --today, a report is for the date where the user is" with scenarios {
  with_student(samples.maya, () => {
    set_clock("2027-01-11T03:00:00Z")
    expect run_command("TZ=PST8 done maya").stdout.starts_with("Sun 10 Jan: lesson 1 done\n")
    expect run_command("TZ=PST8 done maya 1 --on 2027-01-11")
      == refused("2027-01-11 hasn't come yet")
  })
}

test "every command's today changes at the user's midnight, on either side of UTC" with scenarios {
  with_student(samples.ruth, () => {
    (time_zone, utc, today) = each(
      ("PST8", "2027-03-08T07:59:00Z", "03-07"),
      ("PST8", "2027-03-08T08:00:00Z", "03-08"),
      ("JST-9", "2027-03-07T14:59:00Z", "03-07"),
      ("JST-9", "2027-03-07T15:00:00Z", "03-08"),
    )
    set_clock(utc)
    write_file("twin/reading.txt", samples.ruth)
    for (command, lessons) in [
      ("plan", ""),
      ("sheets", ""),
      ("done", "1"),
      ("shaky", "1"),
      ("missed", ""),
    ] {
      expect run_command("TZ={time_zone} {command} ruth {lessons}")
        == run_on(today, "{command} twin {lessons}")
    }
  })
}

test "a range says that it left out the days that had a report" with scenarios {
  with_student(samples.tali("break"), followed_until: "01-14", () => {
    before = saved_progress("tali")
    expect run_on("01-14", "missed tali --on 2027-01-13..2027-01-14") == CommandResult {
      stdout: """
        There was nothing to report for 2027-01-13..2027-01-14.

        Note: The range left out 2 days that already had a report, starting Wed 13
        Jan. To correct a day, give its date alone.

        Ceremony: Sat 13 Mar 2027
        Ready: Thu 21 Jan 2027
        Final rehearsals: Tue 9 Mar, Wed 10 Mar, Thu 11 Mar

        """,
    }

    expect saved_progress("tali") == before
  })
}

test "the note on a range comes before the one on reports that don't count" with scenarios {
  with_student(samples.tali("break"), followed_until: "01-12", () => {
    expect run_on("01-12", "missed tali --on 2027-01-11").exit_code == 0
    expect run_on("01-13", "missed tali --on 2027-01-12..2027-01-13").stdout.starts_with("""
      Wed 13 Jan: missed
      Unless all went as the sheet said, print new sheets.

      Note: The range left out 1 day that already had a report, starting Tue 12 Jan.
      To correct a day, give its date alone.

      Note: Some reports for lesson 1 don't count, starting Tue 12 Jan, since their
      """)
  })
}

// The reported days may be days off, and are given latest first.
test "a reply counts every reported day that its dates left as it was, and no other" (
  has_report: [Bool; 14],
  ends: (tutor.EarlyDay, tutor.EarlyDay),
  is_done: Bool,
) with scenarios {
  (first, last) = (min(ends.0, ends.1), max(ends.0, ends.1))
  with_student(samples.tali("break"), () => {
    var left_out = List<Int>()
    for day in reverse 0..14 {
      // The days before the first all have one, or `done` would be refused.
      if day >= first and not has_report[day] { continue }
      expect run_on("01-23", "shaky tali 1 --on {tutor.date_of(day)}").exit_code == 0
      if first != last and first <= day <= last { left_out.push(day) }
    }

    dates = "{tutor.date_of(first)}..{tutor.date_of(last)}"
    reply = run_on("01-23", "{if is_done { "done" } else { "missed" }} tali --on {dates}")
    expect reply.exit_code == 0
    expect paragraph_with("left out", reply.stdout) == left_out.min().map(day => {
      "Note: The range left out {left_out.size} day{if left_out.size == 1 { "" } else { "s" }} that "
        + "already had a report, starting {tutor.name_of(day)}. To correct a day, give its date alone."
    })
  })
}
