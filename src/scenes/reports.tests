// What a report records and replies, for a day, a correction or a range.
import server/scenarios { CommandResult, write_file }
import ../samples
import ../tutor
import ./commands { next_step, paragraph_with, refused, run_on, saved_progress, with_student }

test "a report is saved, and moves the ready date" with scenarios {
  with_student(samples.ruth, () => {
    expect run_on("01-10", "done ruth") == CommandResult {
      stdout: """
        Sun 10 Jan: lesson 1 done

        Ceremony: Sat 13 Mar 2027
        Ready: Tue 26 Jan 2027
        Final rehearsals: Sun 7 Mar, Tue 9 Mar, Thu 11 Mar

        """,
    }

    expect run_on("01-11", "done ruth").stdout
      .starts_with("There was nothing to report for 2027-01-11.")
    expect run_on("01-13", "shaky ruth 1 --on 2027-01-12").stdout.contains("Ready: Thu 28 Jan 2027")
    expect run_on("01-13", "plan ruth").stdout.contains("etnachta      Repeat with marks")
    expect run_on("01-13", "done ruth 4")
      == refused(`expected a lesson from 1 to 3 or "rehearsal", not "4"`)
  })
}

test "days without marks don't stand in for a repeat with marks that's taken back" with scenarios {
  with_student(samples.maya, () => {
    expect run_on("01-10", "sheets maya --weeks 2").exit_code == 0
    expect run_on("01-17", "done maya --on 2027-01-10..2027-01-17").exit_code == 0
    expect run_on("01-17", "{each("missed maya", "shaky maya 1")} --on 2027-01-11").exit_code == 0
    expect next_step("01-17", "maya", 1) == "Repeat with marks"

    expect run_on("01-17", "done maya 1 --on 2027-01-11").exit_code == 0
    expect next_step("01-17", "maya", 1) == "Review without marks"
  })
}

test "a day with marks doesn't become one without them when an earlier day is made good"
    with scenarios {
  with_student(samples.maya, () => {
    expect run_on("01-10", "done maya").exit_code == 0
    expect run_on("01-11", "missed maya").exit_code == 0
    expect run_on("01-13", "sheets maya --weeks 1").stdout
      .contains("Wed 13 Jan: 3 minutes\n  [ ]  3 min  Lesson 1: Repeat with marks")
    expect run_on("01-13", "done maya").exit_code == 0
    expect run_on("01-13", "done maya --on 2027-01-11").exit_code == 0
    expect next_step("01-13", "maya", 1) == "Learn without marks"
  })
}

test "the reply to a correction says which later reports it leaves uncounted" with scenarios {
  with_student(samples.maya, () => {
    expect not run_on("01-17", "done maya --on 2027-01-10..2027-01-17").stdout.contains("Note")
    expect not run_on("01-11", "missed maya").stdout.contains("Note")
    expect run_on("01-17", "missed maya --on 2027-01-14").stdout.contains("""
      Note: Some reports for lessons 1-3 don't count, starting Sun 17 Jan, since
      their sheets had steps that no longer come next.
      """)

    expect run_on("01-17", "done maya 1 --on 2027-01-11").stdout
      .contains("Some reports for lessons 2-3 don't count, starting Sun 17 Jan")
    expect not run_on("01-17", "done maya 2 3 --on 2027-01-14").stdout.contains("Note")
  })
}

test "a range says that it left out the days that had a report" with scenarios {
  with_student(samples.tali("break"), followed_until: "01-14", () => {
    before = saved_progress("tali")
    expect run_on("01-14", "missed tali --on 2027-01-13..2027-01-14") == CommandResult {
      stdout: """
        There was nothing to report for 2027-01-13..2027-01-14.

        Note: The range left out 2 days that already had a report, starting Wed 13
        Jan. To correct a day, give its date alone.

        Ceremony: Sat 13 Mar 2027
        Ready: Thu 21 Jan 2027
        Final rehearsals: Tue 9 Mar, Wed 10 Mar, Thu 11 Mar

        """,
    }

    expect saved_progress("tali") == before
  })
}

test "the note on a range comes before the one on reports that don't count" with scenarios {
  with_student(samples.tali("break"), followed_until: "01-12", () => {
    expect run_on("01-12", "missed tali --on 2027-01-11").exit_code == 0
    expect run_on("01-13", "missed tali --on 2027-01-12..2027-01-13").stdout.starts_with("""
      Wed 13 Jan: missed
      Unless all went as the sheet said, print new sheets.

      Note: The range left out 1 day that already had a report, starting Tue 12 Jan.
      To correct a day, give its date alone.

      Note: Some reports for lesson 1 don't count, starting Tue 12 Jan, since their
      """)
  })
}

test "a reply has the notes on the report before the outlook, and those on the plan after it"
    with scenarios {
  with_student(samples.tali("break"), followed_until: "01-12", () => {
    expect run_on("01-12", "missed tali --on 2027-01-11").exit_code == 0
    write_file("tali/reading.txt", samples.tali("break").replace("b |", "c |"))
    expect run_on("01-18", "missed tali --on 2027-01-12..2027-01-13") == CommandResult {
      stdout: """
        Wed 13 Jan: missed
        Unless all went as the sheet said, print new sheets.

        Note: The range left out 1 day that already had a report, starting Tue 12 Jan.
        To correct a day, give its date alone.

        Note: Some reports for lesson 1 don't count, starting Tue 12 Jan, since their
        sheets had steps that no longer come next.

        Ceremony: Sat 13 Mar 2027
        Ready: Thu 28 Jan 2027
        Final rehearsals: Tue 9 Mar, Wed 10 Mar, Thu 11 Mar

        Note: There's no report for 2 practice days, starting Thu 14 Jan. A day counts
        as missed until it's reported.

        Note: Her reports name phrases that aren't in the reading: b.

        """,
    }
  })
}

// The reported days may be days off, and are given latest first.
test "a reply counts every reported day that its dates left as it was, and no other" (
  has_report: [Bool; 14],
  ends: (tutor.EarlyDay, tutor.EarlyDay),
  is_done: Bool,
) with scenarios {
  (first, last) = (min(ends.0, ends.1), max(ends.0, ends.1))
  with_student(samples.tali("break"), () => {
    var left_out = List<Int>()
    for day in reverse 0..14 {
      // The days before the first all have one, or `done` would be refused.
      if day >= first and not has_report[day] { continue }
      expect run_on("01-23", "shaky tali 1 --on {tutor.date_of(day)}").exit_code == 0
      if first != last and first <= day <= last { left_out.push(day) }
    }

    dates = "{tutor.date_of(first)}..{tutor.date_of(last)}"
    reply = run_on("01-23", "{if is_done { "done" } else { "missed" }} tali --on {dates}")
    expect reply.exit_code == 0
    expect paragraph_with("left out", reply.stdout) == left_out.min().map(day => {
      "Note: The range left out {left_out.size} day{if left_out.size == 1 { "" } else { "s" }} that "
        + "already had a report, starting {tutor.name_of(day)}. To correct a day, give its date alone."
    })
  })
}
