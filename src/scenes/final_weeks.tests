// Final rehearsals are planned and counted only in the final weeks.
import server/scenarios { CommandResult, write_file }
import ../samples
import ./commands { refused, run_on, saved_progress, with_student, write_rehearsals }

test "long days in February aren't final rehearsals for October" with scenarios {
  with_student(samples.noa(), () => {
    overview = run_on("01-10", "plan noa")
    expect overview.exit_code == 1
    expect overview.stdout.starts_with("""
      Noa: Noach
      Ceremony: Sat 30 Oct 2027
      Ready: Sun 21 Mar 2027
      Final rehearsals: none

      WARNING: There's no day left for 3 final rehearsals of the 3 wanted. Each
      needs a practice day of at least 21 minutes, on or after Sat 2 Oct 2027.

      Adding 5 minutes to each practice day would put her on track.
      """)

    expect run_on("02-16", "done noa rehearsal")
      == refused("the final rehearsals haven't begun by 2027-02-16")
  })
}

test "rehearsals that were reported in February stay on record, and don't count" with scenarios {
  with_student(samples.noa(), () => {
    write_rehearsals("noa", "2027-10-30", ["2027-02-16", "2027-02-17", "2027-02-18"])
    before = saved_progress("noa")
    expect run_on("02-21", "missed noa") == CommandResult {
      stdout: """
        Sun 21 Feb: missed
        Unless all went as the sheet said, print new sheets.

        Ceremony: Sat 30 Oct 2027
        Ready: Thu 13 May 2027
        Final rehearsals: none

        WARNING: There's no day left for 3 final rehearsals of the 3 wanted. Each
        needs a practice day of at least 21 minutes, on or after Sat 2 Oct 2027.

        Adding 5 minutes to each practice day would put her on track.

        """,
    }

    for date, report in before.days { expect saved_progress("noa").days.get(date) == report }
  })
}

test "the first day of the final weeks can have a rehearsal, and the day before can't"
    with scenarios {
  with_student(samples.noa("on: 2027-10-01..2027-10-02 21\non: 2027-10-29 21"), () => {
    printing = run_on("01-10", "sheets noa --weeks 1")
    expect printing.exit_code == 1
    expect printing.stdout.starts_with("""
      Noa: Noach
      Ceremony: Sat 30 Oct 2027
      Ready: Sun 21 Mar 2027
      Final rehearsals: Sat 2 Oct, Fri 29 Oct

      WARNING: There's no day left for 1 final rehearsal of the 3 wanted. Each needs
      a practice day of at least 21 minutes, on or after Sat 2 Oct 2027.

      Adding 5 minutes to each practice day would put her on track.
      """)

    expect run_on("10-01", "done noa rehearsal")
      == refused("the final rehearsals haven't begun by 2027-10-01")
    expect run_on("10-02", "done noa rehearsal").stdout
      .contains("Final rehearsals: 1 done, Fri 29 Oct\n")
  })
}

test "five rehearsals have five weeks, whose first day is named until it comes" with scenarios {
  with_student(samples.shira("rehearsals: 5\noff: 2027-10-10"), () => {
    early = run_on("01-10", "plan shira")
    expect early.exit_code == 1
    expect early.stdout.starts_with("""
      Shira: Bereshit, Genesis 1:1-2
      Ceremony: Sat 30 Oct 2027
      Ready: Sun 7 Feb 2027
      Final rehearsals: Sun 26 Sep, Sun 3 Oct, Sun 17 Oct, Sun 24 Oct

      WARNING: There's no day left for 1 final rehearsal of the 5 wanted. Each needs
      a practice day of at least 1 minute, on or after Sat 25 Sep 2027.

      Adding 60 minutes to each practice day wouldn't be enough.
      """)

    begun = run_on("09-25", "plan shira")
    expect begun.exit_code == 1
    expect begun.stdout.starts_with("""
      Shira: Bereshit, Genesis 1:1-2
      Ceremony: Sat 30 Oct 2027
      Ready: Sun 31 Oct 2027
      Final rehearsals: Sun 26 Sep, Sun 3 Oct, Sun 17 Oct, Sun 24 Oct

      WARNING: She won't be ready before the next final rehearsal.

      WARNING: There's no day left for 1 final rehearsal of the 5 wanted. Each needs
      a practice day of at least 1 minute.

      Adding 60 minutes to each practice day wouldn't be enough.

      Note: There's no report for 21 practice days, starting Sun 10 Jan. A day
      counts as missed until it's reported.
      """)
  })
}

test "the warning goes by today, even if the plan starts in the final weeks" with scenarios {
  ending = "at least 1 minute, on or after Sat 25 Sep 2027.\n"
  reading = samples.shira("rehearsals: 5\noff: 2027-10-10")
  with_student(reading, () => {
    expect run_on("09-24", "missed shira").stdout.contains(ending)

    write_file("shira/reading.txt", reading.replace("start: 2027-01-10", "start: 2027-10-01"))
    expect run_on("09-23", "plan shira").stdout.contains(ending)
  })
}
