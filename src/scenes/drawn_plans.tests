// Draws readings, calendars and reports, and checks what's printed against the tutor's model.
import server/scenarios { run_command }
import ../tutor { DaysAgo, Said }
import ./commands { with_student, write_rehearsals }

type Remark =
  | done(u8)
  | all_done
  | shaky(u8)
  | missed(u8)
  | day_missed
  | rehearsal(was_held: Bool)
  | aliyah(u8, was_missed: Bool, with_lesson: u8?)

type Remarks = List<(DaysAgo, Remark)> where it.size <= 12

table Season | day: Int {
  early      | 8
  midway     | 40
  late       | 55
  rehearsing | 60
  eve        | 61
  start      | 0
}

test "what's printed keeps the rules, going by the tutor's file and what she has said" (
  drawn: tutor.Reading,
  season: Season,
  remarks: Remarks,
) with scenarios {
  set_time_limit(120s)
  with_student(drawn.file(), () => { _ = check_as_tutor(drawn, season.day, remarks) })
}

test "however days are corrected, work on a sheet counts as no other step than the printed one" (
  drawn: tutor.Reading,
  skipped: [Bool; 14],
  more_days: DaysAgo,
  remarks: Remarks,
) with scenarios {
  set_time_limit(120s)
  followed = skipped[..7 + more_days].map(is_skipped => not is_skipped)
  with_student(drawn.file(), () => { _ = check_as_tutor(drawn, followed.size, remarks, followed) })
}

// She follows the sheets for long enough to be running through aliyot, and then names some.
test "however days are corrected, aliyot are run through only after their reviews, and as refreshes" (
  drawn: tutor.Reading,
  more_days: DaysAgo,
  named: [(DaysAgo, u8); 3],
  remarks: Remarks,
) with scenarios {
  set_time_limit(120s)
  var with_aliyot = copy drawn
  with_aliyot.aliyot[0] = true
  followed = List.filled(11 + more_days, true)
  run_throughs = named[..].map(((ago, number)) => (ago, Remark.aliyah(number, false, none)))
  with_student(with_aliyot.file(), () => {
    _ = check_as_tutor(with_aliyot, followed.size, run_throughs + remarks, followed)
  })
}

test "whenever she has rehearsed, only the final weeks' rehearsals are planned or counted" (
  drawn: tutor.Reading,
  days_left: tutor.DayNumber,
  days_ago: List<tutor.DayNumber>,
) with scenarios {
  set_time_limit(120s)
  today = Season.eve.day - days_left
  rehearsed = days_ago.map(ago => max(today - ago, 0))
  with_student(drawn.file(), () => { _ = check_as_tutor(drawn, today, [], rehearsed: rehearsed) })
}

test "one more date can be booked just if it's free, long enough, in the final weeks and wanted" (
  drawn: tutor.Reading,
  days_left: tutor.DayNumber,
  season: Season,
) with scenarios {
  (day, booked) = (Season.eve.day - days_left, drawn.booked_days())
  is_allowed =
    drawn.can_rehearse_on(day) and not booked.has(day) and booked.size <= drawn.extra_rehearsals
  with_student(drawn.file() + "booked: {tutor.date_of(day)}", () => {
    result = run_command("plan maya --today {tutor.date_of(season.day)}")
    expect if is_allowed {
      result.stderr == ""
    } else {
      result.exit_code == 2 and result.stderr.contains("line {drawn.file().count("\n") + 1}: ")
    }
  })
}

// Drawn reports seldom take her this far.
test "what's printed keeps the rules when she's ready, until a lesson or a rehearsal slips"
    with scenarios {
  drawn = tutor.Reading {
    phrases: [(12, 1, true), (5, 2, false), (7, 0, true)],
    weekly: [:usual; 7],
    exceptions: [],
    speed: :usual,
    extra_rehearsals: 2,
  }

  var remarks = List.filled_by<(DaysAgo, Remark)>(5, ago => (ago + 1, :all_done))
  remarks.push((1, :rehearsal(true)))
  (slip, warnings) = each((Remark.missed(0), 0), (Remark.shaky(1), 1), (Remark.rehearsal(false), 1))
  remarks.extend([(0, Remark.rehearsal(true)), (0, slip)])
  with_student(drawn.file(), () => { expect check_as_tutor(drawn, 60, remarks) == warnings })
}

// Drawn readings seldom have aliyot that compete for a short day, or a correction that matters.
test "three aliyot keep the rules on long and short days, whichever lesson slips" with scenarios {
  set_time_limit(120s)
  drawn = tutor.Reading {
    phrases: [
      (12, 0, true),
      (11, 0, true),
      (4, 0, false),
      (9, 0, true),
      (12, 0, true),
      (14, 0, true),
      (13, 0, true),
      (8, 0, true),
    ],
    weekly: [:long, :tiny, :off, :usual, :tiny, :short, :off],
    exceptions: [],
    speed: :usual,
    extra_rehearsals: 2,
    aliyot: [true, false, false, true, true, false, false, false],
  }

  first_aliyah = Remark.aliyah(0, false, none)
  remarks = each<List<(DaysAgo, Remark)>>(
    [],
    [(0, :shaky(1)), (0, first_aliyah), (0, :aliyah(2, true, 1))],
    [(2, first_aliyah), (1, first_aliyah), (0, first_aliyah), (3, :shaky(0))],
    [(2, :aliyah(0, false, 0)), (3, :shaky(0)), (1, first_aliyah)],
  )
  followed = List.filled(each(12, 26), true)
  with_student(drawn.file(), () => { _ = check_as_tutor(drawn, followed.size, remarks, followed) })
}

// Drawn reports seldom take her past a booked date.
test "the days between booked rehearsals keep the rules, whether she holds the first or not"
    with scenarios {
  set_time_limit(120s)
  drawn = tutor.Reading {
    phrases: [(12, 1, true), (5, 2, false), (7, 0, true)],
    weekly: [:usual, :usual, :off, :usual, :tiny, :short, :off],
    exceptions: [],
    speed: :usual,
    extra_rehearsals: 3,
    aliyot: [true, false, true, false, false, false, false, false],
    bookings: [9, 0],
  }

  expect drawn.booked_days().map(tutor.date_of) == ["2027-03-01", "2027-02-14"]
  remarks = each<List<(DaysAgo, Remark)>>(
    [],
    [(3, :rehearsal(false))],
    [(3, :day_missed), (4, :rehearsal(true)), (1, :rehearsal(true))],
  )
  followed = List.filled(38, true)
  with_student(drawn.file(), () => {
    expect check_as_tutor(drawn, followed.size, remarks, followed) == 0
  })
}

// Her folder has the drawn reading. Her reports come in any order, and some correct others. Returns
// the number of warnings.
fn check_as_tutor(
  drawn: tutor.Reading,
  today: Int,
  remarks: [(DaysAgo, Remark)],
  followed: [Bool] = [],
  rehearsed: [Int] = [],
) -> Int {
  as_of = "--today {tutor.date_of(today)}"
  lessons = drawn.lessons_in(run_command("plan maya {as_of}").stdout)
  var diary = diary_of(rehearsed, followed, lessons), last_reply: Text? = none
  for (ago, remark) in remarks {
    day = max(today - ago, 0)
    var noted = copy diary
    result =
      run_command("{note(edit noted, day, remark, lessons)} --on {tutor.date_of(day)} {as_of}")
    is_too_early = match remark {
      :rehearsal(true) => not drawn.have_rehearsals_begun(day)
      :aliyah(number, _, _) => not (drawn_aliyah(number, lessons) is some(aliyah)
        and diary.can_run_through(day, aliyah, lessons))
      else => false
    }

    expect result.exit_code == if is_too_early { 2 } else { 0 }
    if not is_too_early { (diary, last_reply) = (noted, result.stdout) }
  }

  printing = run_command("sheets maya {as_of}")
  overview = run_command("plan maya {as_of}")
  warnings = drawn.check_days(lessons, diary, today, printing.stdout)
  for sheet in printing.stdout.split_text("\u{c}") {
    tutor.expect_warnings(sheet, warnings)
    tutor.expect_lesson_list(sheet, lessons)
    drawn.expect_rehearsal_list(sheet, diary, today)
  }

  drawn.expect_aliyah_table(overview.stdout, lessons, printing.stdout)
  drawn.expect_rehearsal_list(overview.stdout, diary, today)
  tutor.expect_warnings(overview.stdout, warnings)
  if last_reply is some(reply) { tutor.expect_warnings(reply, warnings) }
  expect printing.exit_code == Int(not warnings.is_empty())
    and overview.exit_code == printing.exit_code
  warnings.size
}

// Her folder has rehearsals on the days in `rehearsed`. She's given a new sheet on each of the
// first days, and does all of it or none.
fn diary_of(rehearsed: [Int], followed: [Bool], lessons: [tutor.Lesson]) -> tutor.Diary {
  var diary = tutor.Diary()
  diary.days.extend(rehearsed)
  for day in rehearsed { diary.rehearsals[day] = :done }
  if not rehearsed.is_empty() {
    write_rehearsals("maya", "2027-03-13", diary.days.keys().map(tutor.date_of))
  }

  for day, follows in followed {
    as_of = "--today {tutor.date_of(day)}"
    sheet = run_command("sheets maya --weeks 1 {as_of}").stdout
    expect run_command("missed maya {as_of}").exit_code == 0
    diary.days.add(day)
    if follows {
      expect run_command("done maya {as_of}").exit_code == 0
      diary.follow(day, sheet, lessons)
    }
  }

  diary
}

// Notes the remark in her diary, and returns the arguments that report it.
fn note(edit diary: tutor.Diary, day: Int, remark: Remark, lessons: [tutor.Lesson]) -> Text {
  diary.days.add(day)
  match remark {
    :done(number) | :shaky(number) | :missed(number) => {
      said: Said = match remark {
        :done(_) => :done
        :shaky(_) => :shaky
        else => :missed
      }

      at = Int(number) % lessons.size
      diary.note(day, lessons[at], said)
      "{said.name} maya {at + 1}"
    }
    :all_done => {
      for lesson in lessons { diary.note(day, lesson, :done) }
      "done maya " + List.filled_by(lessons.size, at => "{at + 1}").join(" ")
    }
    :day_missed => {
      diary.note_day_missed(day)
      "missed maya"
    }
    :rehearsal(was_held) => {
      said: Said = if was_held { :done } else { :missed }
      diary.rehearsals[day] = said
      "{said.name} maya rehearsal"
    }
    :aliyah(number, was_missed, with_lesson) => {
      said: Said = if was_missed { :missed } else { :done }
      aliyah = drawn_aliyah(number, lessons) else return "{said.name} maya a0"
      diary.note_aliyah(day, aliyah, lessons, said)
      other = with_lesson else return "{said.name} maya {aliyah.name}"
      at = Int(other) % lessons.size
      diary.note(day, lessons[at], said)
      "{said.name} maya {at + 1} {aliyah.name.lower_ascii()}"
    }
  }
}

// It's none if the reading has no aliyot.
fn drawn_aliyah(number: u8, lessons: [tutor.Lesson]) -> tutor.Aliyah? {
  aliyot = tutor.aliyot_of(lessons)
  if aliyot.is_empty() { none } else { aliyot[Int(number) % aliyot.size] }
}
