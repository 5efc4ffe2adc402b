// Draws the tutor's breaks again between reports, and checks each phrase against the tutor's model.
import server/scenarios { run_command, write_file }
import ../tutor
import ./commands { paragraph_with, run_on, with_student }

type Breaks = [Bool; 4]
type Corrections = List<(Breaks, tutor.EarlyDay, u8, tutor.Said)> where it.size <= 5

// In each round she follows her sheets for some days, and then lessons are named for earlier ones.
// The tutor moves the breaks before each of those.
test "however the lessons are joined and split, each phrase goes by its own reports" (
  rounds: [(Breaks, tutor.DaysAgo, Corrections); 3],
  is_aliyah: Bool,
) with scenarios {
  set_time_limit(120s)
  with_student(four_phrases(rounds[0].0, is_aliyah).file(), () => {
    var diary = tutor.Diary(), today = -1
    for (breaks, more_days, corrections) in rounds {
      var lessons = cut_again(breaks, is_aliyah)
      for _ in 0..2 + more_days {
        today += 1
        as_of = "--today {tutor.date_of(today)}"
        diary.follow(today, run_command("sheets maya --weeks 1 {as_of}").stdout, lessons)
        expect run_command("missed maya {as_of}").exit_code == 0
        expect run_command("done maya {as_of}").exit_code == 0
      }

      for (other_breaks, ago, number, said) in corrections {
        lessons = cut_again(other_breaks, is_aliyah)
        (day, at) = (max(today - ago, 0), Int(number) % lessons.size)
        diary.note(day, lessons[at], said)
        reply = run_command(
          "{said.name} maya {at + 1} --on {tutor.date_of(day)} --today {tutor.date_of(today)}"
        )
        expect reply.exit_code == 0
        diary.expect_uncounted(paragraph_with("don't count", reply.stdout), lessons, day)
        expect_next_steps(diary, lessons)
      }

      expect_next_steps(diary, cut_again([true; 4], is_aliyah))
    }
  })
}

// Each of the four phrases is too long to share a lesson across a break.
fn four_phrases(breaks: Breaks, is_aliyah: Bool) -> tutor.Reading {
  var drawn = tutor.Reading {
    phrases: breaks[..].map(has_break => (8, 0, has_break)),
    weekly: [:usual; 7],
    exceptions: [],
    speed: :quick,
    extra_rehearsals: 0,
  }

  // The new melodies keep the lessons from starting together.
  (drawn.phrases[0].1, drawn.phrases[1].1, drawn.phrases[3].1) = (1, 2, 3)
  drawn.aliyot[0] = is_aliyah
  drawn
}

fn cut_again(breaks: Breaks, is_aliyah: Bool) -> List<tutor.Lesson> {
  drawn = four_phrases(breaks, is_aliyah)
  write_file("maya/reading.txt", drawn.file())
  drawn.lessons_in(run_on("01-10", "plan maya").stdout)
}

fn expect_next_steps(diary: tutor.Diary, lessons: [tutor.Lesson]) {
  diary.expect_next_steps(run_on("03-01", "plan maya").stdout, lessons)
}
