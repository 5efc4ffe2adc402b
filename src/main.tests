// How a command finds its folder and today's date. The other tests that run the real main are in
// scenes/, with a file for each subject.
import time
import server/scenarios { checkpoint, move_clock, run_command, write_file }
import ./samples { heading }
import ./scenes/commands { refused, run_on, with_student }

test "a missing file or a mistake in it is reported" with scenarios {
  with_student(samples.ruth, () => {
    expect run_command("plan dina") == refused(`"dina/reading.txt": no such file or folder`)
    write_file("ruth/reading.txt", heading + "pace:")
    expect run_command("plan ruth") == refused(`reading.txt, line 5: "pace" needs a value`)
  })
}

fn set_clock(utc: Str) {
  moment = time.parse(utc) else panic("the test's time is valid")
  move_clock(moment - Moment.from_ms(checkpoint().at))
}

test "without --today, a report is for the date where the user is" with scenarios {
  with_student(samples.maya, () => {
    set_clock("2027-01-11T03:00:00Z")
    expect run_command("TZ=PST8 done maya").stdout.starts_with("Sun 10 Jan: lesson 1 done\n")
    expect run_command("TZ=PST8 done maya 1 --on 2027-01-11")
      == refused("2027-01-11 hasn't come yet")
  })
}

test "every command's today changes at the user's midnight, on either side of UTC" with scenarios {
  with_student(samples.ruth, () => {
    (time_zone, utc, today) = each(
      ("PST8", "2027-03-08T07:59:00Z", "03-07"),
      ("PST8", "2027-03-08T08:00:00Z", "03-08"),
      ("JST-9", "2027-03-07T14:59:00Z", "03-07"),
      ("JST-9", "2027-03-07T15:00:00Z", "03-08"),
    )
    set_clock(utc)
    write_file("twin/reading.txt", samples.ruth)
    for (command, lessons) in [
      ("plan", ""),
      ("sheets", ""),
      ("done", "1"),
      ("shaky", "1"),
      ("missed", ""),
    ] {
      expect run_command("TZ={time_zone} {command} ruth {lessons}")
        == run_on(today, "{command} twin {lessons}")
    }
  })
}
