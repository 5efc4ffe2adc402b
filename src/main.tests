// These tests run the real main on a simulated machine.
import server/scenarios { CommandResult, run_command, write_file }
import ./samples { heading }

const reading = heading + """
  practice: Sun Tue Thu 20
  knows: sof pasuk
  1:1a | 3 | etnachta | Bereshit
  1:1b | 4 | sof pasuk
  break
  1:2a | 7 | katon, etnachta | Veha'aretz
  break
  1:2b | 7 | katon, sof pasuk
  """

fn with_folder(scene: fn()) {
  scenarios.run(main, autostart: false, files: [("maya/reading.txt", reading)], scene)
}

fn refused(message: Str) -> CommandResult {
  CommandResult { exit_code: 2, stderr: "leyn: {message}\n" }
}

test "plan lists the lessons" with scenarios {
  with_folder(() => {
    expect run_command("plan maya") == CommandResult {
      stdout: """
        Maya: Genesis 1
        Ceremony: Sat 13 Mar 2027

        Lesson  Phrases       Words  New melodies
             1  1:1a to 1:1b      7  etnachta
             2  1:2a              7  katon
             3  1:2b              7

        """,
    }
  })
}

test "a missing file or a mistake in it is reported" with scenarios {
  with_folder(() => {
    expect run_command("plan dina") == refused(`"dina/reading.txt": no such file or folder`)
    write_file("maya/reading.txt", heading + "pace:")
    expect run_command("plan maya") == refused(`reading.txt, line 5: "pace" needs a value`)
  })
}
