// The command line, tried by running the real main on a simulated machine. The tests in scenes/ do
// the same for what it prints, with a file for each topic.
import server/scenarios { CommandResult, run_command, start_command }
import ./samples { edited, one_trip }
import ./scenes/days { steep_climb }

pub fn with_file(source: Str, scene: fn()) {
  scenarios.run(main, autostart: false, files: [("day.json", source)], scene)
}

pub fn with_day(edits: [(Str, Str)], scene: fn()) { with_file(edited(one_trip, edits), scene) }

pub fn printed(stdout: Str) -> CommandResult { CommandResult { exit_code: 0, stdout } }

test "a day is planned from a file or from standard input, the same each time" with scenarios {
  with_day([], () => {
    result = run_command("day.json --effort 1")
    expect result.exit_code == 0 and result.stderr == ""
    expect result.stdout.contains("3 h 10 min of driving.\nWaiting: none for any guest.\n")
    expect run_command("- --effort 1", input: one_trip) == result
  })
}

test "--for prints one page of the same plan" with scenarios {
  with_day([], () => {
    page = run_command("day.json --effort 1 --for ann").stdout
    expect page.starts_with("Ann\n  08:40-09:00") and page.ends_with("Overnight    Hotel\n")
    expect run_command("day.json --effort 1").stdout.contains(page)
    expect run_command("day.json --for Zed")
      == CommandResult { exit_code: 2, stderr: "shuttles: nobody and nothing is named \"Zed\"\n" }
  })
}

test "--for takes a thing's name too, in any case, and no name that the day lacks" with scenarios {
  with_file(steep_climb, () => {
    expect run_command("- --for VAN", input: steep_climb) == printed("""
      Van
        10:30-11:00  Top -> Bottom  Driven by Dube
        11:00-11:45  Bottom -> Top  Driven by Dube
        Overnight    Top

      """)
    expect run_command("day.json --for Zed")
      == CommandResult { exit_code: 2, stderr: "shuttles: nobody and nothing is named \"Zed\"\n" }
  })
}

test "bad input exits with 2" with scenarios {
  with_day([("09:00", "9am")], () => {
    expect run_command("day.json") == CommandResult {
      exit_code: 2,
      stderr: "shuttles: Morning: \"9am\" isn't a time from 00:00 to 24:00\n",
    }

    expect run_command("x")
      == CommandResult { exit_code: 2, stderr: "shuttles: \"x\": no such file or folder\n" }
    expect run_command("day.json --effort 0").exit_code == 2
    expect run_command("").exit_code == 2
  })
}

test "a reader that goes away ends the tool with 141" with scenarios {
  with_day([], () => {
    process = start_command("day.json --effort 1")
    process.close_output()
    expect process.wait_for_exit(1m) == 141
  })
}
