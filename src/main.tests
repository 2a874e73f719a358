// These tests run the real main on a simulated machine.
import server/scenarios { CommandResult, run_command, start_command }
import ./samples { edited, one_trip }

fn with_day(edits: [(Str, Str)], scene: fn()) {
  source = edited(one_trip, edits)
  scenarios.run(main, autostart: false, files: [("day.json", source)], scene)
}

test "a day is planned from a file or from standard input, the same each time" with scenarios {
  with_day([], () => {
    result = run_command("day.json --effort 1")
    expect result.exit_code == 0 and result.stderr == ""
    expect result.stdout.contains("3 h 10 min of driving.\nWaiting: none for any guest.\n")
    expect run_command("- --effort 1", input: one_trip) == result
  })
}

test "--for prints one page of the same plan" with scenarios {
  with_day([], () => {
    page = run_command("day.json --effort 1 --for ann").stdout
    expect page.starts_with("Ann\n  08:40-09:00") and page.ends_with("Overnight    Hotel\n")
    expect run_command("day.json --effort 1").stdout.contains(page)
    expect run_command("day.json --for Zed")
      == CommandResult { exit_code: 2, stderr: "shuttles: nobody and nothing is named \"Zed\"\n" }
  })
}

test "an impossible day prints its reasons, and no plan" with scenarios {
  with_day([(`"name": "Gift"`, `"name": "Gift", "earliest": "08:45"`)], () => {
    expect run_command("day.json") == CommandResult {
      exit_code: 1,
      stderr: "shuttles: this day can't work:\n  Gift must be at Top by 09:00 for Morning, "
        + "but can't leave Base until 08:45, and the drive takes 30 min.\n",
    }
  })
}

test "a search that fails says so, and prints no plan" with scenarios {
  with_day([(`["Gift", "Ann"`, `["Dube", "Gift", "Ann"`)], () => {
    result = run_command("day.json --effort 1")
    expect result.exit_code == 1 and result.stdout == ""
    expect result.stderr.starts_with("shuttles: no plan was found. In the closest attempt:\n  ")
  })
}

test "bad input exits with 2" with scenarios {
  with_day([("09:00", "9am")], () => {
    expect run_command("day.json") == CommandResult {
      exit_code: 2,
      stderr: "shuttles: Morning: \"9am\" isn't a time from 00:00 to 24:00\n",
    }

    expect run_command("x")
      == CommandResult { exit_code: 2, stderr: "shuttles: \"x\": no such file or folder\n" }
    expect run_command("day.json --effort 0").exit_code == 2
    expect run_command("").exit_code == 2
  })
}

test "a reader that goes away ends the tool with 141" with scenarios {
  with_day([], () => {
    process = start_command("day.json --effort 1")
    process.close_output()
    expect process.wait_for_exit(1m) == 141
  })
}
