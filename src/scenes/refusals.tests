// Days that get no plan, and mistakes in the file.
import server/scenarios { CommandResult, run_command }
import ../main { with_day, with_file }
import ../samples { edited }
import ./days { lodge_pickup, long_rigging, rigged_run, rounding_to, steep_climb, with_fields }

test "an impossible day prints its reasons, and no plan" with scenarios {
  with_day([(`"name": "Gift"`, `"name": "Gift", "earliest": "08:45"`)], () => {
    expect run_command("day.json") == CommandResult {
      exit_code: 1,
      stderr: "shuttles: this day can't work:\n  Gift must be at Top by 09:00 for Morning, "
        + "but can't leave Base until 08:45, and the drive takes 30 min.\n",
    }
  })
}

test "a guest who can't make the briefing is told when it starts" with scenarios {
  late = (`["Ann", "Bo"], "start"`, `["Ann", "Bo"], "earliest": "08:36", "start"`)
  with_file(edited(long_rigging, [late]), () => {
    reason = "must be at Top by 08:45 for Run, but can't leave Base until 08:36, and the drive takes 10 min."
    expect run_command("day.json") == CommandResult {
      exit_code: 1,
      stderr: "shuttles: this day can't work:\n  Ann {reason}\n  Bo {reason}\n",
    }
  })
}

test "a raft is stranded if nobody may tow the only trailer" with scenarios {
  source = with_fields(steep_climb, `
    {
      "trailers": [{"name": "Flatbed", "raft_spaces": 1, "start": "Top"}],
      "vehicles": [{"name": "Van", "seats": 2, "tows": ["Flatbed"], "start": "Top"}]
    }
    `)
  with_file(source, () => {
    expect run_command("day.json") == CommandResult {
      exit_code: 1,
      stderr: "shuttles: this day can't work:\n  Red must be at Top by 18:00 for the night, "
        + "but no vehicle with a driver can carry a raft.\n",
    }
  })
}

test "a search that fails says so, and prints no plan" with scenarios {
  with_day([(`["Gift", "Ann"`, `["Dube", "Gift", "Ann"`)], () => {
    result = run_command("day.json --effort 1")
    expect result.exit_code == 1 and result.stdout == ""
    expect result.stderr.starts_with("shuttles: no plan was found. In the closest attempt:\n  ")
  })
}

test "a road that's listed again with another time is a mistake in the file" with scenarios {
  climb = (`"minutes": 30}`, `"minutes": 30}, {"from": "Bottom", "to": "Base", "minutes": 55}`)
  with_file(edited(rigged_run, [climb]), () => {
    expect run_command("day.json") == CommandResult {
      exit_code: 2,
      stderr: "shuttles: the road from Bottom to Base: it's listed twice, with different times. "
        + "List it once, with minutes_back if the way back differs\n",
    }
  })
}

test "a trip that goes upstream is a mistake in the file" with scenarios {
  upstream = (`"Run", "from": "Top", "to": "Bottom"`, `"Run", "from": "Bottom", "to": "Top"`)
  with_file(edited(steep_climb, [upstream]), () => {
    expect run_command("day.json")
      == CommandResult { exit_code: 2, stderr: "shuttles: Run: Top isn't downstream of Bottom\n" }
  })
}

test "a trip with rigging or derigging and no staff is a mistake in the file" with scenarios {
  rigging = (`"rigging": 45`, each(`"rigging": 45`, `"rigging": 0`))
  with_file(edited(rigged_run, [(`["Gift", "Ann"`, `["Ann"`), rigging]), () => {
    expect run_command("day.json") == CommandResult {
      exit_code: 2,
      stderr: "shuttles: Run: its rigging or derigging needs staff among its people\n",
    }
  })
}

test "rigging before midnight is a mistake in the file" with scenarios {
  with_file(edited(long_rigging, [("09:00", "00:59")]), () => {
    expect run_command("day.json") == CommandResult {
      exit_code: 2,
      stderr: "shuttles: Run: its rigging or briefing would begin before 00:00\n",
    }
  })
}

test "rounding to 0 or 61 minutes is a mistake in the file" with scenarios {
  with_file(rounding_to(lodge_pickup, each(0, 61)), () => {
    expect run_command("day.json") == CommandResult {
      exit_code: 2,
      stderr: "shuttles: line 2: \"round_pickups\": must be 1 to 60\n",
    }
  })
}
