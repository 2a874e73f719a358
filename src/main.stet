// shuttles DAY [--for NAME] [--effort N]
import cli
import io
import system
import unicode
import ./day { Day, MoverId }
import ./day_file
import ./itinerary
import ./planner
import ./report

// Plans the drives that get rafts and people to and from a day's river trips.
data Options {
  day: cli.FileOrDash,                    // the day, as a JSON file, or - for standard input
  name: Text?,                            // print only this itinerary
  effort: Effort = planner.usual_effort,  // how long to search
}

Options is cli.Cli { day as "DAY", name as "--for NAME", effort as "--effort N" }

type Effort = u32 where it >= 1, "must be at least 1"

const no_plan = 1
const bad_input = 2
const lost_output = 3

fn main() -> u8 {
  options = cli.read<Options>("shuttles") catch e { return cli.report(e) }
  source = io.reader_or_stdin(options.day.path()).read_all() catch e {
    return complain(bad_input, "{e}")
  }

  day = day_file.read(source) catch e { return complain(bad_input, e.message) }
  only: MoverId? = if options.name is some(name) {
    find_mover(day, name) else return complain(bad_input, "nobody and nothing is named \"{name}\"")
  } else {
    none
  }

  plan = planner.plan_day(day, planner.rounds_for(day, options.effort)) catch failure {
    io.print_error(explain(failure))
    return no_plan
  }

  text = if only is some(id) { itinerary.write(plan, id) } else { report.write(plan) }
  io.with_stdout(print => print(text)) catch e {
    return complain(lost_output, "the output is incomplete: {e}")
  }

  0
}

fn find_mover(day: Day, name: Str) -> MoverId? {
  MoverId(
    try day.movers.find_where(mover => unicode.name_key(mover.name) == unicode.name_key(name))
  )
}

fn explain(failure: planner.NoPlan) -> Text {
  match failure {
    :impossible(obstacles) => "shuttles: this day can't work:\n  " + obstacles.join("\n  ")
    :not_found(stranded) => "shuttles: no plan was found. In the closest attempt:\n  "
      + stranded.join("\n  ")
      + "\nThe day may need another driver or vehicle, or more time. A higher --effort may also help."
  }
}

fn complain(exit_code: u8, message: Str) -> u8 {
  io.report(exit_code, "shuttles: {system.unquoted_line(message)}")
}
