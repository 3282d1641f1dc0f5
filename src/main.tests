// Tests the command line. The whole plans that it prints are in end_to_end/, with a file for each
// kind of rule.

import server/scenarios { CommandResult, run_command }

pub const one_bath = """
  \{"fresh": \{"color": 0, "salt": 300, "temp": 25}, "tanks": [],
   "baths": [\{"name": "Rinse", "start": "06:00", "end": "06:20", "liters": 1000,
              "max_color": 5, "max_salt": 500,
              "leaves": \{"liters": 800, "color": 2, "salt": 350, "temp": 25}}]}
  """

pub const every_field = """
  \{"fresh": \{"color": 0, "salt": 300, "temp": 25},
   "tanks": [\{"name": "ٹینک", "capacity": 900,
              "holds": \{"liters": 600, "color": 1.5, "salt": 400, "temp": 75}}],
   "baths": [\{"name": "Wash", "start": "06:00", "end": "06:20", "liters": 1000,
              "max_color": 5, "max_salt": 500, "heat_to": 60, "max_temp": 50,
              "leaves": \{"liters": 800, "color": 2, "salt": 350, "temp": 55}}]}
  """

fn with_tool(day: Str, scene: fn()) {
  files: [(Str, [u8])] = [("day.json", day)]
  scenarios.run(main, autostart: false, files: files, scene)
}

// Runs the command with `day` both in day.json and on its standard input.
pub fn outcome(arguments: Str, day: Str) -> CommandResult {
  var result = CommandResult {}
  with_tool(day, () => result = run_command(arguments, input: day))
  result
}

// Returns the page that's printed by a run that has to succeed.
pub fn printed(arguments: Str, day: Str) -> Text {
  result = outcome(arguments, day)
  expect result.exit_code == 0 and result.stderr == ""
  result.stdout
}

test "a day is read from a file or from standard input" with scenarios {
  with_tool(one_bath, () => {
    result = run_command("day.json")
    expect result.exit_code == 0 and result.stderr == ""
    expect result.stdout.contains("\n06:20     800  Rinse        drain\n")
    expect result.stdout.ends_with("1,000 fresh = 800 drained + 200 carried off + 0 still stored\n")
    expect run_command("-", input: one_bath) == result
  })
}

// A thorough run damages this input, to look for a file that crashes the planner.
test "a day that has every field is planned" with scenarios {
  with_tool(one_bath, () => {
    expect run_command("-", input: every_field).stdout.contains(
      "500 fresh + 600 stored at the start = 800 drained + 200 carried off + 100 still stored\n"
    )
  })
}

test "each mistake has its message and exit code, and prints no instructions" with scenarios {
  with_tool(one_bath, () => {
    expect run_command("-", input: one_bath.replace("800", "1001")) == CommandResult {
      exit_code: 1,
      stderr: "rinse: bath \"Rinse\": it leaves more water than it takes\n",
    }

    expect run_command("-", input: "").exit_code == 1
    expect run_command("none")
      == CommandResult { exit_code: 2, stderr: "rinse: \"none\": no such file or folder\n" }
    expect run_command("").exit_code == 2
    expect run_command("--help").stdout.contains("usage")
  })
}
