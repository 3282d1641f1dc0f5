import server/scenarios { CommandResult, run_command }

const one_bath = """
  \{"fresh": \{"color": 0, "salt": 300, "temp": 25}, "tanks": [],
   "baths": [\{"name": "Rinse", "start": "06:00", "end": "06:20", "liters": 1000,
              "max_color": 5, "max_salt": 500,
              "leaves": \{"liters": 800, "color": 2, "salt": 350, "temp": 25}}]}
  """

const every_field = """
  \{"fresh": \{"color": 0, "salt": 300, "temp": 25},
   "tanks": [\{"name": "ٹینک", "capacity": 900,
              "holds": \{"liters": 600, "color": 1.5, "salt": 400, "temp": 75}}],
   "baths": [\{"name": "Wash", "start": "06:00", "end": "06:20", "liters": 1000,
              "max_color": 5, "max_salt": 500, "heat_to": 60, "max_temp": 50,
              "leaves": \{"liters": 800, "color": 2, "salt": 350, "temp": 55}}]}
  """

fn with_tool(scene: fn()) {
  files: [(Str, [u8])] = [("day.json", one_bath)]
  scenarios.run(main, autostart: false, files: files, scene)
}

test "a day is read from a file or from standard input" with scenarios {
  with_tool(() => {
    result = run_command("day.json")
    expect result.exit_code == 0 and result.stderr == ""
    expect result.stdout.contains("\n06:20     800  Rinse        drain\n")
    expect result.stdout.ends_with("1,000 fresh = 800 drained + 200 carried off + 0 still stored\n")
    expect run_command("-", input: one_bath) == result
  })
}

// A thorough run damages this input, to look for a file that crashes the planner.
test "a day that has every field is planned" with scenarios {
  with_tool(() => {
    expect run_command("-", input: every_field).stdout.contains(
      "500 fresh + 600 stored at the start = 800 drained + 200 carried off + 100 still stored\n"
    )
  })
}

test "each mistake has its message and exit code, and prints no instructions" with scenarios {
  with_tool(() => {
    expect run_command("-", input: one_bath.replace("800", "1001")) == CommandResult {
      exit_code: 1,
      stderr: "rinse: bath \"Rinse\": it leaves more water than it takes\n",
    }

    expect run_command("-", input: "").exit_code == 1
    expect run_command("none")
      == CommandResult { exit_code: 2, stderr: "rinse: \"none\": no such file or folder\n" }
    expect run_command("").exit_code == 2
    expect run_command("--help").stdout.contains("usage")
  })
}

test "a day without machines has tank sheets, with its usual columns" with scenarios {
  with_tool(() => {
    result = run_command("--sheet ٹینک -", input: every_field)
    expect result.exit_code == 0 and result.stderr == ""
    expect result.stdout.replace("\u{200e}", "|") == """
      TRANSFERS FOR |ٹینک|, IN ORDER
      Time   Liters  From  To    Tank after  Color  Salt  °C
      06:00     500  |ٹینک|  Wash         100   0.75   350  50

      """
  })
}

test "a sheet is only for a machine or a tank" with scenarios {
  with_tool(() => {
    name = each("Rinse", "drain", "Jet")
    expect run_command("--sheet {name} day.json") == CommandResult {
      exit_code: 2,
      stderr: "rinse: --sheet: the day has no machine or tank named {name}\n",
    }

    expect run_command("--sheet '' day.json").exit_code == 2
    expect run_command("--sheet Jet -", input: "").exit_code == 1
  })
}
