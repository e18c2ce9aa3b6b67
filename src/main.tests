// Runs the real main on a simulated machine. This file has the helpers for that, and the tests of
// input and output. Each other subject has a file in command/.
import server/scenarios { CommandResult, read_file, run_command, write_file }
import ./picture { lines, texts }
import ./survey { Survey }

pub const bearings = """
  Part,Load (kN),Material,Price
  light,10,steel,5
  heavy,30,steel,20
  dear,30,steel,25
  glass,20,ceramic,90
  unpriced,25,steel,
  toy,1,plastic,200
  """

pub fn with_tool(scene: fn()) {
  scenarios.run(main, autostart: false, files: [("in.csv", bearings)], scene)
}

pub fn refused(message: Str) -> CommandResult {
  CommandResult { exit_code: 2, stderr: "axes: {message}\n" }
}

// Saves a chart that gets no warning, and returns it.
pub fn saved_chart(arguments: Str, input: Str = "") -> Text {
  expect run_command("{arguments} -o chart.svg", input: input) == CommandResult {}
  read_file("chart.svg") else panic("the chart was saved")
}

pub fn check_csv(options: Str, input: Str, wanted: Str) {
  expect run_command("{options} --csv", input: input) == CommandResult { stdout: "{wanted}\n" }
}

pub fn styles(svg: Str) -> List<Text> { lines(svg).map(line => "{line.class}: {line.title}") }

fn repeated(option: Str, values: [Text]) -> Text {
  values.map(value => " --{option} '{value}'").join("")
}

pub fn run_survey(survey: Survey, flags: Str = "") -> CommandResult {
  request = survey.request()
  options = repeated("rank", request.rank)
    + repeated("need", request.need)
    + repeated("must", request.must)
    + repeated("low", request.low)
    + repeated("high", request.high)
    + repeated("missing", survey.own_marks)
  run_command("{flags}{options}".trim(), input: survey.csv())
}

pub const gave_way =
  "axes: warning: --better-up is ignored, since it gave more crossings than the catalog's order\n"

test "the catalog comes from a file or from standard input" with scenarios {
  with_tool(() => {
    expect lines(run_command("in.csv").stdout).size == 6
    expect run_command("", input: bearings) == run_command("in.csv")
  })
}

test "a catalog that can't be read is refused" with scenarios {
  with_tool(() => {
    write_file("latin1.csv", [u8(0xe9)])
    expect run_command("x") == refused("\"x\": no such file or folder")
    expect run_command("latin1.csv") == refused("the catalog isn't UTF-8 text")
    expect run_command("", input: "Part,Load\n") == refused("the catalog has no parts")
  })
}

test "the chart can be saved, but not over the catalog" with scenarios {
  with_tool(() => {
    svg = saved_chart("in.csv --title Bearings")
    expect svg == run_command("in.csv --title Bearings").stdout
    expect texts(svg, "title") == ["Bearings"]
    expect run_command("in.csv -o ./in.csv") == refused("--out would overwrite the catalog")
    expect read_file("in.csv") == bearings
    expect run_command("in.csv -o nowhere/out.svg") == CommandResult {
      exit_code: 1,
      stderr: "axes: the chart wasn't written: \"nowhere/out.svg\": no such file or folder\n",
    }
  })
}

test "a catalog that comes through standard input isn't overwritten" with scenarios {
  with_tool(() => {
    expect run_command("-o in.csv", input: bearings) == refused("--out would overwrite the catalog")
    expect read_file("in.csv") == bearings
  })
}
