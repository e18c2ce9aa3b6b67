// How the rows of a catalog are read, and the warning for one that runs over a line.
import random
import server/scenarios { CommandResult, run_command }
import ../main { check_csv, with_tool }

test "12.000 is 12, a total is a part, and a word with something added is another word"
    with scenarios {
  with_tool(() => {
    input = """
      Part,Material,Speed
      a,plastic (POM),900
      b,steel,12.000
      c,plastic,5000
      Total,all,100
      """
    wanted = """
      Part,Verdict,Number,Fails,Beaten by,Beats,Material,Speed
      a,finalist,1,,,,plastic (POM),900
      b,beaten,,,1,,steel,12.000
      Total,beaten,,,1,,all,100
      c,unsuitable,,Material not plastic,,,plastic,5000
      """
    check_csv("--must material!=plastic --high speed", input, wanted)
  })
}

fn runs_over(line: Int) -> Text {
  "axes: warning: line {line}: a cell runs over more than one line\n"
}

test "two ditto marks make one part of two rows, with a warning" with scenarios {
  with_tool(() => {
    input = "Part,Material,Price\na,steel,5\nb,\",4\nc,\",3\n"
    wanted = """
      Part,Verdict,Number,Fails,Beaten by,Beats,Material,Price
      b,finalist,1,,,,",4
      c,",3
      a,beaten,,,1,,steel,5
      """
    expect run_command("--low price --csv", input: input)
      == CommandResult { stdout: "{wanted}\n", stderr: runs_over(3) }
  })
}

test "ditto marks are warned of even if they get an option refused" with scenarios {
  with_tool(() => {
    run = run_command("--low price", input: "Part,Price\na,5\nb,\"\nc,\"\n")
    expect run.exit_code == 2 and run.stderr.starts_with(runs_over(3))
  })
}

// Returns a catalog with line breaks in some of its quoted cells, and the line on which the first
// part with one starts. The headings and the skipped rows may have them too.
fn catalog_with_breaks(seed: u64) -> (Text, Int?) {
  var rng = random.new(seed), text = "", first: Int? = none
  (ending, breaks) = (if rng.chance(0.5) { "\n" } else { "\r\n" }, ["\n", "\r\n", "\r"])
  for row in 0..6 {
    is_skipped = row > 1 and rng.chance(0.3)
    line = text.count("\n") + 1
    var cells = List<Text>()
    for column in 0..3 {
      var cell: Text = if is_skipped { "" } else { "x{column}" }
      if rng.chance(0.12) {
        cell.insert(rng.between(0, cell.size), breaks[rng.below(breaks.size)])
        if row > 0 and not is_skipped { first = first else line }
      }

      cells.push("\"{cell}\"")
    }

    text.add(cells.join(",") + ending.repeat(rng.between(1, 2)))
  }

  (text, first)
}

test "the first part with a line break in it gets a warning, and nothing else does" (seed: u64)
    with scenarios {
  (input, first) = catalog_with_breaks(seed)
  with_tool(() => {
    run = run_command(each("", "--csv"), input: input)
    expect run.exit_code == 0 and run.stderr == (first.map(line => runs_over(line)) else "")
  })
}
