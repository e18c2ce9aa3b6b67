// These tests run the real main on a simulated machine.
import random
import server/scenarios { CommandResult, read_file, run_command, write_file }
import ./picture { lines, rows, texts }
import ./survey { Survey, any_survey, name_of }

const bearings = """
  Part,Load (kN),Material,Price
  light,10,steel,5
  heavy,30,steel,20
  dear,30,steel,25
  glass,20,ceramic,90
  unpriced,25,steel,
  toy,1,plastic,200
  """

fn with_tool(scene: fn()) {
  scenarios.run(main, autostart: false, files: [("in.csv", bearings)], scene)
}

fn refused(message: Str) -> CommandResult {
  CommandResult { exit_code: 2, stderr: "axes: {message}\n" }
}

test "the catalog comes from a file or from standard input" with scenarios {
  with_tool(() => {
    expect lines(run_command("in.csv").stdout).size == 6
    expect run_command("", input: bearings) == run_command("in.csv")
  })
}

test "a catalog that can't be read is refused" with scenarios {
  with_tool(() => {
    write_file("latin1.csv", [u8(0xe9)])
    expect run_command("x") == refused("\"x\": no such file or folder")
    expect run_command("latin1.csv") == refused("the catalog isn't UTF-8 text")
    expect run_command("", input: "Part,Load\n") == refused("the catalog has no parts")
  })
}

test "the chart can be saved, but not over the catalog" with scenarios {
  with_tool(() => {
    expect run_command("in.csv --title Bearings -o out.svg") == CommandResult {}
    expect read_file("out.svg") == run_command("in.csv --title Bearings").stdout
    expect texts(read_file("out.svg") else "", "title") == ["Bearings"]
    expect run_command("in.csv -o ./in.csv") == refused("--out would overwrite the catalog")
    expect read_file("in.csv") == bearings
    expect run_command("in.csv -o nowhere/out.svg") == CommandResult {
      exit_code: 1,
      stderr: "axes: the chart wasn't written: \"nowhere/out.svg\": no such file or folder\n",
    }
  })
}

test "a catalog that comes through standard input isn't overwritten" with scenarios {
  with_tool(() => {
    expect run_command("-o in.csv", input: bearings) == refused("--out would overwrite the catalog")
    expect read_file("in.csv") == bearings
  })
}

const question = "in.csv --need load>=15 --need price<=100 --high load --low price"

fn styles(arguments: Str) -> List<Text> {
  lines(run_command(arguments).stdout).map(line => "{line.class}: {line.title}")
}

test "each part's line shows its verdict" with scenarios {
  with_tool(() => {
    expect styles("{question} --rank material=ceramic>steel") == [
      "unsuitable: toy",
      "near-miss: light fails Load ≥ 15 kN, with 10 kN",
      "near-miss: unpriced fails Price ≤ 100, with no value",
      "beaten: dear",
      "finalist color0: heavy",
      "finalist color1: glass",
    ]
    expect styles(question).has("beaten: glass")
  })
}

test "a part whose material is a long dash or #N/A doesn't pass as not plastic" with scenarios {
  with_tool(() => {
    write_file("in.csv", "Part,Material\nknown,steel\nunknown,{each("–", "#N/A")}\n")
    expect styles("in.csv --need material!=plastic")
      == ["near-miss: unknown fails Material not plastic, with no value", "finalist color0: known"]
  })
}

const exported = """
  Part,Material,Price
  known,steel,10
  toy,plastic,1
  dump,NULL,5
  frame,NaN,6
  draft,TBD,4
  old,Unknown,3
  """

test "a material of NULL, NaN, TBD or Unknown doesn't pass as not plastic" with scenarios {
  with_tool(() => {
    write_file("in.csv", exported)
    asked = "in.csv --need material!=plastic --low price"
    expect styles(asked) == [
      "near-miss: toy fails Material not plastic, with plastic",
      "near-miss: dump fails Material not plastic, with no value",
      "near-miss: frame fails Material not plastic, with no value",
      "near-miss: draft fails Material not plastic, with no value",
      "near-miss: old fails Material not plastic, with no value",
      "finalist color0: known",
    ]
    expect run_command(asked).stderr == ""
  })
}

test "a NaN or a TBD among numbers leaves them numbers" with scenarios {
  with_tool(() => {
    write_file(
      "in.csv",
      "Part,Load (kN),Bore (mm),Price\na,15,20.0,1\nb,15,25,5\nc,15,tbd,2\nd,nan,25,3\n",
    )
    asked = "in.csv --need load>=12 --need bore!=20 --low price"
    expect run_command("{asked} -o chart.svg") == CommandResult {}
    expect styles(asked) == [
      "near-miss: a fails Bore not 20 mm, with 20.0 mm",
      "near-miss: c fails Bore not 20 mm, with no value",
      "near-miss: d fails Load ≥ 12 kN, with no value",
      "finalist color0: b",
    ]
  })
}

test "NA, none and unknown alloy are words, and a name or a heading is never a mark"
    with scenarios {
  with_tool(() => {
    write_file(
      "in.csv",
      """
        Part,Series,Seal,Unknown,Price
        TBD,NA,none,unknown alloy,4
        NULL,NA,none,plastic-free,5
        c,NK,none,plastic-free,3
        d,NK,2RS,plastic,3
        """,
    )
    asked = "in.csv --need series=NA --need seal=none --need unknown!=plastic --low price"
    expect run_command("{asked} -o chart.svg") == CommandResult {}
    expect texts(read_file("chart.svg") else "", "heading").has("Unknown")
    expect styles(asked) == [
      "unsuitable: d",
      "near-miss: c fails Series NA, with NK",
      "beaten: NULL",
      "finalist color0: TBD",
    ]
    expect run_command("--low price", input: "Part,Price\na,4\nb,NA\n")
      == refused("--low 'price': Price isn't a column of numbers, since b has \"NA\"")
  })
}

test "a catalog's own marks can be named" with scenarios {
  with_tool(() => {
    write_file(
      "in.csv",
      "Part,Load (kN),Price (EUR)\na,15,9.50\nb,20,POA\nc,15, On Request \nd,poa,4\n",
    )
    asked = "in.csv --missing POA --missing 'on request' --need load>=12 --high load --low price"
    expect styles(asked) == [
      "near-miss: d fails Load ≥ 12 kN, with no value",
      "beaten: c",
      "finalist color0: b",
      "finalist color1: a",
    ]
    run = run_command(asked)
    expect run.stderr == ""
    expect texts(run.stdout, "cell") == ["20", "no value", "15", "9.50"]
  })
}

test "a named mark goes by its spelling, even if it's a number" with scenarios {
  with_tool(() => {
    write_file("in.csv", "Part,Price\na,0\nb,0.00\nc,4\n")
    asked = "in.csv --missing 0 --need price<=10 --low price"
    expect run_command("{asked} -o chart.svg") == CommandResult {}
    expect styles(asked)
      == ["near-miss: a fails Price ≤ 10, with no value", "beaten: c", "finalist color0: b"]
    expect texts(run_command("in.csv --missing 0 --need price=0").stdout, "name") == ["b"]
  })
}

test "a named mark that no cell has gets a warning, and the chart is still drawn" with scenarios {
  with_tool(() => {
    write_file("in.csv", "Part,Material\na,POA\nb,plastic\n")
    mark = each("POS", "PO", "a", "Material", "NULL")
    marks = "--missing {mark}{each("", " --missing {mark}")}"
    expect run_command("in.csv {marks} --need material!=plastic -o chart.svg")
      == CommandResult { stderr: "axes: warning: no cell is \"{mark}\"\n" }
    expect texts(read_file("chart.svg") else "", "name") == ["a"]
  })
}

test "a named mark that a cell has gets no warning, even if it's built in" with scenarios {
  with_tool(() => {
    input = "Part,Price\na,NULL\nb,POA\n"
    expect run_command("--missing null --missing poa --missing POA", input: input).stderr == ""
  })
}

test "a mistyped mark is warned of even if it gets an option refused" with scenarios {
  with_tool(() => {
    expect run_command("--missing POS --low price", input: "Part,Price\na,4\nb,POA\n")
      == CommandResult {
        exit_code: 2,
        stderr: "axes: warning: no cell is \"POS\"\n"
          + "axes: --low 'price': Price isn't a column of numbers, since b has \"POA\"\n",
      }
  })
}

test "an empty mark is refused" with scenarios {
  with_tool(() => {
    expect run_command("in.csv --missing '{each("", " ", "\u{a0}")}'")
      == refused("--missing needs a word that isn't blank")
  })
}

test "an option that names a mark acts as it does for n/a" with scenarios {
  mark = each("n/a", "NULL", "NaN", "TBD", "unknown", "POA")
  with_tool(() => {
    write_file("in.csv", "Part,Load,Material\na,1,steel\nb,{mark},{mark}\nc,POA,POA\n")
    asked = "in.csv --missing POA"
    for (option, finalists) in [
      ("--need material={mark}", ""),
      ("--need material!={mark}", "a"),
      ("--rank material={mark}>steel", "a"),
    ] {
      run = run_command("{asked} {option}")
      expect run.stderr == "axes: warning: no part has \"{mark}\" as its Material\n"
      expect run.exit_code == 0 and texts(run.stdout, "name").join(" ") == finalists
    }

    for operator in ["=", "!=", ">="] {
      expect run_command("{asked} --need load{operator}{mark}")
        == refused("--need 'load{operator}{mark}': \"{mark}\" isn't a number")
    }
  })
}

test "a heading may have = in it, and a word may look like a range" with scenarios {
  with_tool(() => {
    write_file("in.csv", "Part,Load (T=20),Load (T=80),Temp\na,9,1,-40..120\nb,1,9,-20..80\n")
    run = run_command("in.csv --need '{each("Load (T=20)>=5", "temp=-40..120")}'")
    expect run.stderr == "" and texts(run.stdout, "name") == ["a"]
  })
}

fn repeated(option: Str, values: [Text]) -> Text {
  values.map(value => " --{option} '{value}'").join("")
}

fn run_survey(asked: Survey, flags: Str = "") -> CommandResult {
  request = asked.request()
  options = repeated("rank", request.rank)
    + repeated("need", request.need)
    + repeated("must", request.must)
    + repeated("low", request.low)
    + repeated("high", request.high)
    + repeated("missing", asked.own_marks)
  run_command("{flags}{options}".trim(), input: asked.csv())
}

test "every option counts, however often it's repeated" (seed: u64) with scenarios {
  asked = any_survey(seed)
  with_tool(() => {
    run = run_survey(asked)
    expect run.exit_code == 0
    expect texts(run.stdout, "name") == asked.finalists().map(name_of)
  })
}

test "however the gaps are marked, the answer is the one for blank cells" (seed: u64)
    with scenarios {
  asked = any_survey(seed)
  with_tool(() => {
    blank = run_survey(Survey { ..asked, gaps: [""], own_marks: [] })
    unused = asked.unused_marks().map(mark => "axes: warning: no cell is \"{mark}\"\n").join("")
    expect run_survey(asked) == CommandResult { ..blank, stderr: unused + blank.stderr }
  })
}

test "asking for something twice changes nothing" with scenarios {
  with_tool(() => {
    expect run_command("{question} --need LOAD>=15.0 --low Price") == run_command(question)
  })
}

test "a requirement isn't made new by listing its values differently" with scenarios {
  with_tool(() => {
    (first, again) =
      each(("material=steel|ceramic", "material=ceramic|steel"), ("load!=1|10", "load!=10|1|1"))
    expect run_command("in.csv --need {first} --need {again}")
      == run_command("in.csv --need {first}")
  })
}

test "a part that fails a firm requirement is unsuitable, even if it fails no other"
    with scenarios {
  with_tool(() => {
    expect styles("in.csv --need load>=15 --must price<=100 --high load --low price") == [
      "unsuitable: unpriced",
      "unsuitable: toy",
      "near-miss: light fails Load ≥ 15 kN, with 10 kN",
      "beaten: dear",
      "beaten: glass",
      "finalist color0: heavy",
    ]
  })
}

test "a requirement that's given both ways counts once, as firm" with scenarios {
  with_tool(() => {
    (firm, again) = ("--must load>=15", each("--need LOAD>=15.0", "--must LOAD>=15.0"))
    expect run_command(each("in.csv {firm} {again}", "in.csv {again} {firm}"))
      == run_command("in.csv {firm}")
  })
}

test "a firm requirement is refused or warned of as any other is" with scenarios {
  with_tool(() => {
    expect run_command("in.csv --must load>=heavy")
      == refused("--must 'load>=heavy': \"heavy\" isn't a number")
    expect run_command("in.csv --must material!=plastc").stderr
      == "axes: warning: no part has \"plastc\" as its Material\n"
  })
}

test "a mistake in an option is refused, and the message names it" with scenarios {
  with_tool(() => {
    expect run_command("in.csv --need load>=x") == refused("--need 'load>=x': \"x\" isn't a number")
    expect run_command("in.csv --high mass") == refused(
      "--high 'mass': no column is called \"mass\". The catalog has Load (kN), Material, Price"
    )
    expect run_command("in.csv --low material")
      == refused("--low 'material': Material isn't a column of numbers, since light has \"steel\"")
    expect run_command("in.csv --rank load=1")
      == refused("--rank 'load=1': Load holds numbers, so use --high or --low")
    expect run_command("in.csv --neeed load>=15").exit_code == 2
    expect run_command("in.csv --high load --low load")
      == refused("the preferences for Load disagree")
  })
}

test "a word that no part has gets a warning" with scenarios {
  with_tool(() => {
    run = run_command("in.csv {each("--need material!=plastc", "--rank material=steel>plastc")}")
    expect run.exit_code == 0
    expect run.stderr == "axes: warning: no part has \"plastc\" as its Material\n"
  })
}

test "a barred word that the catalog also writes another way gets a warning" with scenarios {
  with_tool(() => {
    write_file("in.csv", "Part,Bore,Material\na,20,plastic\nb,20.0,Plastic\nc,POA,steel\n")
    expect run_command("in.csv --need material!=plastic").stderr
      == "axes: warning: Material has \"Plastic\", which doesn't count as \"plastic\"\n"
    expect run_command("in.csv --need bore!=20").stderr
      == "axes: warning: Bore has \"20.0\", which doesn't count as \"20\"\n"
  })
}

const shaft_parts = """
  Part,Bore (mm),Load (kN),Speed (rpm),Price (EUR)
  C,25,13,9000,15
  B,25,14,9500,12.50
  A,25,20,9000,30
  E,25,12,7000,20
  D,25,22,7900,11
  F,30,40,9000,5
  G,25,9.5,9000,6
  H,30,8,NULL,4
  I,25,50,TBD,1
  J,25,11,8000,35
  """

const shaft = "--need load>=10 --need speed>=8000 --must bore=25 --high load --low price"

fn check_csv(options: Str, input: Str, wanted: Str) {
  expect run_command("{options} --csv", input: input) == CommandResult { stdout: "{wanted}\n" }
}

test "the CSV gives each part its verdict" with scenarios {
  with_tool(() => {
    wanted = """
      Part,Verdict,Number,Fails,Beaten by,Beats,Bore (mm),Load (kN),Speed (rpm),Price (EUR)
      A,finalist,1,,,,25,20,9000,30
      B,finalist,2,,,,25,14,9500,12.50
      C,beaten,,,2,,25,13,9000,15
      J,beaten,,,1,,25,11,8000,35
      G,worth a look,,Load ≥ 10 kN,,,25,9.5,9000,6
      D,worth a look,,Speed ≥ 8000 rpm,,1 2,25,22,7900,11
      E,near miss,,Speed ≥ 8000 rpm,,,25,12,7000,20
      I,near miss,,Speed ≥ 8000 rpm,,,25,50,,1
      F,unsuitable,,Bore 25 mm,,,30,40,9000,5
      H,unsuitable,,Bore 25 mm; Load ≥ 10 kN; Speed ≥ 8000 rpm,,,30,8,,4
      """
    check_csv(shaft, shaft_parts, wanted)
  })
}

test "a strict limit is eased to include the value, and twins are both worth a look"
    with scenarios {
  with_tool(() => {
    input = """
      Part,Speed,Price
      far,7000,5
      twin,7000,5
      dear,7000,6
      mid,7500,9
      edge,8000,8
      ok,9000,10
      """
    wanted = """
      Part,Verdict,Number,Fails,Beaten by,Beats,Speed,Price
      ok,finalist,1,,,,9000,10
      edge,worth a look,,Speed > 8000,,1,8000,8
      far,worth a look,,Speed > 8000,,1,7000,5
      twin,worth a look,,Speed > 8000,,1,7000,5
      mid,near miss,,Speed > 8000,,,7500,9
      dear,near miss,,Speed > 8000,,,7000,6
      """
    check_csv("--need speed>8000 --low price", input, wanted)
  })
}

test "a range is eased at its nearer end, and a list by one value" with scenarios {
  with_tool(() => {
    input = """
      Part,Bore,Width,Price
      in,30,12,10
      huge,50,12,9
      over,42,12,8
      under,24,15,7
      wider,30,18,10
      wide,30,16,3
      both,41,16,1
      """
    wanted = """
      Part,Verdict,Number,Fails,Beaten by,Beats,Bore,Width,Price
      in,finalist,1,,,,30,12,10
      under,worth a look,,Bore 25 to 40,,1,24,15,7
      over,worth a look,,Bore 25 to 40,,1,42,12,8
      wide,worth a look,,Width 12 or 15,,1,30,16,3
      wider,worth a look,,Width 12 or 15,,,30,18,10
      huge,near miss,,Bore 25 to 40,,,50,12,9
      both,unsuitable,,Bore 25 to 40; Width 12 or 15,,,41,16,1
      """
    check_csv("--need bore=25..40 --need width=12|15 --low price", input, wanted)
  })
}

test "a barred word is let in by itself, and a missing one never is" with scenarios {
  with_tool(() => {
    input = """
      Part,Material,Seal,Price
      a,steel,ZZ,10
      b,steel,2RS,POA
      c,unknown,2RS,1
      d,plastic,2RS,2
      e,plastic,ZZ,3
      f,brass,ZZ,4
      g,steel,open,10
      """
    wanted = """
      Part,Verdict,Number,Fails,Beaten by,Beats,Material,Seal,Price
      a,finalist,1,,,,steel,ZZ,10
      b,finalist,2,,,,steel,2RS,
      g,beaten,,,1,,steel,open,10
      d,worth a look,,Material not plastic and not brass,,1 2,plastic,2RS,2
      f,worth a look,,Material not plastic and not brass,,1,brass,ZZ,4
      e,near miss,,Material not plastic and not brass,,,plastic,ZZ,3
      c,near miss,,Material not plastic and not brass,,,,2RS,1
      """
    check_csv(
      "--missing POA --need material!=plastic|brass --low price --rank seal=2RS>ZZ",
      input,
      wanted,
    )
  })
}

test "the CSV has a firm requirement once and first, and quotes only what it must" with scenarios {
  with_tool(() => {
    input = """
      Code,Load,Note
      weak,9,
      ,NULL,n/a
      "6205, sealed",11,"a ""fine"" fit"
      blank,?,x
      """
    wanted = """
      Part,Verdict,Number,Fails,Beaten by,Beats,Load,Note
      "6205, sealed",worth a look,,Load ≥ 12,,,11,"a ""fine"" fit"
      weak,unsuitable,,Load ≥ 10; Load ≥ 12,,,9,
      blank,unsuitable,,Load ≥ 10; Load ≥ 12,,,,x
      """
    check_csv("--need load>=12 --need load>=10 --must LOAD>=10.0", input, wanted)
  })
}

test "the CSV is saved, warned of and refused as the chart is" with scenarios {
  with_tool(() => {
    asked = "in.csv --need material!=plastc --csv"
    expect run_command("{asked} -o out.csv")
      == CommandResult { stderr: "axes: warning: no part has \"plastc\" as its Material\n" }
    expect read_file("out.csv") == run_command(asked).stdout
    expect run_command("in.csv --csv -o in.csv") == refused("--out would overwrite the catalog")
    expect read_file("in.csv") == bearings
    expect run_command("--must load>=heavy --csv", input: "Part,Load\na,4\n")
      == refused("--must 'load>=heavy': \"heavy\" isn't a number")
  })
}

test "--advise adds its two tables to the chart, and nothing to the CSV" with scenarios {
  with_tool(() => {
    write_file("in.csv", shaft_parts)
    expect run_command("in.csv {shaft} --advise -o chart.svg") == CommandResult {}
    svg = read_file("chart.svg") else ""
    expect texts(svg, "section") == ["Finalists", "Worth a look", "Beaten", "Near misses"]
    expect texts(svg, "name") == ["A", "B"]
    expect rows(svg, "Worth a look") == [
      ["G", "25", "9.5", "9000", "6", "Load ≥ 10 kN", "none"],
      ["D", "25", "22", "7900", "11", "Speed ≥ 8000 rpm", "1 2"],
    ]
    expect rows(svg, "Beaten") == [["C", "2"], ["J", "1"]]
    expect texts(svg, "miss") == ["G", "D", "E", "I"]
    expect texts(svg, "key")[..5]
      == ["2 finalists", "2 suitable but beaten", "4 near misses", "2 worth a look", "2 unsuitable"]
    expect texts(run_command("in.csv {shaft}").stdout, "section") == ["Finalists", "Near misses"]
    expect run_command("in.csv {shaft} --csv --advise") == run_command("in.csv {shaft} --csv")
  })
}

// Returns the axes from left to right, as in "Load, Price flipped", and the footer.
fn arrangement_in(svg: Str) -> (Text, Text) {
  (headings, axes) = (texts(svg, "heading"), picture.axes(svg))
  names = List.filled_by(
    axes.size,
    i => headings[i] + if axes[i].notes.contains("flipped") { " flipped" } else { "" },
  )
  (names.join(", "), texts(svg, "footer")[0])
}

fn footer(drawn: Int, unchanged: Int) -> Text {
  "Crossings: {drawn} as drawn, and {unchanged} in the catalog's order."
}

// Saves a chart that gets no warning, and returns it.
fn saved_chart(arguments: Str, input: Str = "") -> Text {
  expect run_command("{arguments} -o chart.svg", input: input) == CommandResult {}
  read_file("chart.svg") else panic("the chart was saved")
}

const five_parts = """
  Part,Load (kN),Speed (rpm),Bore (mm),Price (EUR)
  A,10,15000,20,8
  B,14,12000,25,7
  C,20,13000,30,15
  D,28,9000,35,12
  E,35,7000,40,30
  """

const three_wishes = "--need load>=12 --high load --high speed --low price"

test "--better-up puts each better end at the top, and works with --advise" with scenarios {
  with_tool(() => {
    write_file("parts.csv", five_parts)
    svg = saved_chart("parts.csv {three_wishes} --better-up --advise")
    expect arrangement_in(svg) == ("Load, Bore, Price flipped, Speed", footer(11, 20))
    expect texts(svg, "better halo") == List.filled(3, "▲ better")
    expect rows(svg, "Worth a look").map(row => row[0]) == ["A"]
  })
}

test "--better-up flips an axis even if that saves no crossing, and the slot stays below"
    with scenarios {
  with_tool(() => {
    svg = saved_chart("--low price --better-up", "Part,Price\na,5\nb,9\nc,TBD\n")
    expect arrangement_in(svg) == ("Price flipped", footer(0, 0))
    expect lines(svg).map(line => (line.title, line.ys)).sorted_by(line => line.0)
      == [("a", [190.0]), ("b", [650.0]), ("c", [696.0])]
  })
}

test "--better-up keeps a ranked axis upright, and flips the others to suit it" with scenarios {
  with_tool(() => {
    input = "Part,Price,Seal,Noise\na,10,2RS,40\nb,20,ZZ,50\nc,30,open,60\nd,25,open,55\n"
    expect arrangement_in(saved_chart("--better-up --rank seal=2RS>ZZ>open", input))
      == ("Price flipped, Seal, Noise flipped", footer(0, 10))
  })
}

test "--better-up does nothing to the CSV" with scenarios {
  with_tool(() => {
    wanted = """
      Part,Verdict,Number,Fails,Beaten by,Beats,Load (kN),Speed (rpm),Bore (mm),Price (EUR)
      E,finalist,1,,,,35,7000,40,30
      D,finalist,2,,,,28,9000,35,12
      C,finalist,3,,,,20,13000,30,15
      B,finalist,4,,,,14,12000,25,7
      A,worth a look,,Load ≥ 12 kN,,,10,15000,20,8
      """
    check_csv("{three_wishes} --better-up", five_parts, wanted)
  })
}

test "--better-up does nothing if no column is compared, or if better is up already"
    with scenarios {
  with_tool(() => {
    (options, input, axes) = each(
      (
        "--need load>=15",
        "Part,Load,Speed\na,10,9000\nb,20,7000\nc,30,5000\n",
        "Load, Speed flipped",
      ),
      (
        "--high load --low price",
        "Part,Load,Price\na,10,30\nb,20,20\nc,30,10\n",
        "Load, Price flipped",
      ),
    )
    run = run_command("{options} --better-up", input: input)
    expect run == CommandResult { stdout: run_command(options, input: input).stdout }
    expect arrangement_in(run.stdout) == (axes, footer(0, 3))
  })
}

test "--better-up doesn't settle preferences that disagree" with scenarios {
  with_tool(() => {
    expect run_command(
      "--better-up --high price --low price",
      input: "Part,Price\na,5\nb,9\nc,TBD\n",
    ) == refused("the preferences for Price disagree")
  })
}

const gave_way =
  "axes: warning: --better-up is ignored, since it gave more crossings than the catalog's order\n"

test "--better-up gives way, with a warning, if it needs more crossings than the catalog's order"
    with scenarios {
  with_tool(() => {
    write_file("in.csv", "Part,Load,Price\na,10,10\nb,20,20\nc,30,30\n")
    asked = "in.csv --high load --low price"
    run = run_command("{asked} --better-up")
    expect run == CommandResult { stdout: run_command(asked).stdout, stderr: gave_way }
    expect arrangement_in(run.stdout) == ("Load, Price", footer(0, 0))
    expect texts(run.stdout, "better halo") == ["▲ better", "▼ better"]
    expect run_command("{asked} --better-up --csv") == run_command("{asked} --csv")
  })
}

test "--better-up holds if it has just as many crossings as the catalog's order" with scenarios {
  with_tool(() => {
    svg = saved_chart("--high load --high speed --better-up", "Part,Load,Speed\na,1,2\nb,2,1\n")
    expect arrangement_in(svg) == ("Load, Speed", footer(1, 1))
  })
}

// Returns all that's below the axes but for the footer, and each line's style and tooltip.
fn verdicts_in(svg: Str) -> (Text, List<(Text, Text)>) {
  tables = picture.between(svg, ">Finalists</text>", `<text class="footer"`)[0]
  (tables, lines(svg).map(line => (line.class, line.title)))
}

test "--better-up changes no verdict or number, and warns just when it gives way" (seed: u64)
    with scenarios {
  asked = Survey(seed, has_firm: true)
  with_tool(() => {
    (plain, run) = (run_survey(asked, "--advise"), run_survey(asked, "--advise --better-up"))
    expect run.exit_code == 0 and verdicts_in(run.stdout) == verdicts_in(plain.stdout)
    is_clash = asked.best_with_better_up().0 > asked.crossings_in_column_order()
    expect run.stderr == plain.stderr + if is_clash { gave_way } else { "" }
    expect texts(run.stdout, "better halo").has("▼ better") == is_clash
  })
}

test "a long code doesn't match the next one" with scenarios {
  with_tool(() => {
    input = "Part,Code,Price\na,12345678901234567,5\nb,12345678901234568,2\n"
    run = run_command("--must code=12345678901234567 --low price --csv", input: input)
    expect run.exit_code == 0
      and run.stdout.lines() == [
        "Part,Verdict,Number,Fails,Beaten by,Beats,Code,Price",
        "a,finalist,1,,,,12345678901234567,5",
        "b,unsuitable,,Code 12345678901234567,,,12345678901234568,2",
      ]
  })
}

test "a code's leading zero counts, and a look-alike gets a warning" with scenarios {
  with_tool(() => {
    input = "Part,Size,Price\na,01005,5\nb,1005,2\nc,0402,6\n"
    wanted = """
      Part,Verdict,Number,Fails,Beaten by,Beats,Size,Price
      a,finalist,1,,,,01005,5
      b,worth a look,,Size 01005,,1,1005,2
      c,near miss,,Size 01005,,,0402,6
      """
    expect run_command("--need size=01005 --low price --csv", input: input) == CommandResult {
      stdout: "{wanted}\n",
      stderr: "axes: warning: Size has \"1005\", which doesn't count as \"01005\"\n",
    }
  })
}

test "a column with a code can be ranked, and is refused where numbers are needed" with scenarios {
  with_tool(() => {
    write_file("in.csv", "Part,Size\na,1206\nb,0603\n")
    expect styles("in.csv --rank size=0603>1206") == ["beaten: a", "finalist color0: b"]
    option = each("--need 'size<=805'", "--must 'size=0402..0805'", "--high 'size'", "--low 'size'")
    expect run_command("in.csv {option} --csv")
      == refused("{option}: Size isn't a column of numbers, since b has \"0603\"")
  })
}

test "a code can be named as missing, and an option's number may start with 0" with scenarios {
  with_tool(() => {
    input = "Part,Cycles,Play\na,999999999999999,0\nb,1e20,0.05\nc,25,00.5\nd,000,0\n"
    wanted = """
      Part,Verdict,Number,Fails,Beaten by,Beats,Cycles,Play
      a,finalist,1,,,,999999999999999,0
      b,beaten,,,1,,1e20,0.05
      c,near miss,,Cycles > 25,,,25,00.5
      d,near miss,,Cycles > 25,,,,0
      """
    check_csv("--missing 000 --need cycles>025 --low play", input, wanted)
  })
}

fn runs_over(line: Int) -> Text {
  "axes: warning: line {line}: a cell runs over more than one line\n"
}

test "two ditto marks make one part of two rows, with a warning" with scenarios {
  with_tool(() => {
    input = "Part,Material,Price\na,steel,5\nb,\",4\nc,\",3\n"
    wanted = """
      Part,Verdict,Number,Fails,Beaten by,Beats,Material,Price
      b,finalist,1,,,,",4
      c,",3
      a,beaten,,,1,,steel,5
      """
    expect run_command("--low price --csv", input: input)
      == CommandResult { stdout: "{wanted}\n", stderr: runs_over(3) }
  })
}

test "ditto marks are warned of even if they get an option refused" with scenarios {
  with_tool(() => {
    run = run_command("--low price", input: "Part,Price\na,5\nb,\"\nc,\"\n")
    expect run.exit_code == 2 and run.stderr.starts_with(runs_over(3))
  })
}

// Returns a catalog with line breaks in some of its quoted cells, and the line on which the first
// part with one starts. The headings and the skipped rows may have them too.
fn catalog_with_breaks(seed: u64) -> (Text, Int?) {
  var rng = random.new(seed), text = "", first: Int? = none
  (ending, breaks) = (if rng.chance(0.5) { "\n" } else { "\r\n" }, ["\n", "\r\n", "\r"])
  for row in 0..6 {
    is_skipped = row > 1 and rng.chance(0.3)
    line = text.count("\n") + 1
    var cells = List<Text>()
    for column in 0..3 {
      var cell: Text = if is_skipped { "" } else { "x{column}" }
      if rng.chance(0.12) {
        cell.insert(rng.between(0, cell.size), breaks[rng.below(breaks.size)])
        if row > 0 and not is_skipped { first = first else line }
      }

      cells.push("\"{cell}\"")
    }

    text.add(cells.join(",") + ending.repeat(rng.between(1, 2)))
  }

  (text, first)
}

test "the first part with a line break in it gets a warning, and nothing else does" (seed: u64)
    with scenarios {
  (input, first) = catalog_with_breaks(seed)
  with_tool(() => {
    run = run_command(each("", "--csv"), input: input)
    expect run.exit_code == 0 and run.stderr == (first.map(line => runs_over(line)) else "")
  })
}

test "d names the bore, and D the outside" with scenarios {
  with_tool(() => {
    input = "Part,d (mm),D (mm)\n6000,10,26\n6001,12,28\n6201,12,32\n"
    wanted = """
      Part,Verdict,Number,Fails,Beaten by,Beats,d (mm),D (mm)
      6001,finalist,1,,,,12,28
      6201,beaten,,,1,,12,32
      6000,worth a look,,d ≥ 11 mm,,1,10,26
      """
    check_csv("--need d>=11 --low D", input, wanted)
  })
}

test "Cyrillic and Greek capitals aren't printed over" with scenarios {
  with_tool(() => {
    input = """
      Part,Load,Price
      ПОДШИПНИК ШАРИКОВЫЙ РАДИАЛЬНЫЙ 6205,15,6
      ПОДШИПНИК ШАРИКОВЫЙ 6305,22,125
      ΡΟΥΛΕΜΑΝ ΒΑΘΙΑΣ ΑΥΛΑΚΩΣΗΣ 6204,12,5
      """
    svg = saved_chart("--need price<=80 --high load --advise", input)
    expect texts(svg, "name") == ["ПОДШИПНИК ШАРИКОВЫЙ РАДИАЛЬНЫЙ 6205"]
    expect texts(svg, "miss") == ["ПОДШИПНИК ШАРИКОВЫЙ 6305"]
    expect picture.clashes(svg, picture.below_axes(svg)) == []
  })
}

test "an unrounded number keeps its sign, and doesn't hide a better label" with scenarios {
  with_tool(() => {
    input = """
      Part,Tolerance (in),Price,Clearance (in),Load,Speed,Bore
      a,-0.0003937007874015748,5,0.0001968503937007874,1,1,1
      b,-0.0001968503937007874,9,0.0015748031496062992,2,2,2
      """
    svg = saved_chart("--low price", input)
    expect picture.axes(svg)[0].ticks.all(tick => tick.0.starts_with("-0.000"))
    expect texts(svg, "better halo") == ["▼ better"]
    expect picture.clashes(svg, picture.axis_labels(svg)) == []
  })
}

const gives_way_svg: [u8] = embed "golden/gives_way.svg"
const advice_svg: [u8] = embed "golden/advice.svg"
const long_labels_svg: [u8] = embed "golden/long_labels.svg"

test "the whole picture, when --better-up gives way" with scenarios {
  with_tool(() => {
    input = "Part,Load,Price\na,10,10\nb,20,20\nc,30,30\n"
    expect run_command("--high load --low price --better-up", input: input)
      == CommandResult { stdout: gives_way_svg.utf8_lossy(), stderr: gave_way }
  })
}

test "the whole picture, with advice and better at the top" with scenarios {
  with_tool(() => {
    input = """
      Part,Bore (mm),Load (kN),Price
      6205,25,14,8
      6205-2Z,25,14,9
      ПОДШИПНИК ШАРИКОВЫЙ 6305,25,22,125
      6005,25,11,
      6206,30,20,7
      """
    options = "--must bore=25 --need price<=80 --high load --low price --advise --better-up"
    expect saved_chart(options, input) == advice_svg.utf8_lossy()
  })
}

test "the whole picture, with long numbers and long words on the axes" with scenarios {
  with_tool(() => {
    input = """
      Part,Tolerance (in),Price,Clearance (in),Load,Speed,Finish
      a,-0.0003937007874015748,5,0.0001968503937007874,1,1,stainless steel grade 304 bright polished finish
      b,-0.0001968503937007874,9,0.0015748031496062992,2,2,stainless steel grade 316 bright polished finish
      """
    expect saved_chart("--low price", input) == long_labels_svg.utf8_lossy()
  })
}

test "12.000 is 12, a total is a part, and a word with something added is another word"
    with scenarios {
  with_tool(() => {
    input = """
      Part,Material,Speed
      a,plastic (POM),900
      b,steel,12.000
      c,plastic,5000
      Total,all,100
      """
    wanted = """
      Part,Verdict,Number,Fails,Beaten by,Beats,Material,Speed
      a,finalist,1,,,,plastic (POM),900
      b,beaten,,,1,,steel,12.000
      Total,beaten,,,1,,all,100
      c,unsuitable,,Material not plastic,,,plastic,5000
      """
    check_csv("--must material!=plastic --high speed", input, wanted)
  })
}

test "the first heading may be blank, and the others may have = in them" with scenarios {
  with_tool(() => {
    input = """
      ,Load (T=20),Load (T=80),Temp
      a,9,1,-40..120
      b,1,9,-40..120
      c,9,9,-20..80
      """
    wanted = """
      Part,Verdict,Number,Fails,Beaten by,Beats,Load (T=20),Load (T=80),Temp
      a,finalist,1,,,,9,1,-40..120
      b,worth a look,,Load ≥ 5 T=20,,,1,9,-40..120
      c,worth a look,,Temp -40..120,,,9,9,-20..80
      """
    check_csv("--need 'Load (T=20)>=5' --need temp=-40..120", input, wanted)
  })
}

test "a requirement has the wording of its --must, and --low numbers finalists before --rank"
    with scenarios {
  with_tool(() => {
    input = """
      Part,Material,Seal,Price
      a,steel,2RS,9
      b,ceramic,ZZ,4
      c,steel,open,5
      d,brass,2RS,1
      """
    wanted = """
      Part,Verdict,Number,Fails,Beaten by,Beats,Material,Seal,Price
      b,finalist,1,,,,ceramic,ZZ,4
      a,finalist,2,,,,steel,2RS,9
      c,beaten,,,1,,steel,open,5
      d,unsuitable,,Material ceramic or steel,,,brass,2RS,1
      """
    check_csv(
      "--rank seal=2RS --low price --need material=steel|ceramic --must material=ceramic|steel",
      input,
      wanted,
    )
  })
}

test "a name that two columns have is refused" with scenarios {
  with_tool(() => {
    expect run_command("--high Load --csv", input: "Part,Load (static),Load (dynamic)\na,7,14\n")
      == refused("--high 'Load': \"Load\" could be Load (static) or Load (dynamic)")
  })
}

// The quick search finds nothing good enough here when it's pinned. Unpinned, it happens to.
test "--better-up gets no warning if better is at the top even after giving way" with scenarios {
  with_tool(() => {
    input = """
      Part,a,b,c,d,e,f,g,h,i,j,k,l,m,n,o,p,q
      p0,7,5,7,7,8,7,8,7,8,8,8,8,6,8,9,8,9
      p1,9,9,9,8,8,7,6,4,3,3,4,4,2,1,1,2,3
      p2,4,3,4,3,3,3,4,5,7,8,7,5,3,1,1,3,1
      p3,1,3,4,6,6,7,9,9,8,6,8,9,7,6,8,7,6
      p4,5,7,8,9,9,9,9,9,9,9,9,8,6,5,7,6,8
      """
    svg = saved_chart("--high h --low o --better-up", input)
    expect texts(svg, "better halo") == ["▲ better", "▲ better"]
  })
}
