// The marks for a missing value, both built in and named by --missing.
import server/scenarios { CommandResult, read_file, run_command, write_file }
import ../main { refused, run_survey, saved_chart, styles, with_tool }
import ../picture { texts }
import ../survey { Survey, any_survey }

test "a part whose material is a long dash or #N/A doesn't pass as not plastic" with scenarios {
  with_tool(() => {
    write_file("in.csv", "Part,Material\nknown,steel\nunknown,{each("–", "#N/A")}\n")
    expect styles(run_command("in.csv --need material!=plastic").stdout)
      == ["near-miss: unknown fails Material not plastic, with no value", "finalist color0: known"]
  })
}

const exported = """
  Part,Material,Price
  known,steel,10
  toy,plastic,1
  dump,NULL,5
  frame,NaN,6
  draft,TBD,4
  old,Unknown,3
  """

test "a material of NULL, NaN, TBD or Unknown doesn't pass as not plastic" with scenarios {
  with_tool(() => {
    write_file("in.csv", exported)
    arguments = "in.csv --need material!=plastic --low price"
    expect styles(saved_chart(arguments)) == [
      "near-miss: toy fails Material not plastic, with plastic",
      "near-miss: dump fails Material not plastic, with no value",
      "near-miss: frame fails Material not plastic, with no value",
      "near-miss: draft fails Material not plastic, with no value",
      "near-miss: old fails Material not plastic, with no value",
      "finalist color0: known",
    ]
  })
}

test "a NaN or a TBD among numbers leaves them numbers" with scenarios {
  with_tool(() => {
    write_file(
      "in.csv",
      "Part,Load (kN),Bore (mm),Price\na,15,20.0,1\nb,15,25,5\nc,15,tbd,2\nd,nan,25,3\n",
    )
    arguments = "in.csv --need load>=12 --need bore!=20 --low price"
    expect styles(saved_chart(arguments)) == [
      "near-miss: a fails Bore not 20 mm, with 20.0 mm",
      "near-miss: c fails Bore not 20 mm, with no value",
      "near-miss: d fails Load ≥ 12 kN, with no value",
      "finalist color0: b",
    ]
  })
}

test "NA, none and unknown alloy are words, and a name or a heading is never a mark"
    with scenarios {
  with_tool(() => {
    write_file(
      "in.csv",
      """
        Part,Series,Seal,Unknown,Price
        TBD,NA,none,unknown alloy,4
        NULL,NA,none,plastic-free,5
        c,NK,none,plastic-free,3
        d,NK,2RS,plastic,3
        """,
    )
    arguments = "in.csv --need series=NA --need seal=none --need unknown!=plastic --low price"
    expect texts(saved_chart(arguments), "heading").has("Unknown")
    expect styles(saved_chart(arguments)) == [
      "unsuitable: d",
      "near-miss: c fails Series NA, with NK",
      "beaten: NULL",
      "finalist color0: TBD",
    ]
    expect run_command("--low price", input: "Part,Price\na,4\nb,NA\n")
      == refused("--low 'price': Price isn't a column of numbers, since b has \"NA\"")
  })
}

test "a catalog's own marks can be named" with scenarios {
  with_tool(() => {
    write_file(
      "in.csv",
      "Part,Load (kN),Price (EUR)\na,15,9.50\nb,20,POA\nc,15, On Request \nd,poa,4\n",
    )
    arguments =
      "in.csv --missing POA --missing 'on request' --need load>=12 --high load --low price"
    expect styles(saved_chart(arguments)) == [
      "near-miss: d fails Load ≥ 12 kN, with no value",
      "beaten: c",
      "finalist color0: b",
      "finalist color1: a",
    ]
    expect texts(saved_chart(arguments), "cell") == ["20", "no value", "15", "9.50"]
  })
}

test "a named mark goes by its spelling, even if it's a number" with scenarios {
  with_tool(() => {
    write_file("in.csv", "Part,Price\na,0\nb,0.00\nc,4\n")
    arguments = "in.csv --missing 0 --need price<=10 --low price"
    expect styles(saved_chart(arguments))
      == ["near-miss: a fails Price ≤ 10, with no value", "beaten: c", "finalist color0: b"]
    expect texts(run_command("in.csv --missing 0 --need price=0").stdout, "name") == ["b"]
  })
}

test "a named mark that no cell has gets a warning, and the chart is still drawn" with scenarios {
  with_tool(() => {
    write_file("in.csv", "Part,Material\na,POA\nb,plastic\n")
    mark = each("POS", "PO", "a", "Material", "NULL")
    marks = "--missing {mark}{each("", " --missing {mark}")}"
    expect run_command("in.csv {marks} --need material!=plastic -o chart.svg")
      == CommandResult { stderr: "axes: warning: no cell is \"{mark}\"\n" }
    expect texts(read_file("chart.svg") else "", "name") == ["a"]
  })
}

test "a named mark that a cell has gets no warning, even if it's built in" with scenarios {
  with_tool(() => {
    input = "Part,Price\na,NULL\nb,POA\n"
    expect run_command("--missing null --missing poa --missing POA", input: input).stderr == ""
  })
}

test "a mistyped mark is warned of even if it gets an option refused" with scenarios {
  with_tool(() => {
    expect run_command("--missing POS --low price", input: "Part,Price\na,4\nb,POA\n")
      == CommandResult {
        exit_code: 2,
        stderr: "axes: warning: no cell is \"POS\"\n"
          + "axes: --low 'price': Price isn't a column of numbers, since b has \"POA\"\n",
      }
  })
}

test "an empty mark is refused" with scenarios {
  with_tool(() => {
    expect run_command("in.csv --missing '{each("", " ", "\u{a0}")}'")
      == refused("--missing needs a word that isn't blank")
  })
}

test "an option that names a mark acts as it does for n/a" with scenarios {
  mark = each("n/a", "NULL", "NaN", "TBD", "unknown", "POA")
  with_tool(() => {
    write_file("in.csv", "Part,Load,Material\na,1,steel\nb,{mark},{mark}\nc,POA,POA\n")
    arguments = "in.csv --missing POA"
    for (option, finalists) in [
      ("--need material={mark}", ""),
      ("--need material!={mark}", "a"),
      ("--rank material={mark}>steel", "a"),
    ] {
      run = run_command("{arguments} {option}")
      expect run.stderr == "axes: warning: no part has \"{mark}\" as its Material\n"
      expect run.exit_code == 0 and texts(run.stdout, "name").join(" ") == finalists
    }

    for operator in ["=", "!=", ">="] {
      expect run_command("{arguments} --need load{operator}{mark}")
        == refused("--need 'load{operator}{mark}': \"{mark}\" isn't a number")
    }
  })
}

test "however the gaps are marked, the answer is the one for blank cells" (seed: u64)
    with scenarios {
  survey = any_survey(seed)
  with_tool(() => {
    blank = run_survey(Survey { ..survey, gaps: [""], own_marks: [] })
    unused = survey.unused_marks().map(mark => "axes: warning: no cell is \"{mark}\"\n").join("")
    expect run_survey(survey) == CommandResult { ..blank, stderr: unused + blank.stderr }
  })
}
