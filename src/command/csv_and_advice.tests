// What --csv and --advise say of each part.
import server/scenarios { CommandResult, read_file, run_command, write_file }
import ../main { bearings, check_csv, refused, saved_chart, with_tool }
import ../picture { rows, texts }

const shaft_parts = """
  Part,Bore (mm),Load (kN),Speed (rpm),Price (EUR)
  C,25,13,9000,15
  B,25,14,9500,12.50
  A,25,20,9000,30
  E,25,12,7000,20
  D,25,22,7900,11
  F,30,40,9000,5
  G,25,9.5,9000,6
  H,30,8,NULL,4
  I,25,50,TBD,1
  J,25,11,8000,35
  """

const shaft = "--need load>=10 --need speed>=8000 --must bore=25 --high load --low price"

test "the CSV gives each part its verdict" with scenarios {
  with_tool(() => {
    wanted = """
      Part,Verdict,Number,Fails,Beaten by,Beats,Bore (mm),Load (kN),Speed (rpm),Price (EUR)
      A,finalist,1,,,,25,20,9000,30
      B,finalist,2,,,,25,14,9500,12.50
      C,beaten,,,2,,25,13,9000,15
      J,beaten,,,1,,25,11,8000,35
      G,worth a look,,Load ≥ 10 kN,,,25,9.5,9000,6
      D,worth a look,,Speed ≥ 8000 rpm,,1 2,25,22,7900,11
      E,near miss,,Speed ≥ 8000 rpm,,,25,12,7000,20
      I,near miss,,Speed ≥ 8000 rpm,,,25,50,,1
      F,unsuitable,,Bore 25 mm,,,30,40,9000,5
      H,unsuitable,,Bore 25 mm; Load ≥ 10 kN; Speed ≥ 8000 rpm,,,30,8,,4
      """
    check_csv(shaft, shaft_parts, wanted)
  })
}

test "a strict limit is eased to include the value, and twins are both worth a look"
    with scenarios {
  with_tool(() => {
    input = """
      Part,Speed,Price
      far,7000,5
      twin,7000,5
      dear,7000,6
      mid,7500,9
      edge,8000,8
      ok,9000,10
      """
    wanted = """
      Part,Verdict,Number,Fails,Beaten by,Beats,Speed,Price
      ok,finalist,1,,,,9000,10
      edge,worth a look,,Speed > 8000,,1,8000,8
      far,worth a look,,Speed > 8000,,1,7000,5
      twin,worth a look,,Speed > 8000,,1,7000,5
      mid,near miss,,Speed > 8000,,,7500,9
      dear,near miss,,Speed > 8000,,,7000,6
      """
    check_csv("--need speed>8000 --low price", input, wanted)
  })
}

test "a range is eased at its nearer end, and a list by one value" with scenarios {
  with_tool(() => {
    input = """
      Part,Bore,Width,Price
      in,30,12,10
      huge,50,12,9
      over,42,12,8
      under,24,15,7
      wider,30,18,10
      wide,30,16,3
      both,41,16,1
      """
    wanted = """
      Part,Verdict,Number,Fails,Beaten by,Beats,Bore,Width,Price
      in,finalist,1,,,,30,12,10
      under,worth a look,,Bore 25 to 40,,1,24,15,7
      over,worth a look,,Bore 25 to 40,,1,42,12,8
      wide,worth a look,,Width 12 or 15,,1,30,16,3
      wider,worth a look,,Width 12 or 15,,,30,18,10
      huge,near miss,,Bore 25 to 40,,,50,12,9
      both,unsuitable,,Bore 25 to 40; Width 12 or 15,,,41,16,1
      """
    check_csv("--need bore=25..40 --need width=12|15 --low price", input, wanted)
  })
}

test "a barred word is let in by itself, and a missing one never is" with scenarios {
  with_tool(() => {
    input = """
      Part,Material,Seal,Price
      a,steel,ZZ,10
      b,steel,2RS,POA
      c,unknown,2RS,1
      d,plastic,2RS,2
      e,plastic,ZZ,3
      f,brass,ZZ,4
      g,steel,open,10
      """
    wanted = """
      Part,Verdict,Number,Fails,Beaten by,Beats,Material,Seal,Price
      a,finalist,1,,,,steel,ZZ,10
      b,finalist,2,,,,steel,2RS,
      g,beaten,,,1,,steel,open,10
      d,worth a look,,Material not plastic and not brass,,1 2,plastic,2RS,2
      f,worth a look,,Material not plastic and not brass,,1,brass,ZZ,4
      e,near miss,,Material not plastic and not brass,,,plastic,ZZ,3
      c,near miss,,Material not plastic and not brass,,,,2RS,1
      """
    check_csv(
      "--missing POA --need material!=plastic|brass --low price --rank seal=2RS>ZZ",
      input,
      wanted,
    )
  })
}

test "the CSV has a firm requirement once and first, and quotes only what it must" with scenarios {
  with_tool(() => {
    input = """
      Code,Load,Note
      weak,9,
      ,NULL,n/a
      "6205, sealed",11,"a ""fine"" fit"
      blank,?,x
      """
    wanted = """
      Part,Verdict,Number,Fails,Beaten by,Beats,Load,Note
      "6205, sealed",worth a look,,Load ≥ 12,,,11,"a ""fine"" fit"
      weak,unsuitable,,Load ≥ 10; Load ≥ 12,,,9,
      blank,unsuitable,,Load ≥ 10; Load ≥ 12,,,,x
      """
    check_csv("--need load>=12 --need load>=10 --must LOAD>=10.0", input, wanted)
  })
}

test "the CSV is saved, warned of and refused as the chart is" with scenarios {
  with_tool(() => {
    arguments = "in.csv --need material!=plastc --csv"
    expect run_command("{arguments} -o out.csv")
      == CommandResult { stderr: "axes: warning: no part has \"plastc\" as its Material\n" }
    expect read_file("out.csv") == run_command(arguments).stdout
    expect run_command("in.csv --csv -o in.csv") == refused("--out would overwrite the catalog")
    expect read_file("in.csv") == bearings
    expect run_command("--must load>=heavy --csv", input: "Part,Load\na,4\n")
      == refused("--must 'load>=heavy': \"heavy\" isn't a number")
  })
}

test "--advise adds its two tables to the chart, and nothing to the CSV" with scenarios {
  with_tool(() => {
    write_file("in.csv", shaft_parts)
    svg = saved_chart("in.csv {shaft} --advise")
    expect texts(svg, "section") == ["Finalists", "Worth a look", "Beaten", "Near misses"]
    expect texts(svg, "name") == ["A", "B"]
    expect rows(svg, "Worth a look") == [
      ["G", "25", "9.5", "9000", "6", "Load ≥ 10 kN", "none"],
      ["D", "25", "22", "7900", "11", "Speed ≥ 8000 rpm", "1 2"],
    ]
    expect rows(svg, "Beaten") == [["C", "2"], ["J", "1"]]
    expect texts(svg, "miss") == ["G", "D", "E", "I"]
    expect texts(svg, "key")[..5]
      == ["2 finalists", "2 suitable but beaten", "4 near misses", "2 worth a look", "2 unsuitable"]
    expect texts(run_command("in.csv {shaft}").stdout, "section") == ["Finalists", "Near misses"]
    expect run_command("in.csv {shaft} --csv --advise") == run_command("in.csv {shaft} --csv")
  })
}
