// Cells of only digits that are read as words.
import server/scenarios { CommandResult, run_command, write_file }
import ../main { check_csv, refused, saved_chart, styles, with_tool }

test "a long code doesn't match the next one" with scenarios {
  with_tool(() => {
    input = "Part,Code,Price\na,12345678901234567,5\nb,12345678901234568,2\n"
    run = run_command("--must code=12345678901234567 --low price --csv", input: input)
    expect run.exit_code == 0
      and run.stdout.lines() == [
        "Part,Verdict,Number,Fails,Beaten by,Beats,Code,Price",
        "a,finalist,1,,,,12345678901234567,5",
        "b,unsuitable,,Code 12345678901234567,,,12345678901234568,2",
      ]
  })
}

test "a code's leading zero counts, and a look-alike gets a warning" with scenarios {
  with_tool(() => {
    input = "Part,Size,Price\na,01005,5\nb,1005,2\nc,0402,6\n"
    wanted = """
      Part,Verdict,Number,Fails,Beaten by,Beats,Size,Price
      a,finalist,1,,,,01005,5
      b,worth a look,,Size 01005,,1,1005,2
      c,near miss,,Size 01005,,,0402,6
      """
    expect run_command("--need size=01005 --low price --csv", input: input) == CommandResult {
      stdout: "{wanted}\n",
      stderr: "axes: warning: Size has \"1005\", which doesn't count as \"01005\"\n",
    }
  })
}

test "a column with a code can be ranked, and is refused where numbers are needed" with scenarios {
  with_tool(() => {
    write_file("in.csv", "Part,Size\na,1206\nb,0603\n")
    expect styles(saved_chart("in.csv --rank size=0603>1206"))
      == ["beaten: a", "finalist color0: b"]
    option = each("--need 'size<=805'", "--must 'size=0402..0805'", "--high 'size'", "--low 'size'")
    expect run_command("in.csv {option} --csv")
      == refused("{option}: Size isn't a column of numbers, since b has \"0603\"")
  })
}

test "a code can be named as missing, and an option's number may start with 0" with scenarios {
  with_tool(() => {
    input = "Part,Cycles,Play\na,999999999999999,0\nb,1e20,0.05\nc,25,00.5\nd,000,0\n"
    wanted = """
      Part,Verdict,Number,Fails,Beaten by,Beats,Cycles,Play
      a,finalist,1,,,,999999999999999,0
      b,beaten,,,1,,1e20,0.05
      c,near miss,,Cycles > 25,,,25,00.5
      d,near miss,,Cycles > 25,,,,0
      """
    check_csv("--missing 000 --need cycles>025 --low play", input, wanted)
  })
}
