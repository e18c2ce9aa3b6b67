// How an option names a column.
import server/scenarios { run_command, write_file }
import ../main { check_csv, refused, saved_chart, with_tool }
import ../picture { texts }

test "d names the bore, and D the outside" with scenarios {
  with_tool(() => {
    input = "Part,d (mm),D (mm)\n6000,10,26\n6001,12,28\n6201,12,32\n"
    wanted = """
      Part,Verdict,Number,Fails,Beaten by,Beats,d (mm),D (mm)
      6001,finalist,1,,,,12,28
      6201,beaten,,,1,,12,32
      6000,worth a look,,d ≥ 11 mm,,1,10,26
      """
    check_csv("--need d>=11 --low D", input, wanted)
  })
}

test "a name that two columns have is refused" with scenarios {
  with_tool(() => {
    expect run_command("--high Load --csv", input: "Part,Load (static),Load (dynamic)\na,7,14\n")
      == refused("--high 'Load': \"Load\" could be Load (static) or Load (dynamic)")
  })
}

test "a heading may have = in it, and a word may look like a range" with scenarios {
  with_tool(() => {
    write_file("in.csv", "Part,Load (T=20),Load (T=80),Temp\na,9,1,-40..120\nb,1,9,-20..80\n")
    svg = saved_chart("in.csv --need '{each("Load (T=20)>=5", "temp=-40..120")}'")
    expect texts(svg, "name") == ["a"]
  })
}

test "the first heading may be blank, and the others may have = in them" with scenarios {
  with_tool(() => {
    input = """
      ,Load (T=20),Load (T=80),Temp
      a,9,1,-40..120
      b,1,9,-40..120
      c,9,9,-20..80
      """
    wanted = """
      Part,Verdict,Number,Fails,Beaten by,Beats,Load (T=20),Load (T=80),Temp
      a,finalist,1,,,,9,1,-40..120
      b,worth a look,,Load ≥ 5 T=20,,,1,9,-40..120
      c,worth a look,,Temp -40..120,,,9,9,-20..80
      """
    check_csv("--need 'Load (T=20)>=5' --need temp=-40..120", input, wanted)
  })
}
