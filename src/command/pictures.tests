// Text that's hard to fit, and three whole pictures. If the drawing is meant to change, save those
// in src/golden again, and look at them.
import server/scenarios { CommandResult, run_command }
import ../main { gave_way, saved_chart, with_tool }
import ../picture { texts }

test "Cyrillic and Greek capitals aren't printed over" with scenarios {
  with_tool(() => {
    input = """
      Part,Load,Price
      ПОДШИПНИК ШАРИКОВЫЙ РАДИАЛЬНЫЙ 6205,15,6
      ПОДШИПНИК ШАРИКОВЫЙ 6305,22,125
      ΡΟΥΛΕΜΑΝ ΒΑΘΙΑΣ ΑΥΛΑΚΩΣΗΣ 6204,12,5
      """
    svg = saved_chart("--need price<=80 --high load --advise", input)
    expect texts(svg, "name") == ["ПОДШИПНИК ШАРИКОВЫЙ РАДИАЛЬНЫЙ 6205"]
    expect texts(svg, "miss") == ["ПОДШИПНИК ШАРИКОВЫЙ 6305"]
    expect picture.clashes(svg, picture.below_axes(svg)) == []
  })
}

test "an unrounded number keeps its sign, and doesn't hide a better label" with scenarios {
  with_tool(() => {
    input = """
      Part,Tolerance (in),Price,Clearance (in),Load,Speed,Bore
      a,-0.0003937007874015748,5,0.0001968503937007874,1,1,1
      b,-0.0001968503937007874,9,0.0015748031496062992,2,2,2
      """
    svg = saved_chart("--low price", input)
    expect picture.axes(svg)[0].ticks.all(tick => tick.0.starts_with("-0.000"))
    expect texts(svg, "better halo") == ["▼ better"]
    expect picture.clashes(svg, picture.axis_labels(svg)) == []
  })
}

const gives_way_svg: [u8] = embed "../golden/gives_way.svg"
const advice_svg: [u8] = embed "../golden/advice.svg"
const long_labels_svg: [u8] = embed "../golden/long_labels.svg"

test "the whole picture, when --better-up gives way" with scenarios {
  with_tool(() => {
    input = "Part,Load,Price\na,10,10\nb,20,20\nc,30,30\n"
    expect run_command("--high load --low price --better-up", input: input)
      == CommandResult { stdout: gives_way_svg.utf8_lossy(), stderr: gave_way }
  })
}

test "the whole picture, with advice and better at the top" with scenarios {
  with_tool(() => {
    input = """
      Part,Bore (mm),Load (kN),Price
      6205,25,14,8
      6205-2Z,25,14,9
      ПОДШИПНИК ШАРИКОВЫЙ 6305,25,22,125
      6005,25,11,
      6206,30,20,7
      """
    options = "--must bore=25 --need price<=80 --high load --low price --advise --better-up"
    expect saved_chart(options, input) == advice_svg.utf8_lossy()
  })
}

test "the whole picture, with long numbers and long words on the axes" with scenarios {
  with_tool(() => {
    input = """
      Part,Tolerance (in),Price,Clearance (in),Load,Speed,Finish
      a,-0.0003937007874015748,5,0.0001968503937007874,1,1,stainless steel grade 304 bright polished finish
      b,-0.0001968503937007874,9,0.0015748031496062992,2,2,stainless steel grade 316 bright polished finish
      """
    expect saved_chart("--low price", input) == long_labels_svg.utf8_lossy()
  })
}
