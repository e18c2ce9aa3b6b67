// What --better-up does to the axes, and when it gives way.
import server/scenarios { CommandResult, run_command, write_file }
import ../main { check_csv, gave_way, refused, run_survey, saved_chart, with_tool }
import ../picture { lines, rows, texts }
import ../survey { Survey }

// Returns the axes from left to right, as in "Load, Price flipped", and the footer.
fn arrangement_in(svg: Str) -> (Text, Text) {
  (headings, axes) = (texts(svg, "heading"), picture.axes(svg))
  names = List.filled_by(
    axes.size,
    i => headings[i] + if axes[i].notes.contains("flipped") { " flipped" } else { "" },
  )
  (names.join(", "), texts(svg, "footer")[0])
}

fn footer(drawn: Int, unchanged: Int) -> Text {
  "Crossings: {drawn} as drawn, and {unchanged} in the catalog's order."
}

const five_parts = """
  Part,Load (kN),Speed (rpm),Bore (mm),Price (EUR)
  A,10,15000,20,8
  B,14,12000,25,7
  C,20,13000,30,15
  D,28,9000,35,12
  E,35,7000,40,30
  """

const three_wishes = "--need load>=12 --high load --high speed --low price"

test "--better-up puts each better end at the top, and works with --advise" with scenarios {
  with_tool(() => {
    write_file("parts.csv", five_parts)
    svg = saved_chart("parts.csv {three_wishes} --better-up --advise")
    expect arrangement_in(svg) == ("Load, Bore, Price flipped, Speed", footer(11, 20))
    expect texts(svg, "better halo") == List.filled(3, "▲ better")
    expect rows(svg, "Worth a look").map(row => row[0]) == ["A"]
  })
}

test "--better-up flips an axis even if that saves no crossing, and the slot stays below"
    with scenarios {
  with_tool(() => {
    svg = saved_chart("--low price --better-up", "Part,Price\na,5\nb,9\nc,TBD\n")
    expect arrangement_in(svg) == ("Price flipped", footer(0, 0))
    expect lines(svg).map(line => (line.title, line.ys)).sorted_by(line => line.0)
      == [("a", [190.0]), ("b", [650.0]), ("c", [696.0])]
  })
}

test "--better-up keeps a ranked axis upright, and flips the others to suit it" with scenarios {
  with_tool(() => {
    input = "Part,Price,Seal,Noise\na,10,2RS,40\nb,20,ZZ,50\nc,30,open,60\nd,25,open,55\n"
    expect arrangement_in(saved_chart("--better-up --rank seal=2RS>ZZ>open", input))
      == ("Price flipped, Seal, Noise flipped", footer(0, 10))
  })
}

test "--better-up does nothing to the CSV" with scenarios {
  with_tool(() => {
    wanted = """
      Part,Verdict,Number,Fails,Beaten by,Beats,Load (kN),Speed (rpm),Bore (mm),Price (EUR)
      E,finalist,1,,,,35,7000,40,30
      D,finalist,2,,,,28,9000,35,12
      C,finalist,3,,,,20,13000,30,15
      B,finalist,4,,,,14,12000,25,7
      A,worth a look,,Load ≥ 12 kN,,,10,15000,20,8
      """
    check_csv("{three_wishes} --better-up", five_parts, wanted)
  })
}

test "--better-up does nothing if no column is compared, or if better is up already"
    with scenarios {
  with_tool(() => {
    (options, input, axes) = each(
      (
        "--need load>=15",
        "Part,Load,Speed\na,10,9000\nb,20,7000\nc,30,5000\n",
        "Load, Speed flipped",
      ),
      (
        "--high load --low price",
        "Part,Load,Price\na,10,30\nb,20,20\nc,30,10\n",
        "Load, Price flipped",
      ),
    )
    run = run_command("{options} --better-up", input: input)
    expect run == CommandResult { stdout: run_command(options, input: input).stdout }
    expect arrangement_in(run.stdout) == (axes, footer(0, 3))
  })
}

test "--better-up doesn't settle preferences that disagree" with scenarios {
  with_tool(() => {
    expect run_command(
      "--better-up --high price --low price",
      input: "Part,Price\na,5\nb,9\nc,TBD\n",
    ) == refused("the preferences for Price disagree")
  })
}

test "--better-up gives way, with a warning, if it needs more crossings than the catalog's order"
    with scenarios {
  with_tool(() => {
    write_file("in.csv", "Part,Load,Price\na,10,10\nb,20,20\nc,30,30\n")
    arguments = "in.csv --high load --low price"
    run = run_command("{arguments} --better-up")
    expect run == CommandResult { stdout: run_command(arguments).stdout, stderr: gave_way }
    expect arrangement_in(run.stdout) == ("Load, Price", footer(0, 0))
    expect texts(run.stdout, "better halo") == ["▲ better", "▼ better"]
    expect run_command("{arguments} --better-up --csv") == run_command("{arguments} --csv")
  })
}

// The quick search finds nothing good enough here when it's pinned. Unpinned, it happens to.
test "--better-up gets no warning if better is at the top even after giving way" with scenarios {
  with_tool(() => {
    input = """
      Part,a,b,c,d,e,f,g,h,i,j,k,l,m,n,o,p,q
      p0,7,5,7,7,8,7,8,7,8,8,8,8,6,8,9,8,9
      p1,9,9,9,8,8,7,6,4,3,3,4,4,2,1,1,2,3
      p2,4,3,4,3,3,3,4,5,7,8,7,5,3,1,1,3,1
      p3,1,3,4,6,6,7,9,9,8,6,8,9,7,6,8,7,6
      p4,5,7,8,9,9,9,9,9,9,9,9,8,6,5,7,6,8
      """
    svg = saved_chart("--high h --low o --better-up", input)
    expect texts(svg, "better halo") == ["▲ better", "▲ better"]
  })
}

test "--better-up holds if it has just as many crossings as the catalog's order" with scenarios {
  with_tool(() => {
    svg = saved_chart("--high load --high speed --better-up", "Part,Load,Speed\na,1,2\nb,2,1\n")
    expect arrangement_in(svg) == ("Load, Speed", footer(1, 1))
  })
}

// Returns all that's below the axes but for the footer, and each line's style and tooltip.
fn verdicts_in(svg: Str) -> (Text, List<(Text, Text)>) {
  tables = picture.between(svg, ">Finalists</text>", `<text class="footer"`)[0]
  (tables, lines(svg).map(line => (line.class, line.title)))
}

test "--better-up changes no verdict or number, and warns just when it gives way" (seed: u64)
    with scenarios {
  survey = Survey(seed, has_firm: true)
  with_tool(() => {
    (plain, run) = (run_survey(survey, "--advise"), run_survey(survey, "--advise --better-up"))
    expect run.exit_code == 0 and verdicts_in(run.stdout) == verdicts_in(plain.stdout)
    is_clash = survey.best_with_better_up().0 > survey.crossings_in_column_order()
    expect run.stderr == plain.stderr + if is_clash { gave_way } else { "" }
    expect texts(run.stdout, "better halo").has("▼ better") == is_clash
  })
}
