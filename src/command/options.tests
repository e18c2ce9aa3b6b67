// Requirements and preferences: what they do, and when they're refused or warned of.
import server/scenarios { run_command, write_file }
import ../main { check_csv, refused, run_survey, saved_chart, styles, with_tool }
import ../picture { texts }
import ../survey { any_survey, name_of }

const question = "in.csv --need load>=15 --need price<=100 --high load --low price"

test "each part's line shows its verdict" with scenarios {
  with_tool(() => {
    expect styles(saved_chart("{question} --rank material=ceramic>steel")) == [
      "unsuitable: toy",
      "near-miss: light fails Load ≥ 15 kN, with 10 kN",
      "near-miss: unpriced fails Price ≤ 100, with no value",
      "beaten: dear",
      "finalist color0: heavy",
      "finalist color1: glass",
    ]
    expect styles(saved_chart(question)).has("beaten: glass")
  })
}

test "every option counts, however often it's repeated" (seed: u64) with scenarios {
  survey = any_survey(seed)
  with_tool(() => {
    run = run_survey(survey)
    expect run.exit_code == 0
    expect texts(run.stdout, "name") == survey.finalists().map(name_of)
  })
}

test "asking for something twice changes nothing" with scenarios {
  with_tool(() => {
    expect run_command("{question} --need LOAD>=15.0 --low Price") == run_command(question)
  })
}

test "a requirement isn't made new by listing its values differently" with scenarios {
  with_tool(() => {
    (first, again) =
      each(("material=steel|ceramic", "material=ceramic|steel"), ("load!=1|10", "load!=10|1|1"))
    expect run_command("in.csv --need {first} --need {again}")
      == run_command("in.csv --need {first}")
  })
}

test "a part that fails a firm requirement is unsuitable, even if it fails no other"
    with scenarios {
  with_tool(() => {
    expect styles(saved_chart("in.csv --need load>=15 --must price<=100 --high load --low price"))
      == [
        "unsuitable: unpriced",
        "unsuitable: toy",
        "near-miss: light fails Load ≥ 15 kN, with 10 kN",
        "beaten: dear",
        "beaten: glass",
        "finalist color0: heavy",
      ]
  })
}

test "a requirement that's given both ways counts once, as firm" with scenarios {
  with_tool(() => {
    (firm, again) = ("--must load>=15", each("--need LOAD>=15.0", "--must LOAD>=15.0"))
    expect run_command(each("in.csv {firm} {again}", "in.csv {again} {firm}"))
      == run_command("in.csv {firm}")
  })
}

test "a requirement has the wording of its --must, and --low numbers finalists before --rank"
    with scenarios {
  with_tool(() => {
    input = """
      Part,Material,Seal,Price
      a,steel,2RS,9
      b,ceramic,ZZ,4
      c,steel,open,5
      d,brass,2RS,1
      """
    wanted = """
      Part,Verdict,Number,Fails,Beaten by,Beats,Material,Seal,Price
      b,finalist,1,,,,ceramic,ZZ,4
      a,finalist,2,,,,steel,2RS,9
      c,beaten,,,1,,steel,open,5
      d,unsuitable,,Material ceramic or steel,,,brass,2RS,1
      """
    check_csv(
      "--rank seal=2RS --low price --need material=steel|ceramic --must material=ceramic|steel",
      input,
      wanted,
    )
  })
}

test "a firm requirement is refused or warned of as any other is" with scenarios {
  with_tool(() => {
    expect run_command("in.csv --must load>=heavy")
      == refused("--must 'load>=heavy': \"heavy\" isn't a number")
    expect run_command("in.csv --must material!=plastc").stderr
      == "axes: warning: no part has \"plastc\" as its Material\n"
  })
}

test "a mistake in an option is refused, and the message names it" with scenarios {
  with_tool(() => {
    expect run_command("in.csv --need load>=x") == refused("--need 'load>=x': \"x\" isn't a number")
    expect run_command("in.csv --high mass") == refused(
      "--high 'mass': no column is called \"mass\". The catalog has Load (kN), Material, Price"
    )
    expect run_command("in.csv --low material")
      == refused("--low 'material': Material isn't a column of numbers, since light has \"steel\"")
    expect run_command("in.csv --rank load=1")
      == refused("--rank 'load=1': Load holds numbers, so use --high or --low")
    expect run_command("in.csv --neeed load>=15").exit_code == 2
    expect run_command("in.csv --high load --low load")
      == refused("the preferences for Load disagree")
  })
}

test "a word that no part has gets a warning" with scenarios {
  with_tool(() => {
    run = run_command("in.csv {each("--need material!=plastc", "--rank material=steel>plastc")}")
    expect run.exit_code == 0
    expect run.stderr == "axes: warning: no part has \"plastc\" as its Material\n"
  })
}

test "a barred word that the catalog also writes another way gets a warning" with scenarios {
  with_tool(() => {
    write_file("in.csv", "Part,Bore,Material\na,20,plastic\nb,20.0,Plastic\nc,POA,steel\n")
    expect run_command("in.csv --need material!=plastic").stderr
      == "axes: warning: Material has \"Plastic\", which doesn't count as \"plastic\"\n"
    expect run_command("in.csv --need bore!=20").stderr
      == "axes: warning: Bore has \"20.0\", which doesn't count as \"20\"\n"
  })
}
