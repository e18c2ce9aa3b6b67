# Parts on Parallel Axes

Draws a catalog of parts as a parallel coordinates chart in SVG. Each attribute is an axis and each
part is a line, and the axes are ordered and flipped so that few lines cross. Given your
requirements, it fades the unsuitable parts, highlights and names the *finalists* that no suitable
part beats outright, and lists the *near misses* under the one requirement that each fails. It
can also say which near misses are worth giving way for, and write its verdicts as CSV.

## Running it
`stet build` makes tmp/main. examples/bearings.csv has 240 invented bearings.

    tmp/main examples/bearings.csv -o tmp/pump.svg --title 'Bearings for a washdown pump' \
      --need 'load>=12' --need 'speed>=9000' --need 'bore=25..40' \
      --need 'material=stainless|ceramic' --need 'price<=80' \
      --high load --high speed --low price

Open the file in a browser, and point at a line to see its name. With no catalog it reads standard
input, and with no `-o` it prints the SVG.

| Option, which may be repeated | Meaning |
|-|-|
| `--need 'load>=12'` | A limit, with `>=`, `>`, `<=` or `<` |
| `--need 'bore=25..40'` | A range that includes both ends |
| `--need 'material=steel\|ceramic'` | One of these words or numbers, or with `!=`, none of them |
| `--must 'bore=25'` | Any of those, but firm: a part that fails it is unsuitable, never a near miss |
| `--high load`, `--low price` | More is better, or less is |
| `--rank 'material=ceramic>steel'` | Words from best to worst. Any others tie for last |
| `--missing POA`, `--missing 'on request'` | One of this catalog's own marks for a missing value |

Parts are compared only on the columns that `--high`, `--low` and `--rank` name. Options have no
quoting, so a word with `|` can't be required, and one with `>` can't be ranked.

The catalog is comma-separated UTF-8, with a row of headings. The first column names the part, and
a heading may end in a unit, as in `Load (kN)`. A cell is missing if it's blank, or if all of it is
one of these marks, in any case: one dash of any length, `?`, `n/a`, `#N/A`, `NULL`, `NaN`, `TBD` or
`unknown`. It then fails any requirement, compares as the worst value, and is drawn in a slot below
its axis.

**Any other spelling, `NA` included, counts as a real value** until you name it with `--missing`. A
named mark matches a whole cell in any case, ignoring spaces around either. It goes by spelling, so
`--missing 0` covers `0` and not `0.00`. One that matches no cell gets a warning. No mark applies to
a part's name or a heading.

The exit code is 2 for a bad catalog or option, and 1 if the output can't be written. A catalog of
900 parts and 40 attributes takes 0.3 s. The time grows with the square of the number of parts, and
30,000 with six attributes take 9 s. With `--csv` they take 0.1 s. If nearly all of them are
finalists or worth a look, `--csv` takes 7 s, and `--advise` 15 s.

## Better at the top
    tmp/main examples/bearings.csv -o tmp/shaft.svg --better-up \
      --must 'bore=25' --need 'load>=12' --need 'speed>=10000' \
      --high load --high speed --low diameter --low price

`--better-up` puts each compared axis's better end at the top, so good parts run along it. A `--high`
or `--rank` axis is upright, a `--low` one is flipped, and a missing value stays in the slot below.
The order of the axes, and the direction of the others, are still chosen for the fewest crossings.
It works with `--advise`, and does nothing with `--csv` or if no column is compared. A large chart
takes up to half as long again.

**A chart never has more crossings than the catalog's own order,** with no axis flipped. If better
at the top would take more, as it can when price rises with load, you get a warning and the chart
that you'd get without the option. With over 16 attributes the search doesn't try everything, so it
may give way though some arrangement would have done.

## Which near misses are worth a look
    tmp/main examples/bearings.csv -o tmp/shaft.svg --advise \
      --must 'bore=25' --need 'load>=12' --need 'speed>=10000' --high load --low price

A near miss is *worth a look* if it would be a finalist, were its failed requirement eased just
enough to let it in, with all else unchanged. A limit, or a range's nearer end, moves to the part's
value and includes it, which lets in the values between too. A list lets in that one value as well.
No easing lets in a missing value.

`--advise` draws those parts with darker dashes, counts them in the key, and adds two tables, unless
they're empty:
- **Worth a look** gives each one's values, the requirement that it fails, and the numbers of the
  finalists that it beats outright. It stays in the near-miss lists too.
- **Beaten** gives each beaten part, with the lowest-numbered finalist that beats it.

## A table for purchasing
    tmp/main examples/bearings.csv -o tmp/shaft.csv --csv \
      --must 'bore=25' --need 'load>=12' --need 'speed>=10000' --high load --low price

`--csv` writes a row for each part in place of the SVG, with or without `--advise`.

| Heading | What it holds |
|-|-|
| Part | The part's name |
| Verdict | `finalist`, `beaten`, `worth a look`, `near miss` or `unsuitable`. Rows come in that order |
| Number | A finalist's number on the chart |
| Fails | Every failed requirement, with the firm ones first, joined by `; ` |
| Beaten by | For a beaten part, the lowest-numbered finalist that beats it |
| Beats | For a part that's worth a look, the numbers of the finalists that it beats |
| The catalog's own headings | The values as written, trimmed. A missing one is empty |

Finalists go by number, near misses as the chart lists them, and the others in the catalog's order.

## What's proved
For any catalog, requirements and preferences, once they've been read:
- The finalists are exactly the parts that meet every requirement, and for which no other such part
  is at least as good on every compared column and better on one.
- For each suitable part, some finalist is at least as good on every compared column.
- A missing value never meets a requirement. A cell is a missing value exactly when its text was
  recognized as blank or a mark, built in or named, whatever else its column holds.
- The near misses are exactly the parts that fail one requirement, which isn't firm, and each is
  given that one. A part that fails a firm requirement is always unsuitable.
- The parts that are worth a look are exactly the near misses that would be finalists, were their
  one requirement eased as described above. No suitable part beats one, and none has a missing value
  where there's a requirement.
- Each of those is given exactly the finalists that it beats. Some finalist beats each beaten part,
  and the part is given the lowest-numbered one that does.
- The CSV's rows have every part exactly once, with its verdict by those rules and a finalist's
  number on the chart. Whatever a row says beats a part really does.
- The lines to draw have every part exactly once, styled as a finalist, beaten, a near miss or
  unsuitable by those rules. The table's rows name each finalist once, a requirement's list names
  each of its near misses once, and neither has any other part. The near misses' lines that stand
  out are exactly those that are worth a look, and only with `--advise`.
- The chosen axes never have more crossings than the catalog's own order with no axis flipped,
  counting every pair of lines at the heights that were worked out for them. That holds with
  `--better-up` too.
- With `--better-up`, every compared axis has better at the top, at least whenever the catalog's
  order with just its `--low` axes flipped has no more crossings than with none flipped.
- Just the compared axes are given a `better` end. Of two known values, the better one is never
  further from that end.
- The rules for verdicts hold however the axes are arranged, so `--better-up` changes no verdict.
- Those heights are true to the catalog. A missing value is in the slot below its axis, and a flip
  mirrors the others. On an upright axis:
  - A larger number is never lower. The least is at the foot, the greatest is at the top, and the
    rest are in proportion, to a thousandth of a pixel.
  - Equal words are level. Different ones go up from worst to best, and otherwise in Unicode order.

The proofs stop at those lists and heights, before they become SVG or CSV. On a logarithmic axis
they go by the logarithms as computed, and it's only tested that those rise with the numbers. The
proof of proportion leaves out a column whose numbers are all equal or over 1e308 apart, and that of
the words' order leaves out a catalog of over 460,000 parts, as does that of the `better` end.

Three things are checked on every run, which stops if any fails: that the search returns each
attribute exactly once, that it keeps to the directions that `--better-up` asks for, and that each
value has a place on its axis.

## What's only tested
- Reading the CSV and the options, which includes recognizing a mark and which requirements are
  firm. Also the warnings, that marks give the same chart as blank cells, and that `-o` spares the
  catalog.
- That the SVG shows those lists and heights, and the rest of the picture: labels, ticks, bands,
  crosses, the key, and the order of the finalists and near misses. src/whole_picture.tests reads it
  back and compares it with a plain model, on made-up catalogs of up to 14 parts and five
  attributes, with every kind of column, requirement and preference. test/large.py does so for the
  names and crossings of up to 2,000 parts or 60 attributes, and src/labels.tests checks that long
  names stay apart. The style sheet's rules are checked, but no test renders the picture.
- The text of the CSV and of the two `--advise` tables, including their order, the failed
  requirements, the quoting and the wrapping of long lists. They're compared with each other, and
  with a model that eases each requirement and starts again. test/large.py does that easing through
  the built program, for 2,000 parts.
- The search, which finds the fewest crossings possible for up to 16 attributes (compared with
  trying every arrangement of up to four), and a good arrangement for more.
- That `--better-up` gets the best arrangement with better at the top, and gives way with a warning
  only if that one has too many crossings. It's compared with trying every arrangement of up to five
  attributes. Also that it leaves the finalists' numbers and the tables as they are.
