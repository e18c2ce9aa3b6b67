# Parts on Parallel Axes

This command helps a buyer to choose from a catalog of parts. You give it the catalog as CSV, and
say what you need and what makes one part better than another. It draws a parallel coordinates chart
in SVG, in which each attribute is an axis and each part is a line. The axes are ordered and flipped
so that few lines cross.

The chart highlights and names the *finalists*, which are the parts that meet every requirement and
that no other such part beats outright. It fades the unsuitable parts, and lists the *near misses*
under the one requirement that each of them fails.

## Drawing a chart
Run this from the project's folder. It builds the program as tmp/main, and looks for a pump's
bearing among the 240 invented ones in examples/bearings.csv.

    stet build
    tmp/main examples/bearings.csv -o tmp/pump.svg --title 'Bearings for a washdown pump' \
      --need 'load>=12' --need 'speed>=9000' --need 'bore=25..40' \
      --need 'material=stainless|ceramic' --need 'price<=80' \
      --high load --high speed --low price

Open tmp/pump.svg in a browser. It has eight finalists, which are drawn in color and listed in a
table below the chart, and 62 near misses. Point at a line to see its name.

Your own catalog has to be comma-separated UTF-8, with a row of headings. The first column names the
part, and a heading may end in a unit. The example's catalog starts like this:

    Part,Load (kN),Speed (rpm),Bore (mm),Material,Diameter (mm),Price (EUR)
    6000,3.3,32200,10,steel,28,3.65
    6000-2RS,3.1,20300,10,steel,28,3.55

These options say what you want, and each may be repeated.

| Option | Meaning |
|-|-|
| `--need 'load>=12'` | The value has to meet a limit, with `>=`, `>`, `<=` or `<`. |
| `--need 'bore=25..40'` | It has to be in a range, which includes both ends. |
| `--need 'material=steel\|ceramic'` | It has to be one of these words or numbers, or with `!=`, none of them. |
| `--must 'bore=25'` | This is any of those, but *firm*. A part that fails it is never a near miss. |
| `--high load`, `--low price` | More is better, or less is. |
| `--rank 'material=ceramic>steel'` | The words go from best to worst, and any others tie for last. |
| `--missing POA` | This catalog writes a missing value that way. |

Parts are compared only on the columns that `--high`, `--low` and `--rank` name. One part beats
another outright if it's at least as good on all of those, and better on one.

With no catalog the program reads standard input, and with no `-o` it prints the SVG. The exit code
is 2 for a bad catalog or option, and 1 if the output can't be written. Before you buy from a
supplier's catalog, read the [limits](#limits).

## Better at the top
    tmp/main examples/bearings.csv -o tmp/shaft.svg --better-up \
      --must 'bore=25' --need 'load>=12' --need 'speed>=10000' \
      --high load --high speed --low diameter --low price

`--better-up` puts each compared axis's better end at the top, so good parts run along it. A `--high`
or `--rank` axis is upright, a `--low` one is flipped, and a missing value stays in the slot below.
The order of the axes, and the direction of the others, are still chosen for the fewest crossings.
It works with `--advise`, and does nothing with `--csv` or if no column is compared.

**A chart never has more crossings than the catalog's own order,** with no axis flipped. If better
at the top would take more, as it can when price rises with load, you get a warning and the chart
that you'd get without the option.

## Which near misses are worth a look
    tmp/main examples/bearings.csv -o tmp/shaft.svg --advise \
      --must 'bore=25' --need 'load>=12' --need 'speed>=10000' --high load --low price

A near miss is *worth a look* if it would be a finalist, were its failed requirement eased just
enough to let it in, with all else unchanged. A limit, or a range's nearer end, moves to the part's
value and includes it, which lets in the values between too. A list lets in that one value as well.
No easing lets in a missing value.

`--advise` draws those parts with darker dashes, counts them in the key, and adds two tables, unless
they're empty:
- **Worth a look** gives each one's values, the requirement that it fails, and the numbers of the
  finalists that it beats outright. It stays in the near-miss lists too.
- **Beaten** gives each beaten part, with the lowest-numbered finalist that beats it.

## A table for purchasing
    tmp/main examples/bearings.csv -o tmp/shaft.csv --csv \
      --must 'bore=25' --need 'load>=12' --need 'speed>=10000' --high load --low price

`--csv` writes a row for each part in place of the SVG, with or without `--advise`.

| Heading | What it holds |
|-|-|
| Part | The part's name |
| Verdict | `finalist`, `beaten`, `worth a look`, `near miss` or `unsuitable`. Rows come in that order |
| Number | A finalist's number on the chart |
| Fails | Every failed requirement, with the firm ones first, joined by `; ` |
| Beaten by | For a beaten part, the lowest-numbered finalist that beats it |
| Beats | For a part that's worth a look, the numbers of the finalists that it beats |
| The catalog's own headings | The values as written, trimmed. A missing one is empty |

Finalists go by number, near misses as the chart lists them, and the others in the catalog's order.

## How the catalog is read
**Column names.** An option names a column by its exact heading. Next comes the one column whose
heading, without its unit, is exactly what you typed, so `d` is `d (mm)` and `D` is `D (mm)`.
Otherwise any case will do, with or without the unit, and a name that fits two columns is refused.

**Missing values.** A cell is missing if it's blank, or if all of it is one of these *marks*, in any
case: one dash of any length, `?`, `n/a`, `#N/A`, `NULL`, `NaN`, `TBD` or `unknown`. It then fails
any requirement, compares as the worst value, and is drawn in a slot below its axis.

A mark that you name, as in `--missing 'on request'`, matches a whole cell in any case, ignoring
spaces around either. It goes by spelling, so `--missing 0` covers `0` and not `0.00`. One that
matches no cell gets a warning. No mark applies to a part's name or a heading.

**Codes.** A cell of only the digits 0 to 9 is a *code* if it has over 15 of them, or has two or more
and starts with 0, as `0402` does. A code is a word, unless `--missing` names it. So its whole column
is one of words, which match exactly and can be ranked, but can't have a limit, `--high` or `--low`.
`0`, `0.05`, `00.5` and `1e20` are numbers, and so is `025` in an option, for a column of numbers.

## Limits
**These can give a wrong answer with no warning.**
- A point is always a decimal point, so `12.000` is 12. `"12,000"` is a word.
- A `Total` row or a second row of headings is read as a part, and can be a finalist.
- A word with something added is a different word. So `plastic (POM)` and `plastic*` pass
  `material!=plastic`, and `20 mm` passes `bore!=20`.
- Any other spelling of a missing value counts as a real value until you name it with `--missing`.
  So `NA`, `N.A.`, `--`, `#VALUE!` and a zero-width space all pass `material!=plastic`.
- `size=01005` passes `1005` if no cell in that column is a code or another word.
- Numbers are compared to about 15 significant digits, so longer ones with a point or a sign may
  tie.
- A file that's cut off inside its last cell looks whole, so `125.50` may be read as `12`.

**Some input isn't understood.**
- To CSV, two ditto marks (`"`) are the quotes around one cell, so their rows become one part. You
  get a warning for the first part that has a line break between the quotes of its name or a cell,
  with the line where its row starts.
- A catalog is refused if it's separated by semicolons or tabs, or isn't UTF-8. It's also refused if
  a cell has a quote but doesn't start with one, as with an inch mark or a space before the quote.
- Options have no quoting, so a word with `|` can't be required, and one with `>` can't be ranked.

**The output can do harm in two ways.**
- `-o` won't overwrite the catalog, but it can't recognize one that was changed on its way through a
  pipe. So `grep -v polymer c.csv | tmp/main -o c.csv` replaces c.csv with the chart.
- `--csv` writes a cell that starts with `=` as it is, so a spreadsheet may take it for a formula.

**The chart isn't always at its clearest.**
- The lists and tables leave room for Latin, Cyrillic and Greek at the widths of Helvetica or Arial.
  In another font, text may overlap.
- A finalist's label can run off the right edge, though the table has its whole name. A long word on
  an axis can cover a `better` label, and long headings in capitals can overlap a little.
- A label that can't be cut without looking like another is drawn whole, and may run into its
  neighbor or off the edge.
- Colors repeat after ten finalists, so labels 1 and 11 can lead to one point in one color.
- With over 16 attributes, the search doesn't try every arrangement. So it may miss the fewest
  crossings, and `--better-up` may give way though some arrangement would have done.

**A large catalog is slow.**
- A chart of 900 parts with 40 attributes takes 0.3 s. The time grows with the square of the number
  of parts, and 30,000 with six attributes take 9 s. `--better-up` adds up to half as much again.
- A catalog that's both long and wide takes minutes. 30,000 parts with 20 attributes took about two.
- With `--csv`, 30,000 parts with six attributes take 0.1 s. If nearly all of them are finalists or
  worth a look, `--csv` takes 7 s, and `--advise` 15 s.

## What's proved
These hold for any catalog, requirements and preferences, once they've been read. Reading keeps
about 15 significant digits of a number. The proofs cover the verdicts, lists and heights that the
program works out. Writing those as SVG or CSV is only tested.

**Verdicts**
- The finalists are exactly the parts that meet every requirement, and for which no other such part
  is at least as good on every compared column and better on one.
- For each suitable part, some finalist is at least as good on every compared column.
- A missing value never meets a requirement. A cell is missing exactly when it's recognized as blank
  or a mark, whatever else its column holds. Recognizing those is only tested.
- A code that isn't a mark is read as a word with all of its digits, and a word matches only the
  very same word. Recognizing a code, and that an option's digits are kept too, are only tested.
- The near misses are exactly the parts that fail one requirement, which isn't firm, and each is
  given that one. A part that fails a firm requirement is always unsuitable.
- `--better-up` changes no verdict.

**Naming a column**
- An exact heading finds its column. If no heading is exact, so does a name that just one column has
  exactly. Splitting the unit from a heading, and the name from the rest of an option, are only
  tested.

**Advice**
- The parts that are worth a look are exactly the near misses that would be finalists, were their
  one requirement eased as described above. No suitable part beats one, and none has a missing value
  where there's a requirement.
- The advice finds exactly the finalists that each of those parts beats, and the lowest-numbered
  finalist that beats each beaten part. There always is one. That the CSV and the `--advise` tables
  give those very numbers is only tested.

**Lines and lists**
- Every part is exactly one line, in the style of its verdict. The near misses that stand out are
  exactly those that are worth a look, and only with `--advise`.
- The table of finalists names each one once, and each requirement's list names each of its near
  misses once. Neither has any other part. That a finalist's label and color lead to its own line is
  only tested.
- The CSV has exactly one row for each part, with its verdict. A finalist has the same number as in
  the chart's table. Whenever a row says that one part beats another, it really does.

**Axes**
- A chart never has more crossings than the catalog's own order with no axis flipped, even with
  `--better-up`. Every pair of lines counts.
- `--better-up` puts better at the top of every compared axis, if flipping the `--low` axes adds no
  crossings to the catalog's order. That it does so in other cases is only tested.
- Only the compared axes have a `better` end, and each of them has one. Of two known values, the
  better one is never further from that end.
- A missing value is in the slot below its axis. Flipping an axis mirrors the other values.
- On an upright axis, a larger number is never lower. The least is at the foot, the greatest is at
  the top, and the rest are in proportion, to a thousandth of a pixel.
- On an upright axis, equal words are level. Different ones go up from worst to best, and otherwise
  in Unicode order.

The proofs about axes have three gaps:
- On a logarithmic axis they go by the logarithms as computed. It's only tested that those rise with
  the numbers.
- Proportion isn't proved for a column whose numbers are all equal, or over 1e308 apart.
- The order of words and the `better` end aren't proved for a catalog of over 460,000 parts.

Three things are checked whenever a chart is drawn, and the program stops if any fails: that the
search returns each attribute exactly once, that it keeps to the directions that `--better-up` asks
for, and that each value has a place on its axis.

## What's only tested
- Reading the CSV and the options, which includes recognizing a mark and which requirements are
  firm. Also the warnings, that marks give the same chart as blank cells, and that `-o` spares the
  catalog.
- That the SVG shows those lists and heights, and the rest of the picture: labels, ticks, bands,
  crosses, the key, and the order of the finalists and near misses. src/whole_picture.tests reads it
  back and compares it with a plain model, on made-up catalogs of up to 14 parts and five
  attributes, with every kind of column, requirement and preference. test/large.py does so for the
  names and crossings of up to 2,000 parts or 60 attributes, and src/labels.tests checks that long
  names stay apart. Three whole pictures are compared byte for byte with those in src/golden. The
  style sheet's rules are checked, but no test renders the picture.
- That nothing in the lists and tables is printed over anything else, or leaves the picture. Also
  that each number on an axis is inside the picture, and clear of any `better` label and the next
  axis. The tests measure by the widths of Liberation Sans, which match Arial's, with no kerning.
  Letters that it lacks, such as Vietnamese ones, get extra room but aren't measured.
- The text of the CSV and of the two `--advise` tables, including their order, the failed
  requirements, the quoting and the wrapping of long lists. They're compared with each other, and
  with a model that eases each requirement and starts again. test/large.py does that easing through
  the built program, for 2,000 parts.
- The search, which finds the fewest crossings possible for up to 16 attributes (compared with
  trying every arrangement of up to four), and a good arrangement for more.
- That `--better-up` gets the best arrangement with better at the top, and gives way with a warning
  only if that one has too many crossings. It's compared with trying every arrangement of up to five
  attributes. Also that it leaves the finalists' numbers and the tables as they are.

## Working on the code
`stet test --scripts` runs the tests, and `stet prove` proves the claims. NOTES.md has the rules that
a change has to keep. src/main.stet takes a catalog through these steps, whose modules are in src/.

| Step | Modules |
|-|-|
| Read the catalog | csv_rows, cells, catalog |
| Read the options, and warn | brief, requirement, preference, column_names, warnings |
| Judge the parts | verdict, study, advice |
| Arrange the axes | plot, scale, search, arrangement, spacing |
| Write the CSV or the SVG | sheet, or chart and the modules that it imports |

A module's tests are beside it. Those that run the whole command are in src/main.tests and
src/command/, with a file for each subject. The tests share src/helpers.tests, and src/picture.tests
reads an SVG back. src/survey.tests and src/arial.tests are models, and src/faithful.stet defines
terms for claims. Keep those three apart from the code that they check.
