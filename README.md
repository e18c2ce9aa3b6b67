# Parts on Parallel Axes

Draws a catalog of parts as a parallel coordinates chart in SVG. Each attribute is an axis and each
part is a line, and the axes are ordered and flipped so that few lines cross. Given your
requirements, it fades the unsuitable parts, highlights and names the *finalists* that no suitable
part beats outright, and lists the *near misses* under the one requirement that each fails.

## Running it
`stet build` makes tmp/main. examples/bearings.csv has 240 invented bearings.

    tmp/main examples/bearings.csv -o tmp/pump.svg --title 'Bearings for a washdown pump' \
      --need 'load>=12' --need 'speed>=9000' --need 'bore=25..40' \
      --need 'material=stainless|ceramic' --need 'price<=80' \
      --high load --high speed --low price

Open the file in a browser, and point at a line to see its name. With no catalog it reads standard
input, and with no `-o` it prints the SVG.

| Option, which may be repeated | Meaning |
|-|-|
| `--need 'load>=12'` | A limit, with `>=`, `>`, `<=` or `<` |
| `--need 'bore=25..40'` | A range that includes both ends |
| `--need 'material=steel\|ceramic'` | One of these words or numbers, or with `!=`, none of them |
| `--high load`, `--low price` | More is better, or less is |
| `--rank 'material=ceramic>steel'` | Words from best to worst. Any others tie for last |

Parts are compared only on the columns that `--high`, `--low` and `--rank` name.

The catalog is comma-separated UTF-8, with a row of headings. The first column names the part, and
a heading may end in a unit, as in `Load (kN)`. A cell that's blank, `-`, `?` or `n/a` is missing.
It fails any requirement, compares as the worst value, and is drawn in a slot below its axis.

The exit code is 2 for a bad catalog or option, and 1 if the chart can't be written. A catalog of
900 parts and 40 attributes takes 0.3 s. The time grows with the square of the number of parts, and
30,000 with six attributes take 8 s.

## What's proved
For any catalog, requirements and preferences, once they've been read:
- The finalists are exactly the parts that meet every requirement, and for which no other such part
  is at least as good on every compared column and better on one.
- A missing value never meets a requirement.
- The near misses are exactly the parts that fail one requirement, and each is given that one.
- The chosen axes never have more crossings than the catalog's own order with no axis flipped,
  counting every pair of lines at the heights that were worked out for them.

It's checked on every run that the search returns each attribute exactly once.

These are only tested: reading the CSV and the options, turning values into heights, and that the
SVG shows those verdicts and heights. So is the search, which finds the fewest crossings possible
for up to 16 attributes (compared with trying every arrangement of up to four), and a good
arrangement for more.
