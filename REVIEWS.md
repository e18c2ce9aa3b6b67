# Reviews

## 2027-01-09, at 48d0427: no bug found

### What was tried
- 3,000 random catalogs of up to 14 parts and five attributes, with many ties, gaps, `-0.0` and
  numbers from 5e-324 to 1.7e308, against a separate model that tries every arrangement. Verdicts in
  the CSV and the SVG, the `better` labels, the footer, the fewest crossings and flips, and when
  `--better-up` gives way all agreed.
- 250 catalogs of 17 to 24 attributes, built from a known good order. With `--better-up`, the chart
  had at most 3% more crossings than that order.
- `--better-up` on bearings.csv with all 63 sets of six preferences. It never gave way. One chart
  with `--advise` was rendered and looked at.
- Odd text: a byte-order mark, CR and CRLF, stray quotes, control characters, markup, a heading on two
  lines, and headings that differ only in case. Each gave sound output or a clear refusal.
- Files: `-o` onto the catalog by name, by either kind of link and through standard input, a full
  disk, a file cut short, the same catalog twice, and the program piped into itself.
- Size: up to 30,000 parts, and up to 300 attributes.

### For the owner to decide
README.md or NOTES.md names each of these gaps. Each was tried, and could hurt a user.
1. **`-o` can destroy a catalog that was filtered on its way in.**
   `grep -v polymer c.csv | tmp/main -o c.csv` replaces c.csv with the SVG, and exits with 0.
2. **An unlisted mark passes "anything but", with no warning.** With the materials `NA` at 2, `--`
   at 3 and `steel` at 4, `--must 'material!=plastic' --low price` makes the `NA` part the only
   finalist. `N.A.`, `#VALUE!` and a zero-width space pass too. `Plastic` passes, with a warning.
3. **`--csv` passes formulas on.** A part named `=1+1` is written as it is, so a supplier's catalog
   can put a formula in purchasing's spreadsheet.
4. **`--better-up` can give way.** With loads of 10, 20 and 30 at prices of 1, 2 and 3,
   `--high load --low price --better-up` warns and leaves Price with better at the foot. That's the
   open question in NOTES.md. Over 16 attributes it also gives way when it needn't. Of 120 random
   catalogs with 17 attributes, two `--high` and two `--low`, it gave way on 51, and at least 9 of
   those had an arrangement that would do (one with 2,301 crossings, against the catalog's 2,376).
5. **A catalog that's both long and wide takes minutes.** A chart of 30,000 parts with 20 attributes
   took 115 s. README.md warns about many parts, but not about many attributes as well. SPEC.md
   speaks of hundreds of parts, and 900 with 40 attributes take under a second.
6. **Codes of only digits are compared as numbers, with no warning.**
   `--must code=12345678901234567` also passes `12345678901234568`. Short ones can match too, which
   NOTES.md doesn't say: `--must size=01005` passes `1005`.

### Also noticed
- A second row of headings, as from `cat a.csv b.csv`, is read as a part. A limit, `--high` or
  `--low` is then refused, but with only `material!=plastic` that row is a finalist.
- A file that's cut inside its last cell can't be told from a whole one, so `125.50` may read as `12`.
- NOTES.md says that a blank heading is refused, but the first one may be blank. That does no harm.

## 2027-01-09, at e2f3e9d: two bugs, both in how the chart is drawn

No wrong verdict, panic or lost file was found. Both bugs show only in a browser. They were seen in
Chromium with Liberation Sans, which has the widths of Helvetica and Arial.

### Bugs
1. **A value is printed on top of a part's name, if that's in Cyrillic or Greek capitals.**

       Part,Load,Price
       ПОДШИПНИК ШАРИКОВЫЙ 6205,14,5
       ПОДШИПНИК ШАРИКОВЫЙ 6305,22,125

   - Run with `--need 'price<=80'`.
   - The near-miss list should give the name, and then `125`, as it does for Latin names. SPEC.md
     has the SVG show the near misses, and README.md takes any UTF-8 catalog.
   - `125` is drawn over `6305`, so neither the part's number nor its price can be read.
     `ΡΟΥΛΕΜΑΝ ΒΑΘΙΑΣ ΑΥΛΑΚΩΣΗΣ 6207` is overprinted too. In the table of finalists,
     `ПОДШИПНИК ШАРИКОВЫЙ РАДИАЛЬНЫЙ 6205` runs into its load.
2. **An unrounded number at the end of an axis loses its minus sign, or hides a `better` label.**
   A script writes such numbers when it converts units. These are 5, 10 and 40 µm in inches.

       Part,Tolerance (in),Price
       a,-0.0003937007874015748,5
       b,-0.0001968503937007874,9

   - Run with `--low price`.
   - Both ends of Tolerance should read as negative. NOTES.md lets a label run off the edge only
     where cutting it would make it look like another.
   - Both run off the left edge, and read as positive: `.0003937007874015748` at the foot, and
     `.0001968503937007874` at the top.

   With six or more attributes, the number covers the label of the axis on its left:

       Part,Price,Clearance (in),Load,Speed,Bore,Width
       a,5,0.0001968503937007874,1,1,1,1
       b,9,0.0015748031496062992,2,2,2,2

   - Run with `--low price`.
   - Price should show `▼ better`, as README.md gives each compared axis a `better` end.
   - The word is hidden, and the foot of Clearance reads `▼0.0001968503937007874`. A longer number,
     `0.0000016666666666666667`, hides the arrow as well.

### What was tried
- About 20 charts in Chromium, with every text measured for overlaps and for leaving the page: long
  names, capitals, other alphabets, unrounded numbers, and 26 and 27 finalists. README.md's pump
  chart, with `--advise`, is clean, and the pointer can reach each of its 240 lines.
- 2,500 random catalogs of up to 80 parts, against a separate check of where the ticks, bands,
  crosses and finalists' labels are drawn. All agreed.
- The command line: mistyped operators, values that start with a dash, repeated and empty options,
  and `-o` to a link, a folder or a standard stream. Each worked, warned or was clearly refused.
- Exports with semicolons, tabs, inch marks, spaces before quotes or Latin-1, which are all refused.
- 20,000 different words in a column, with a requirement that lists 200. It took under 5 s.

### For the owner to decide
These come on top of the six above.
1. **A word with something added passes "anything but", with no warning.** NOTES.md says that words
   match exactly. With `plastic*` at 1, `plastic (POM)` at 2, `plastic` at 3 and `steel` at 4,
   `--must 'material!=plastic' --low price` makes `plastic*` the only finalist. Likewise `20 mm`
   passes `bore!=20`.
2. **Ditto marks can lose a part, with no warning.** The rows `b,",4` and `c,",3` are valid CSV for
   one part with a line break in a cell. So `c` is gone, and `b` has its price.
3. **A point between thousands is read as a decimal point.** With `--high speed`, `900` beats
   `12.000`. `"12,000"` is refused.

### Also noticed
- Long headings in capitals overlap by about 10 pixels at six attributes, as `MAXIMUM_OPERATING…`
  does `MINIMUM_OPERATING…`. They can still be read.
- Finalists' labels that differ only in the middle run off the right edge, as NOTES.md says. The
  table has their whole names.
- Colors repeat after ten finalists, so labels 1 and 11 can lead to one point in one color.
- A `Total` row is read as a part, and can be the only finalist.
