# Reviews

## 2027-01-09, at 48d0427: no bug found

### What was tried
- 3,000 random catalogs of up to 14 parts and five attributes, with many ties, gaps, `-0.0` and
  numbers from 5e-324 to 1.7e308, against a separate model that tries every arrangement. Verdicts in
  the CSV and the SVG, the `better` labels, the footer, the fewest crossings and flips, and when
  `--better-up` gives way all agreed.
- 250 catalogs of 17 to 24 attributes, built from a known good order. With `--better-up`, the chart
  had at most 3% more crossings than that order.
- `--better-up` on bearings.csv with all 63 sets of six preferences. It never gave way. One chart
  with `--advise` was rendered and looked at.
- Odd text: a byte-order mark, CR and CRLF, stray quotes, control characters, markup, a heading on two
  lines, and headings that differ only in case. Each gave sound output or a clear refusal.
- Files: `-o` onto the catalog by name, by either kind of link and through standard input, a full
  disk, a file cut short, the same catalog twice, and the program piped into itself.
- Size: up to 30,000 parts, and up to 300 attributes.

### For the owner to decide
README.md or NOTES.md names each of these gaps. Each was tried, and could hurt a user.
1. **`-o` can destroy a catalog that was filtered on its way in.**
   `grep -v polymer c.csv | tmp/main -o c.csv` replaces c.csv with the SVG, and exits with 0.
2. **An unlisted mark passes "anything but", with no warning.** With the materials `NA` at 2, `--`
   at 3 and `steel` at 4, `--must 'material!=plastic' --low price` makes the `NA` part the only
   finalist. `N.A.`, `#VALUE!` and a zero-width space pass too. `Plastic` passes, with a warning.
3. **`--csv` passes formulas on.** A part named `=1+1` is written as it is, so a supplier's catalog
   can put a formula in purchasing's spreadsheet.
4. **`--better-up` can give way.** With loads of 10, 20 and 30 at prices of 1, 2 and 3,
   `--high load --low price --better-up` warns and leaves Price with better at the foot. That's the
   open question in NOTES.md. Over 16 attributes it also gives way when it needn't. Of 120 random
   catalogs with 17 attributes, two `--high` and two `--low`, it gave way on 51, and at least 9 of
   those had an arrangement that would do (one with 2,301 crossings, against the catalog's 2,376).
5. **A catalog that's both long and wide takes minutes.** A chart of 30,000 parts with 20 attributes
   took 115 s. README.md warns about many parts, but not about many attributes as well. SPEC.md
   speaks of hundreds of parts, and 900 with 40 attributes take under a second.
6. **Codes of only digits are compared as numbers, with no warning.**
   `--must code=12345678901234567` also passes `12345678901234568`. Short ones can match too, which
   NOTES.md doesn't say: `--must size=01005` passes `1005`.

### Also noticed
- A second row of headings, as from `cat a.csv b.csv`, is read as a part. A limit, `--high` or
  `--low` is then refused, but with only `material!=plastic` that row is a finalist.
- A file that's cut inside its last cell can't be told from a whole one, so `125.50` may read as `12`.
- NOTES.md says that a blank heading is refused, but the first one may be blank. That does no harm.
