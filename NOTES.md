# Notes

## Open questions about the spec
None.

## Rules that must always hold
1. A part is highlighted and named exactly when it meets every requirement, and no other suitable
   part is at least as good everywhere and better somewhere.
2. A missing value never satisfies a requirement, not even "anything but plastic". A cell with a
   mark for missing, built in or named by `--missing`, gives exactly the chart that a blank would.
3. A near miss fails exactly one requirement, and that's the one that the chart shows. A part that
   fails a firm requirement is never offered, even as a near miss.
4. A near miss is worth a look exactly when easing its one requirement just enough to let it in
   would make it a finalist.
5. The chart, with or without `--better-up`, and the CSV agree on every part's verdict and number.
   Whatever is said to beat a part really does.
6. The chart never has more crossings than the catalog's own column order would, even with
   `--better-up`.
7. Every attribute is drawn as exactly one axis, and every part as exactly one line.
8. An axis's `better` label is always at the end that really is better.
9. A code in the catalog matches only the very same digits.
10. In the lists and tables, no name or value is printed over another. A number on an axis always
    shows its sign, and never hides a `better` label.

## Other rules that a user would notice
**The catalog**
- A catalog with no parts, a part with no name, and a repeated heading are refused. So is a blank
  heading, but the first may be blank. Two parts may have the same name.
- Empty rows are skipped. Below the headings, so is a row with no name and only marks.
- For the warning about line breaks, a lone CR between a part's quotes counts as one, and so does a
  break at either end of the cell.
- One cell that's neither a number nor missing makes its column one of words, so there 20 and 20.0
  differ. A limit, `--high` or `--low` on such a column is refused, and the message names that cell.

**Options**
- A `--missing` word that's empty or only spaces is refused. One that's only a part's name or a
  heading, or is only in a skipped row, matches no cell and gets one warning. In matching it, `ß` is
  `SS` in another case, and it doesn't matter how an accent was typed.
- A requirement or a ranking may name a mark, but no part has it. In a column of words that gets a
  warning. In a column of numbers it's refused unless it's a number, so with `--missing 0`,
  `price>0` works, and `price=0` finds `0.00` but not `0`.
- Words match exactly, since H7 and h7 are different fits. A word that no part has gets a warning.
  So does a cell that only resembles a word that you named, as `Steel` does `steel`, `20.0` does
  `20`, `2RS|ZZ` does `2RS`, and a code does another that it would tie with as a number. It still
  doesn't match, so `material!=plastic` passes `Plastic`.
- If a heading holds `=`, `<` or `>`, an option names the longest heading that fits.
- If some cell reads `-40..120`, then `temp=-40..120` asks for that very word, and not for a range.
  A range with three dots is refused, since `0...5` could end at 5 or at .5.
- A requirement that's given twice counts once, even with its values in another order. If it's given
  both ways, it has the place and the wording of its `--must`, and the chart lists firm ones first.
- Two different requirements on a column count as two, even if they overlap, as `load>=10` does
  `load>=12`, or `load=20` does `load=20..20`. So a part that fails both, or has no value there,
  isn't a near miss.
- Two preferences for one column are refused, unless they're the same.
- `-o` won't overwrite any file that holds the very catalog that was read, however it arrived.

**Verdicts**
- Parts that tie on every compared column are all finalists, or all beaten, and two missing values
  tie. So if no column is compared, every suitable part is a finalist.
- Finalists are numbered from the best on the first `--high`, or else `--low`, or else `--rank`.
- A near miss may fail by any amount. Each is eased for by itself, and no other requirement moves,
  even on the same column. So one that's worth a look may be beaten by another, and may beat no
  finalist. It then has `none` in the table, and an empty field in the CSV.
- The CSV's first heading is always `Part`.

**The chart**
- With `--advise`, the key counts the parts that are worth a look even if there are none. They count
  as near misses too.
- If there are more than 26 finalists, they share one color and only the table names them.
- A long label is cut at its end, or in its middle if it would then look like another.
- A number on an axis isn't rounded for room. If it's long, the axes move right or apart, all by the
  same gap, and the picture widens. They do so for a code or a number on an axis of words too. They
  only do so for another word if it would cross an axis, and there are numbers to its left.
- An axis is logarithmic if its values are positive and the largest is at least 30 times the least.
- Crossings are counted as drawn, to a thousandth of a pixel. That includes faded lines and those
  that go to a missing value, but not lines that only meet on an axis.
- The catalog's order stays unless another has fewer crossings. The exact search breaks other ties
  by the fewest flips. With `--better-up`, the order that stays has its `--low` axes flipped.
- `--better-up` holds for every compared axis, or gives way altogether. It holds if it has just as
  many crossings as the catalog's order.
