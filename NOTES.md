# Notes

## Open questions about the spec
None.

## Rules that must always hold
1. A highlighted part meets every one of my requirements.
2. No other suitable part is at least as good as a highlighted one everywhere and better somewhere.
3. A suitable part that nothing beats is always highlighted and named, so I never miss a good buy.
4. A missing value never satisfies a requirement, not even "anything but plastic". That goes for
   any cell with a mark for missing, built in or named by `--missing`.
5. A near miss fails exactly one requirement, and that's the one that the chart shows.
6. The chart never has more crossings than the catalog's own column order would, even with
   `--better-up`.
7. Every attribute is drawn as exactly one axis, and every part as exactly one line.
8. The chart is exactly the one that I'd get if every cell with such a mark were blank.
9. A near miss is worth a look exactly when easing its one requirement just enough to let it in
   would make it a finalist.
10. A part that fails a firm requirement is never offered, even as a near miss.
11. The chart and the CSV agree on every part, and whatever is said to beat a part really does.
12. `--better-up` changes no part's verdict or number.
13. An axis's `better` label is always at the end that really is better.
14. A code in the catalog matches only the very same digits.
15. In the lists and tables, no name or value is printed over another.
16. A number on an axis always shows its sign, and never hides a `better` label.

## Other rules that a user would notice
- The buyer says which way is better, with `--high`, `--low` and `--rank`, and "everywhere" means on
  those columns. With none of them, no part beats another, and every suitable part is a finalist.
- A missing value is worse than any known one, and ties with another missing one, so a part can't
  become a finalist by leaving out its price.
- A near miss is any part that fails exactly one requirement, by however much, unless that one is
  firm.
- Each near miss is eased for by itself, and no other requirement moves, even on the same column. So
  one that's worth a look may be beaten by another, and may beat none of today's finalists.
- The chart lists firm requirements first, as the CSV does. One that's given both ways has the place
  and the wording of its `--must`.
- The key's count of near misses includes those that are worth a look.
- With `--advise`, the key counts the parts that are worth a look even if there are none.
  A part that beats no finalist has `none` in the table, and an empty field in the CSV.
- The CSV's first heading is always `Part`, and `--title` does nothing to it. A cell that starts with
  `=` is written as it is, so a spreadsheet may take it for a formula.
- A `--missing` word that matches no attribute's cell gets one warning, even if it's a part's name
  or a heading, or is only in a skipped row. One that's empty or only spaces is refused.
- For `--missing`, `ß` is `SS` in another case, and it doesn't matter how an accent was typed.
- A requirement or a ranking may name a mark, but no part has it. So it gets a warning in a column
  of words, and in a column of numbers it's refused unless it's a number.
- A number in a requirement stays a number, even if it's a mark. So with `--missing 0`, `price>0`
  works, and `price=0` finds `0.00` but not `0`.
- Options have no quoting, so a word with `|` can't be required, and one with `>` can't be ranked.
- If a heading holds `=`, `<` or `>`, an option names the longest heading that fits.
- Words match exactly, since H7 and h7 are different fits. A word that no part has gets a warning.
  So does a cell that only resembles a word that you named, as `Steel` does `steel`, `20.0` does
  `20`, and `2RS|ZZ` does `2RS`. It still doesn't match, so `material!=plastic` passes `Plastic`.
- One cell that's neither a number nor missing makes its column one of words, so there 20 and 20.0
  differ. A limit, `--high` or `--low` on such a column is refused, and the message names that cell.
- If some cell reads `-40..120`, then `temp=-40..120` asks for that very word, and not for a range.
- A range with three dots is refused, since `0...5` could end at 5 or at .5.
- Numbers are compared to about 15 significant digits, so longer ones with a point or a sign may
  tie. Two codes that would tie as numbers resemble each other, so naming one gets a warning.
- A catalog with no parts, a part with no name, and a blank or repeated heading are refused. Empty
  rows are skipped, and two parts may have the same name.
- Below the headings, a row with no name and only marks is skipped, just as if they were blank.
- A line break in a heading or a skipped row gets no warning. Between a part's quotes, a lone CR
  counts as one, and so does a break at either end of the cell.
- A requirement that's given twice counts once, even with its values in another order. Two different
  ones on a column count as two, even if they overlap, as `load>=10` does `load>=12`, or `load=20`
  does `load=20..20`. So a part that fails both, or has no value there, isn't a near miss.
- Two preferences for one column are refused, unless they're the same.
- Parts that tie on every compared column are all finalists, or all beaten.
- Finalists are numbered from the best on the first `--high`, or else `--low`, or else `--rank`. If
  there are more than 26, they share one color and only the table names them.
- A long label is cut at its end, or in its middle if it would then look like another. If both cuts
  would, it's drawn whole, and may run into its neighbor or off the edge.
- A number on an axis isn't rounded for room. If it's long, the axes move right or apart, all by the
  same gap, and the picture widens. They do so for a code or a number on an axis of words too. They
  only do so for another word if it would cross an axis, and there are numbers to its left.
- Crossings are counted as drawn, to a thousandth of a pixel. That includes faded lines and those
  that go to a missing value, but not lines that only meet on an axis.
- The catalog's order stays unless another has fewer crossings. The exact search breaks other ties
  by the fewest flips. With `--better-up`, the order that stays has its `--low` axes flipped.
- `--better-up` holds for every compared axis, or gives way altogether. It holds if it has just as
  many crossings as the catalog's order.
- An axis is logarithmic if its values are positive and the largest is at least 30 times the least.
- Words go up an upright axis from worst to best if they're ranked, and otherwise in Unicode order.
- `-o` won't overwrite a file that holds the very catalog that was read, however it arrived. It
  can't tell if the catalog was changed on its way through a pipe.
