# Notes

## Open questions about the spec
- **Which way is better?** A catalog can't say whether a large bore is good, so the buyer does, with
  `--high`, `--low` and `--rank`. "Everywhere" means on those columns. With none of them, no part
  beats another, and every suitable part is a finalist.
- **How does a missing value compare?** The spec only says that it fails a requirement. Here it's
  also worse than any known value, and ties with another missing one, so a part can't become a
  finalist by leaving out its price.
- **How near is a near miss?** It's any part that fails exactly one requirement, by however much.
- **Should words that look alike match?** Here they don't, so `material!=plastic` highlights a
  `Plastic` part, and in a column of words `bore!=20` highlights `20.0`. Both get a warning.
- **Do requirements that overlap count as one?** Here `load>=10` with `load>=12` are two, and so are
  `load=20` with `load=20..20`, so a part that fails both isn't a near miss. Counting one for each
  column would list it.
- **Should options have a way to quote?** Here a word with `|` can't be named in a requirement, and
  one with `>`, such as `>1000h`, can't be ranked.

## Rules that must always hold
1. A highlighted part meets every one of my requirements.
2. No other suitable part is at least as good as a highlighted one everywhere and better somewhere.
3. A suitable part that nothing beats is always highlighted and named, so I never miss a good buy.
4. A missing value never satisfies a requirement, not even "anything but plastic". That goes for
   any cell with a mark for missing.
5. A near miss fails exactly one requirement, and that's the one that the chart shows.
6. The chart never has more crossings than the catalog's own column order would.
7. Every attribute is drawn as exactly one axis, and every part as exactly one line.
8. The chart is exactly the one that I'd get if every cell with such a mark were blank.

## Other rules that a user would notice
- A column is named by its exact heading, or else in any case, with or without its unit. If a
  heading holds `=`, `<` or `>`, an option names the longest heading that fits.
- Words match exactly, since H7 and h7 are different fits. A word that no part has gets a warning.
  So does a cell that only resembles a word that you named, as `Steel` does `steel`, `20.0` does
  `20`, and `2RS|ZZ` does `2RS`.
- One cell that isn't a number makes its column one of words, so there 20 and 20.0 differ. A limit,
  `--high` or `--low` on such a column is refused, and the message names that cell.
- If some cell reads `-40..120`, then `temp=-40..120` asks for that very word, and not for a range.
- A range with three dots is refused, since `0...5` could end at 5 or at .5.
- Numbers are compared to about 15 significant digits, so longer codes of only digits may tie.
- A catalog with no parts, a part with no name, and a blank or repeated heading are refused. Empty
  rows are skipped, and two parts may have the same name.
- A requirement that's given twice counts once, even with its values in another order. Two different
  ones on a column count as two, so a part with no value there isn't a near miss.
- Two preferences for one column are refused, unless they're the same.
- Parts that tie on every compared column are all finalists, or all beaten.
- Finalists are numbered from the best on the first `--high`, or else `--low`, or else `--rank`. If
  there are more than 26, they share one color and only the table names them.
- A long label is cut at its end, or in its middle if it would then look like another. If both cuts
  would, it's drawn whole, and may run into its neighbor or off the edge.
- Crossings are counted as drawn, to a thousandth of a pixel. That includes faded lines and those
  that go to a missing value, but not lines that only meet on an axis.
- The catalog's order stays unless another has fewer crossings. The exact search breaks other ties
  by the fewest flips.
- An axis is logarithmic if its values are positive and the largest is at least 30 times the least.
- Words go up an upright axis from worst to best if they're ranked, and otherwise in Unicode order.
- `-o` won't overwrite a file that holds the very catalog that was read, however it arrived. It
  can't tell if the catalog was changed on its way through a pipe.
