# Notes

## Open questions about the spec
- **Which way is better?** A catalog can't say whether a large bore is good, so the buyer does, with
  `--high`, `--low` and `--rank`. "Everywhere" means on those columns. With none of them, no part
  beats another, and every suitable part is a finalist.
- **How does a missing value compare?** The spec only says that it fails a requirement. Here it's
  also worse than any known value, and ties with another missing one, so a part can't become a
  finalist by leaving out its price.
- **How near is a near miss?** It's any part that fails exactly one requirement, by however much.

## Rules that must always hold
1. A highlighted part meets every one of my requirements.
2. No other suitable part is at least as good as a highlighted one everywhere and better somewhere.
3. A suitable part that nothing beats is always highlighted and named, so I never miss a good buy.
4. A missing value never satisfies a requirement, not even "anything but plastic".
5. A near miss fails exactly one requirement, and that's the one that the chart shows.
6. The chart never has more crossings than the catalog's own column order would.
7. Every attribute is drawn as exactly one axis, and every part as exactly one line.
