# Notes

## Open questions about the spec
- **What does a method file look like?** The spec gives no syntax, so this package has its own, which README.md describes.
- **Should units that need no mass be converted?** They are: daltons and millidaltons, and seconds and minutes. The spec only rules out ppm and millidaltons, and its reason doesn't apply to these.
- **Which line does a refusal name if the method file is empty or can't be read?** None exists, so these are failures of their own, which name just the file.
- **Does "every broken rule" include any condition that a type can state?** Units, ranges and comparisons between fields are all reported at once. Any other condition, such as one that calls a function, can only be run on a whole value, and Stet stops at the first that fails. So it may only be reported once the rest of that value is right.

## Rules that must always hold
1. A record that loads meets every range that's declared on its type.
2. A tolerance written in ppm never ends up in a field of millidaltons, or the reverse.
3. I'm told of every broken rule at once, so that I can fix the file in one pass.
4. Every refusal names a line that exists in the file that it cites.
5. What the package writes from a valid record loads back as an equal record.
6. Nothing that I wrote in a file is silently ignored.
7. A method file can't make the package read anything that the caller didn't grant.
