# Notes

## Open questions about the spec
- What should `include cur/../base` do if the caller grants just a list of files? Such a grant won't say whether `cur` is a link. For now it reads the granted `base`, since every include that steps out of a plain folder has to load under any grant. Such a grant never reads a file through a link, so rule 14 still holds.

## Rules that must always hold
1. A record that loads meets every range that's declared on its type.
2. A tolerance written in ppm never ends up in a field of millidaltons, or the reverse.
3. I'm told of every broken rule at once, so that I can fix the file in one pass. That has four limits. A condition that can only be run on a whole value may wait until the rest of that value is right. The values in an entry that can't be parsed may wait until it can be, and so may a table whose row of headings can't be. A field whose name is in text that can't be parsed waits, and so do the rules that mention it, and a tuple's values after a slip or a failed include. The cells under a refused heading wait until it's mended: their field isn't called missing, and no rule is judged on its default, but the other columns are still checked.
4. Every refusal names a line that exists in the file that it cites.
5. What the package writes from a valid record loads back as an equal record. That doesn't cover a record that skips a field, which loads as its default, so that the record may differ or be refused.
6. Nothing that I wrote in a file is silently ignored.
7. A method file can't make the package read anything that the caller didn't grant.
8. A value never lands in any place but the one where I wrote it.
9. Apart from a wrong guess at a brace, every problem that I'm told of is real, and what it says about my file is true.
10. A table that loads gives exactly the record that I'd get by typing out its rows.
11. Every rule that holds for a typed list holds for a table.
12. A method that loads gives exactly the record that I'd get by editing each overridden setting where it was first written.
13. A setting that's given twice by accident is still refused.
14. A method that I reach through a symbolic link gives the same record as by its own name, or is refused.

## Other rules
- A number for a field with a unit has to have one, and a number for any other field mustn't. A unit's case matters, since MDa isn't mDa.
- A whole number, a Decimal or a Duration is never rounded, even by a conversion. A float is rounded to the nearest.
- A number that its type can't hold, on either side of 0, is a wrong type that's told it's too large, unless the message gives the type's limits. That goes for `inf` in an Int, a Decimal or a Duration, and for one that has too many decimal places as well.
- A float may be `inf` or `-inf` if its range allows, but never `nan`.
- A type that has an array of no items, or a unit on anything but a bare number, stops the build.
- An unknown field is refused, and so is a field that's given again without `override`, or a Map's key or a Set's item that's given twice. A List may repeat an item.
- A Set's repeated item or a Map's repeated key counts once in any rule about size. One that's refused for some other reason has no value, so it isn't called a repeat. Those count once if they're written alike, apart from layout, quotes, the order of names and how a number is spelled, and each on its own if it can't be parsed.
- Outside quotes, a comma with no space after it is refused, since `1,5` could be one number or two. A `#` in the middle of a word doesn't start a comment.
- Each comma that has nothing before it is one syntax problem, even in `1,,3`. One that follows a `}` with no partner isn't, since the brace is the mistake. The empty entry counts as one that can't be parsed, so it keeps its place, and the entries around it are checked, even in a tuple.
- An unclosed quote takes in the rest of its line. If an earlier quote on that line runs into other text, as in `a = "x, b = "y"`, it starts there. A brace in that text, or on a line that has a CR alone, is never blamed, and is taken for text if the file has one too many.
- The blocks inside one that's taken as written are taken as written too.
- In quotes, a backslash starts one of `\\`, `\"`, `\n`, `\t` or `\uXXXX`. An optional's text `"none"` needs quotes, and so does a list's item that starts with the word `include`.
- The `=` before a `{` may be left out. An optional of an optional has its value in braces.
- Files are UTF-8, with LF or CR LF but not CR alone, and may have a byte order mark. A comment may hold any bytes. A method, an included file or a table that starts with UTF-16's byte order mark is one syntax problem, at its line 1, and what it holds waits as for a failed include.
- A method file that's empty or can't be read has no line to cite, so its failure names just the file.
- An empty method file is refused even if every field has a default. An empty included file adds nothing.
- `include` works in any block, and at the top of a file, unless it names a table. A file can't include itself, even through others, or name an absolute path.
- An include's `..` may undo any step that isn't a link, even one that doesn't exist. If the disk fails when it's asked about a link, the include is refused.
- Blocks and includes together may nest 100 deep. Includes have no limit on their number or size, unless the caller passes `max_bytes`.
- A missing field is cited at the line that opens its record, or at line 1. A record's own rule is cited at the first field that the file gives and that's in one of its false comparisons. If none is known to be false, it's cited by its named constants, as README.md says. A skipped field isn't a constant. If the rule isn't a plain comparison, any field that it mentions will do.
- No field is called missing in a block where an include failed, or where an entry is empty or its name can't be read. Nor is that block's size judged. The same goes where a slip has the word `include` in it, or may hide a list's item or a Map's key.
- A field's name is in a slip if it's a whole word there, is split by a stray quote or comma, or has run into the value before it, as in `1 minend = 2`. In a record, text with no `=`, such as `end 12 min`, is a slip too. The field's other entries are still checked.
- A problem is printed on one line. A file's name or a number that has a control character in it is shown in quotes, with escapes.
- Problems are sorted by line, with the method file's first, and then the other files' by name.
- A mistake that's made twice on a line is listed twice. One in a file that's included twice is listed once, unless it's then about two different fields.

### Overrides
- `override`, in lower case and outside quotes, may go before a field's name, which may be in quotes. It replaces the whole value that an earlier entry of the block gave, in any file, or else just gives the field.
- A field ends up with its last override, or with its first entry if it has none. A rule between fields is judged on that entry, and cited at it if it's cited at that field. A duplicate is told where the field was first given.
- A value is still checked once it's been replaced, in full and at its own line. So a base that says `precursor_tolerance = 80 ppm` is refused even in a study that overrides it.
- A rule between fields doesn't wait for a failed include, though that might have held an override. It's judged on the values that could be read.
- A case's block counts as a record's if all of its values have names, as in `between = { start = 1, end = 2 }`.
- Nothing else has overrides. In a Map, `override a = 1` is a syntax problem, and so is `override "a" = 1` anywhere outside a record. Each counts as an entry that can't be parsed.
- A field may be called `override`, and is then given as `override = 1`.
- Two refused items of a Set, or keys of a Map, aren't written alike unless each field has the same overrides in the same order.

### Tables
- A row that has only a note is skipped.
- A heading that names no field doesn't stand in for one. So `name,shfit` has two problems, as a typed row would: the unknown field, and the missing `shift`.
- A table has no overrides, so a heading such as `override name` is an unknown field.
- A table that's anywhere but in a List, a Set or an array of records is one include problem, and isn't read. Tuples and optionals aren't records. Under an entry that's refused itself, such as a misspelled field, nobody can tell where it is, so just its syntax is checked.
- The method file itself is never a table, whatever it's called. A table with no rows adds nothing.
- A row that has more or fewer cells than the headings, a stray or unclosed quote, or a CR alone is one syntax problem, and counts as an entry that can't be parsed. An unclosed quote takes in the rest of the file. Spaces outside a cell's quotes are dropped.
- A column of notes may hold any bytes. Any other cell that isn't UTF-8 is a syntax problem, and if it's a heading, the row of headings can't be parsed.
- Each mistake in the headings is reported once, at their line, even if there are no rows. A column that has no heading or names no field is an unknown field, a second one for a field is a duplicate, a required field of the row's record that has none is missing, a unit that's unknown or doesn't fit is a wrong unit, and a column for a whole record, tuple or collection is a wrong type. The problem's `field` leads from the row, as in `window.start`, and is empty for an unknown field.
- A second column for a field has its unit checked too. The first is still read.
- In a row that has a cell under a misspelled heading, the fields that it could have meant wait too. Those are the ones that have no column, in the record where the name is unknown.
- A row that has a cell under a refused heading isn't called a repeat.
- Any other problem has the field and the kind that it would have in a typed row, and is cited at the line where its row starts. So a nested record's field that has no column is missing in each row that gives that record.
- A variant may have a column of its own, for the cases that hold nothing, beside those for its other cases. An optional of an optional needs no braces in a table, where `none` is the outer one.
- A table nests as deep as an included file of its rows would. A heading that leads over 100 deep is a syntax problem.
