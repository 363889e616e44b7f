# Notes

## Rules that must always hold
1. A record that loads meets every range that's declared on its type.
2. A tolerance written in ppm never ends up in a field of millidaltons, or the reverse.
3. I'm told of every broken rule at once, so that I can fix the file in one pass. Only what's listed under "What waits" may be left for a later load.
4. Every refusal names a line that exists in the file that it cites.
5. What the package writes from a valid record loads back as an equal record. That doesn't cover a record that skips a field, which loads as its default, so that the record may differ or be refused.
6. Nothing that I wrote in a file is silently ignored, so a setting that's given twice by accident is refused.
7. A method file can't make the package read anything that the caller didn't grant.
8. A value never lands in any place but the one where I wrote it.
9. Apart from a wrong guess at a brace, every problem that I'm told of is real, and what it says about my file is true.
10. Every rule that holds for a typed list holds for a table, and a table that loads gives exactly the record that I'd get by typing out its rows.
11. A method that loads gives exactly the record that I'd get by editing each overridden setting where it was first written.
12. A method that I reach through a symbolic link gives the same record as by its own name, or is refused.

## Other rules

### What waits
A check waits only if one of these mistakes is in its way. A field that waits isn't called missing, and no rule is judged on its default.

| The mistake | What waits until it's mended |
|-|-|
| Part of a value is wrong | A condition that can only be run on the whole value |
| An entry can't be parsed | The values in it |
| A field's name is in a slip | The field, and the rules that mention it, but not its other entries |
| A tuple has a slip or a failed include | The tuple's later values |
| An include fails, an entry is empty or its name can't be read, or a slip has the word `include` in it or may hide a list's item or a Map's key | The fields that the block lacks, and its size. A rule between fields is judged on the values that could be read, though a failed include might have held an override |
| A table's row of headings can't be parsed | The whole table |
| A heading is refused | The cells under it, their field, and whether a row that has such a cell is a repeat |
| A heading is misspelled | Also, in a row that has a cell under it, the fields that it could have meant. Those are the ones that have no column, in the record where the name is unknown |
| A table is under an entry that's refused itself, such as a misspelled field | All but the table's syntax |

### Values
- A number for a field with a unit has to have one, and a number for any other field mustn't. A unit's case matters, since MDa isn't mDa.
- A whole number, a Decimal or a Duration is never rounded, even by a conversion. A float is rounded to the nearest.
- A number that its type can't hold, on either side of 0, is a wrong type that's told it's too large, unless the message gives the type's limits. That goes for `inf` in an Int, a Decimal or a Duration, and for one that has too many decimal places as well.
- A float may be `inf` or `-inf` if its range allows, but never `nan`.
- A type that has an array of no items, or a unit on anything but a bare number, stops the build.
- An unknown field is refused, and so is a Map's key or a Set's item that's given twice. A List may repeat an item.
- A Set's repeated item or a Map's repeated key counts once in any rule about size. One that's refused for some other reason has no value, so it isn't called a repeat. Those count once if they're written alike, and each on its own if it can't be parsed. Layout, quotes, the order of names and how a number is spelled make no difference there, but each field has to have the same overrides in the same order.

### Syntax
- Files are UTF-8, with LF or CR LF but not CR alone, and may have a byte order mark. A comment or a column of notes may hold any bytes. A method, an included file or a table that starts with UTF-16's byte order mark is one syntax problem, at its line 1, and counts as a failed include.
- Outside quotes, a comma with no space after it is refused, since `1,5` could be one number or two. A `#` in the middle of a word doesn't start a comment.
- In quotes, a backslash starts one of `\\`, `\"`, `\n`, `\t` or `\uXXXX`. An optional's text `"none"` needs quotes, and so does a list's item that starts with the word `include`.
- The `=` before a `{` may be left out. An optional of an optional has its value in braces.
- Each comma that has nothing before it is one syntax problem, even in `1,,3`. One that follows a `}` with no partner isn't, since the brace is the mistake. The empty entry keeps its place, and the entries around it are checked, even in a tuple.
- A field's name is in a slip if it's a whole word there, is split by a stray quote or comma, or has run into the value before it, as in `1 minend = 2`. In a record, text with no `=`, such as `end 12 min`, is a slip too.
- An unclosed quote takes in the rest of its line. If an earlier quote on that line runs into other text, as in `a = "x, b = "y"`, it starts there. A brace in that text, or on a line that has a CR alone, is never blamed, and is taken for text if the file has one too many.
- The blocks inside one that's taken as written are taken as written too.

### Files and includes
- A method file that's empty is refused, even if every field has a default. That failure names just the file, as does one for a file that can't be read.
- `include` works in any block, and at the top of a file, unless it names a table. A file can't include itself, even through others, or name an absolute path.
- An include's `..` may undo any step that isn't a link, even one that doesn't exist. If the disk fails when it's asked about a link, the include is refused.
- A grant of single files never reads a file through a link, and doesn't say whether a folder is one. Under such a grant, `include cur/../base` reads the granted `base`.
- Blocks and includes together may nest 100 deep.

### Problems
- A missing field is cited at the line that opens its record, or at line 1. A duplicate is told where the field was first given.
- A record's own rule is cited at the first field that the file gives and that's in one of its false comparisons. If none is known to be false, it's cited by its named constants, as README.md says. A skipped field isn't a constant. If the rule isn't a plain comparison, any field that it mentions will do.
- A problem is printed on one line. A file's name or a number that has a control character in it is shown in quotes, with escapes.
- Problems are sorted by line, with the method file's first, and then the other files' by name.
- A mistake that's made twice on a line is listed twice. One in a file that's included twice is listed once, unless it's then about two different fields.

### Overrides
- The word `override` has to be in lower case and outside quotes. The field's name after it may be in quotes. A field may be called `override`, and is then given as `override = 1`.
- A case's block counts as a record's if all of its values have names, as in `between = { start = 1, end = 2 }`.
- Only records have overrides. In a Map, `override a = 1` is a syntax problem, and so is `override "a" = 1` anywhere outside a record. Each counts as an entry that can't be parsed. A table's heading such as `override name` is an unknown field.

### Tables
- A table that's anywhere but in a List, a Set or an array of records is one include problem, and isn't read. Tuples and optionals aren't records.
- The method file itself is never a table, whatever it's called. A table with no rows adds nothing.
- A row that has more or fewer cells than the headings, a stray or unclosed quote, or a CR alone is one syntax problem, and counts as an entry that can't be parsed. An unclosed quote takes in the rest of the file. Spaces outside a cell's quotes are dropped.
- A cell that isn't UTF-8, and isn't a note, is a syntax problem. If it's a heading, the row of headings can't be parsed.
- The headings are checked even if there are no rows. A column that has no heading or names no field is an unknown field, and that problem's `field` is empty. A second column for a field is a duplicate, a required field of the row's record that has none is missing, a unit that's unknown or doesn't fit is a wrong unit, and a column for a whole record, tuple or collection is a wrong type.
- A heading that names no field doesn't stand in for one. So `name,shfit` has two problems, as a typed row would: the unknown field, and the missing `shift`.
- A second column for a field has its unit checked too, and the first is read.
- A problem in a row has the field and the kind that it would have in a typed row. So a nested record's field that has no column is missing in each row that gives that record.
- A variant may have a column of its own, for the cases that hold nothing, beside those for its other cases. An optional of an optional needs no braces in a table, where `none` is the outer one.
- A table nests as deep as an included file of its rows would. A heading that leads over 100 deep is a syntax problem.
