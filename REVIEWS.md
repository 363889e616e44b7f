# Reviews

## 2027-01-07, at becbebf
**Tried,** through the demo and through records of other shapes: overrides in each kind of block, and through 97 levels of includes; the edges of ranges and conversions; odd numbers and text; tables as spreadsheets save them; files that are cut short, included twice or reached through links; and 200,000 rows, overrides, includes or mistakes, each of which took under a second. 3,000 drawn studies agreed with their edited files. Of 9,000 damaged copies, none caused a panic, cited a line that doesn't exist, or failed to load back once written. No value got past its field's range or unit.

Below, the record is the demo's, `base` is the file in TICKET.md, and the method file is `m` unless it's named. ⏎ separates lines.

### Bugs, worst first
1. **Through a linked folder, `include ../NAME` loads the wrong file, with no warning.**
   - Input: the granted folder has `base` (5 ppm), `v2/base` (the same, with 2 ppm), and `v2/study/m`, which is `include ../base`. `cur` is a link to `v2/study`, as made by `ln -s v2/study cur`. Run `tmp/demo FOLDER cur/m`, or load a file that says `include cur/m`.
   - Right answer: 2 ppm. README.md says that NAME is relative to the file that says it, and `cat cur/../base` shows 2 ppm. `tmp/demo FOLDER v2/study/m`, which is the very same file, gives 2 ppm.
   - It did: load with `precursor_tolerance = 5 ppm`, and exit with 0. If the top folder has no file of that name, it says "no such file or folder" of an include that exists.
2. **A field that's on a line with a slip is called missing, and rules are judged without it.**
   - Input: `base` with `retention = { start = 1 min,end = 12 min }`, or with that comma left out.
   - Right answer: just the syntax problem at line 5. The file gives `end`, and rule 9 says that what a problem says about my file is true. NOTES.md also has no field called missing in a block where an entry's name can't be read.
   - It did: report that, and also `m:5: retention.end: is missing`. Likewise, `{ name = [M+H]+,shift = 1.007276 Da }` is told that `shift` is missing.
   - It can blame a line that's right. `include base` ⏎ `override min_charge = 3` ⏎ `override name = X,override max_charge = 4` has one mistake, on line 3, but also gets ``m:2: min_charge: must meet `min_charge <= max_charge`, but min_charge is 3 and max_charge is 2``.
3. **A UTF-16 file from Windows is told that its lines end with CR alone.**
   - Input: `base` saved as UTF-16 with a byte order mark and CR LF, as Notepad's "Unicode" does. Or `include base` ⏎ `override adducts = { include a.tsv }`, where a.tsv is `name<tab>shift (Da)` ⏎ `[M+H]+<tab>1.007`, saved in that way, as Excel's "Unicode Text" does.
   - Right answer: a refusal that says the file isn't UTF-8, as the same method gets with LF alone. Its lines do end with CR LF, so rule 9 is broken, and nothing tells the chemist what to change.
   - It did: print `lines have to end with LF or CR LF, and not CR alone` for each of the method's seven lines, and as the table's only problem. Neither report mentions the encoding.

### For the owner to decide
README.md or NOTES.md describes each of these. I tried them, and they could hurt a user.
- **In a Map, `override` silently makes a new key.** In a `Map<Text, Ppm>`, `PC = 5 ppm` ⏎ `override PC = 3 ppm` loads with PC still at 5 ppm, beside a key `override PC`. A chemist can't tell a Map's block from a record's. Should it override, or be refused?
- **`#` means different things, and none of them warns.** `name = Plate #3` loads as `Plate`. In a table, the row `#[M+Na]+,22.9` isn't commented out, and loads as an adduct. The headings `#charge,name,shift (Da)` make notes of the charges, so a charge of 2 loads as 1.
- **An override can't mend a bad base.** A base with 80 ppm, or with a window that starts after it ends, is refused even if the study replaces that setting. Yet a range that's declared on the record isn't applied to a replaced field, so `{ start = -5 min, override start = 1 min, end = 12 min }` loads.
- **A study's mistake can be cited in a shared file.** If an included file has `min_charge = 2`, and the study says `override max_charge = 1`, the only problem is at the included file's line. Mending it there would change every study.
- **A rule can be cited at a line that's right.** With constants of 1 and 30 min in `min_time <= start < end <= max_time`, `start = 2 min` ⏎ `end = 40 min` is cited at `start`. And a misspelled `include`, followed by `override min_charge = 3`, gets a broken rule too, though the file that was meant may raise `max_charge`.
- **A skipped field doesn't load back,** though SPEC.md makes no exception. One that held 2 was written with no warning, and loaded as its default of 7.
- **Includes have no limit unless the caller passes `max_bytes`.** 23 tiny files, each but the last of which includes the next twice, took 34 s, and each further file doubles that.

## 2027-01-07, at 40a360b
**Tried,** where the review above didn't: one misplaced brace or quote in files of several layouts; refined and distinct types, units on them, and types with private fields or from another module; conditions that would overflow, divide by 0 or index an empty list; bounds that are Durations, Decimals, hex or constants; names such as `./m` and `study//m`; a pipe, a folder and a link to a file; and numbers of 900,000 digits and 200,000 unpaired braces, each of which took under 2 s. Nothing panicked, and no value got past its range or unit. All four bugs are in the report on a file that's rightly refused.

The code hasn't changed, so the three bugs above are still open. `base`, `m` and ⏎ are as above, and · is a space at the start of a line.

### Bugs, worst first
1. **One extra or missing brace is blamed on a block that's right, if that block is wrapped over two lines.**
   - Input: `base` with line 5 wrapped as `retention = { start = 1 min,` ⏎ `··············end = 12 min }`, which loads. Then add one `}` to the end of the last line, which is now line 8.
   - Right answer: one problem, the extra `}` at line 8. Lines 1 to 7 are right, and rule 9 says that every problem is real.
   - It did: give five problems, all false, and none about the brace on line 8. They're `m:6: this } has no { to close`, that `max_charge` and `adducts` are missing, and that neither is a field of `retention`. A chemist who does as told deletes a brace that's needed.
   - The values that it misplaces go unchecked, against rule 3. `include base` ⏎ `override retention = { start = 1 min,` ⏎ `··end = 12 min }` ⏎ `override max_charge = 9 }` blames the brace on line 3, and isn't told that 9 is out of range.
   - A missing brace does it too, if the wrapped line isn't indented. `include base` ⏎ `override retention = { start = 1 min,` ⏎ `end = 12 min }` ⏎ `override adducts = { { name = A, shift = 1 Da }` gets the real problem at line 4, and four false ones at lines 2 and 3.
2. **A rule on a refined record is cited at line 1 of the method file, wherever the value is.**
   - Input: add `type Strict = Method where it.max_charge <= 3` to the demo, and load a `Strict`. `site` is `include base` ⏎ `override max_charge = 4`, and `m` is `# My study` ⏎ `include site`.
   - Right answer: a problem for `max_charge` at `site:2`. SPEC.md has the line of every unmet rule named, and NOTES.md has a record's rule cited at the field in its false comparison, at its last override.
   - It did: print ``m:1: must meet `it.max_charge <= 3`, but it.max_charge is 4``. That's a comment in another file, and the problem's `field` is empty. Likewise, a field `w: Window where it.end <= 30` is cited at the line that opens its block, and not at `end`.
3. **An unclosed quote makes the braces on its line "never closed".**
   - Input: `include base` ⏎ `override adducts = { { name = "A, shift = 1 Da } }`. A stray quote, as in `name = 5" A`, does the same.
   - Right answer: just the problem with the quote. Both braces are closed on that line, so rule 9 is broken.
   - It did: report that, then `m:2: this { is never closed` twice, and that `shift` is missing. The last of those is like bug 2 above.
   - A slip in a tuple also gets a false problem. In an `(Int, Int, Ppm)`, `{ 1,2, 5 ppm }` is told of its comma, and also that `5 ppm` should be a whole number.
4. **A second entry in a variant hides the problems in its value.**
   - Input: give `Adduct` a `tolerance` of the type `relative(Rel) | absolute(Millidaltons)`, where `Rel` is `Ppm where 0 < it <= 50`. Include a table whose columns `tolerance.relative` and `tolerance.absolute` have `80 ppm` and `3 ppm` in one row. Or type `{ relative = 80 ppm, comment = x }` for a field of that type.
   - Right answer: the extra entry, and also that 80 ppm is out of range. None of rule 3's limits covers this, and a record's duplicate does have its value checked.
   - It did: report only the extra entry. The 80 ppm is reported on the next load, once that's removed.

### For the owner to decide
Each of these fits README.md or NOTES.md. I tried them, and they could hurt a user.
- **An included file that's been emptied loads with no warning,** though an empty method file is refused. With `include base` ⏎ `include site`, cutting `site` to 0 bytes took the tolerance from its override of 3 ppm back to 5 ppm.
- **A column of notes can swallow data in a table that's edited by hand.** Under `name,shift (Da),# source`, two rows in a row whose note is a ditto mark, `"`, load as one, and the second adduct is lost. The row `[M+Na]+,22,989221`, with a decimal comma and no note, loads with a shift of 22 Da.
- **A link to a method file takes its includes from beside the link.** If `latest` links to `study/in`, which says `include base`, it loads the top folder's 5 ppm, while `study/in` loads 2 ppm. Settle this along with the first review's bug 1.
- **Two files that each include the base can't be combined,** and the report doesn't say why. Each field gets a problem such as `base:1: name: is already given at base:1`, and neither `include` is cited.
