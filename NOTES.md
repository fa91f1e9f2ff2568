# Notes

## Rules that must always hold
1. A job never passes unless its electron count minus its unpaired electrons is even and not
   negative, and a count that's possible is never refused. A ghost brings no electrons.
2. A job never passes with overlapping atoms. Without `--allow-warnings`, it never passes with two
   unbonded atoms closer than 1.200 Å either.
3. A job never passes with a number of fragments outside what it states, with or without
   `--allow-warnings`.
4. Turning an atom into a ghost never hides a fault in the geometry, or adds one.
5. Moving or rotating the whole molecule never changes a verdict, if the motion is exact.
6. Another unit is suggested only when it makes the bond lengths plausible throughout: it
   leaves none of the four flaws, and more than twice as many well-bonded atoms.
7. A finding names the right atoms and the file's own lines, also for atoms that come from an
   earlier step.
8. A job that couldn't be read or checked in full is never called fine. So a deck never passes with
   an atom or a step left unchecked, beyond README.md's limits.
9. A deck's job gets the same verdict as the XYZ job with its atoms, options and settings, unless
   its route, or a side of its `//`, lacks a method or a basis.
10. Of a file's mistakes, the one on the earliest line is reported. A missing source is on its
    route's first line, even if a `%chk` that would name it is misplaced further down. On one line
    of a route, the order is an atom, a parenthesis, `Units`, a `%chk`, and then the source.

## Other rules
### Atoms and XYZ files
- Coordinates run from -1e8 to 1e8, may have an E or D exponent, and are never rounded. One with a
  digit other than 0 past the 400th decimal place is refused.
- An atom's line has exactly four words, apart from a deck's freeze code, so that a stray column is
  never taken for a coordinate.
- On XYZ's comment line, a word with no `=` is part of the title. Every word with one is an option,
  including extended XYZ's `Properties=…`, so that a misspelled option isn't ignored.

### Decks
- A deck's lines may be indented. A line of the route that reads as an atom is a mistake. A line
  that begins with `%` never reads as one, and if a name's parenthesis is left open, the name is the
  line's first word.
- `--Link1--` never stands in for a blank line, and needs a job on each side. A comment on that line
  belongs to the job that it begins, and one among the skipped lines to the job before them.
- A route's parentheses have to match, since an open one would hide the keywords after it. A route
  may name several settings of one kind, and each is checked once.
- The slashes of a `//` are side by side on one line. A route may have any number of sides, and an
  empty one lacks both a method and a basis. Other keywords hold for the whole job, on any side.
- If a job has two `%chk` or two `%oldchk` lines, the later one counts. `./` alone is an empty name,
  and an empty name isn't `.chk`. A source that isn't found is quoted as it was written.
- A word is a `%chk` or a `%oldchk` unless a letter or a digit comes next, so `%chk:w` is one with no
  `=`, as is `%chk w=1`. Commas separate words on a `%` line, so `%mem=1GB,%chk=w` is a mistake.

### The table and encodings
- In the table, atomic numbers run from 1 to 118, and radii from 0.1 to 5 Å with at most 3 decimals.
  An element comes before any setting that names it, and nothing may be listed twice.
- A table's settings and a source's name have to be in UTF-8. Titles and comments needn't be.

### Findings
- If a job has an unknown element, its settings are checked, but not its electrons or its geometry.
- An unknown element with `-Bq` is quoted just as it was written, even with a deck's digits, as in
  `Xx4-bq`. Nothing may follow `-Bq`, so `O-Bq4` is unknown too.
- The formula in an impossible electron count leaves out the ghosts. If there's nothing else, it's
  "a job of only ghosts".
- Every overlapping atom is named, but not every pair, and such an atom's own bonds and close
  contacts aren't judged. Atoms that overlap are in one fragment, and too few fragments are reported
  even beside an overlap.
- A close contact is reported once, on its earlier atom's line, after that line's other findings
  about the geometry.
- Of two fragments with as many atoms, the later in the file is the stray one.
