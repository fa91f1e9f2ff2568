# Notes

## Open questions
- **Can rotating really never change a verdict?** A file holds only so many digits, so writing out a
  rotated molecule rounds it, and any limit on a length can be crossed by that rounding. Here every
  digit is kept, so an exact move or rotation changes nothing, as long as the coordinates stay
  within the limits below. Lengths are also judged to the nearest 0.001 Å, so that a length typed
  exactly at a limit is half of that away from changing sides. Only a length that's within the
  file's own rounding of such a halfway point can still change. With three decimals, H2 at 0.806 Å
  passes along an axis, and is two fragments along a diagonal.
- **Which input format?** The spec names none. Jobs are XYZ files, with the charge, the unpaired
  electrons and the settings on the comment line. Gaussian and ORCA decks aren't read.
- **Should a chemist be able to overrule a mix-up?** Unusual bonds get a wrong suggestion, which is
  an error. H2+ at its real 1.057 Å is said to be in bohr, unless it has `fragments=2`. Cr2 at its
  real length, in bohr, is said to be in angstroms, and no option passes it.
- **Should `--allow-warnings` pass a job in the wrong unit?** It does if the job has only warnings
  and gets no suggestion, as with Ar2 and `fragments=1-2`, in angstroms but declared as bohr. Making a
  short bond or an overbonded atom an error would stop that, and also real molecules like diborane.
- **What's "plausible throughout"?** It's taken strictly: the rescaled geometry has nothing at all
  to report. So a job that's in the wrong unit and also has a misplaced atom gets its findings as
  written, and no suggestion. It also needs more than twice as many well-bonded atoms, so that one
  collision isn't cured by pulling a molecule apart. Requiring that no good bond is lost would be
  stricter, but would miss real mix-ups, where shrinking makes a nearby ion look bonded.
- **What's "overbonded"?** The spec's table has no such limit, so each element has one more column:
  the most atoms that it may be bonded to.

## Rules that must always hold
1. A job never passes unless its electron count minus its unpaired electrons is even and not
   negative, and a count that's possible is never refused.
2. A job with overlapping atoms never passes.
3. Moving or rotating the whole molecule never changes a verdict.
4. Another unit is suggested only when it makes the bond lengths plausible throughout.
5. A finding names the right atoms and their input lines.
6. A job that couldn't be read or checked in full is never called fine.
7. Without `--allow-warnings`, a job never passes with two unbonded atoms closer than 1.200 Å.
8. A job never passes with a number of fragments outside what it states, with or without
   `--allow-warnings`.

## Other rules
- Coordinates run from -1e8 to 1e8, may have an E or D exponent, and are never rounded. One with a
  digit other than 0 past the 400th decimal place is refused.
- An atom's line has exactly four words, so that a stray column is never taken for a coordinate.
- On the comment line, a word with no `=` is part of the title. Every word with one is an option,
  including extended XYZ's `Properties=…`, so that a misspelled option isn't ignored.
- A file with a mistake in its format has its first mistake reported, and none of its jobs checked.
  The other files are still checked.
- If a job has an unknown element, its settings are checked, but not its electrons or its geometry.
- Every overlapping atom is named, but not every pair, and such an atom's own bonds and close
  contacts aren't judged.
- A close contact is reported once, on its earlier atom's line, after that line's other findings
  about the geometry.
- Atoms that overlap are in one fragment, and too few fragments are reported even beside an overlap.
- Of two fragments with as many atoms, the later in the file is the stray one.
- In the table, atomic numbers run from 1 to 118, and radii from 0.1 to 5 Å with at most 3 decimals.
  An element comes before any setting that names it, and nothing may be listed twice.
- A table's settings have to be in UTF-8. Titles and comments needn't be.
