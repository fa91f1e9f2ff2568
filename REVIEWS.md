# Reviews

## 2027-01-07, of 9c6930b
One bug was found. The decks below were run with `--table examples/gaussian.txt`.

### Bug: a stray blank line can lose an atom that has a point in each coordinate
This is a.gjf, whose last line is blank. Line 10 is as a deck made from a PDB file has it, and puts a
second oxygen on top of the first.

    # B3LYP/6-31G*

    Title

    0 1
    O 0.0 0.0 0.1173
    H 0.0 0.7572 -0.4692
    H 0.0 -0.7572 -0.4692

    O(PDBName=O,ResName=HOH,ResNum=2) 0.0 0.0 0.1173

- **The right answer** is a mistake on line 10, and exit code 2. Rule 10 in NOTES.md says that a deck
  never passes with an atom's line left unchecked. Its "one limit" is a coordinate with no point,
  and each of these has one. The same line is refused if line 9 is deleted, and
  `H(Iso=2) 0.0 0.0 0.96` is refused on line 10.
- **The program** prints `a.gjf:1: ok`, and exits with 0.
- **It also passes** with any of these on line 10:
  - `H(Iso=2,Spin=1) 0.0 0.0 0.96`
  - `H 0.0 0.0 0.96 0.417`, pasted with a column of charges
  - `H 0.0 0.0 0.96 H`, with an ONIOM layer
  - `H 0.0 0.0 −0.96`, with a paper's minus sign (U+2212), or an atom with a no-break space

### For the owner to decide
Each of these exits with 0, and could cost a place in the queue. None breaks a written rule.
Gaussian isn't on hand, so what it does with them wasn't tried.
1. **A mistyped `--Link1--` hides a later step.** Water, and then a `Geom=Check` step with the
   impossible `1 1`, gets one `ok` if the line between is `-Link1-`, `--Link2--` or
   `--Link1-- step 2`, ends in a no-break space, or is missing. Should a skipped line that begins
   with `#` or `%` be a mistake?
2. **One good method and basis hide a typo in another.** `# CCSD(T)/cc-pVQZZ//B3LYP/6-31G*` and
   `# B3LPY/6-31G*//PM6` pass. Should each side of `//` need its own?
3. **A unit can be ignored.** Water in angstroms passes with `Unit=AU`, `Units=Bohrs`,
   `Units=Deg,AU`, or `#Units=AU` on the route's second line.
4. **A comment's `fragments` can be ignored.** Two merged waters fail with `! fragments=2`, but pass
   with `! fragments = 2`, which XYZ refuses, and with `!!fragments=2` or `! dimer,fragments=2`.
5. **A line that only looks blank counts as blank.** A deck passes with a no-break or a zero-width
   space on each blank line, as when it's copied from a web page.
6. **A charge line after `Geom=AllCheck` is skipped.** A step that still has its title and `1 1`
   passes with its source's `0 1`.
7. **Checkpoints and basis sets are taken on trust.** A step passes though its source has `%NoSave`.
   So does `ChkBasis` in a first job, and water with a `Gen` basis for hydrogen alone.
8. **A job of only ghosts passes,** with `0 1` or `-2 1`. This is the open question in NOTES.md.
9. **A wrong unit can pass with no warning** if it leaves no flaw, as Cr2 at 3.173 bohr does when
   it's read as angstroms.

The limits that the owner has already accepted are as README.md gives them: `H 0 0 0.96` is lost
after a stray blank line, too many `fragments` hide a stray atom or a wrong unit, and a rounded
rotation can tip H2 at 0.806 Å.

### What else was tried
- 2,500 random molecules with ghosts, wrong units and lengths on the limits, each as XYZ and as a
  deck with a later step, against a new model in exact fractions. The verdicts, suggested units,
  overlapping atoms and atoms' names and lines all agreed.
- 12,000 damaged or cut-short jobs and tables, and extreme charges and coordinates. None panicked.
- CR LF, CR and UTF-16 files, a link, a pipe, a folder, a file named twice and a full output.
- Size: 10,000 atoms took 1 to 3 s, in the right unit or a wrong one, and 30,000 took 10 s. A 56 MB
  file of 10,000 jobs took 4 s and 1 GB.

## 2027-01-07, second review, of f298e56
One small bug was found, and it can't make a bad job pass. The bug above is still there, and is the
worse of the two. The decks were run with `--table examples/gaussian.txt`.

### Bug: a route of several lines can have a later mistake reported before its first
This is a.gjf, whose last line is blank:

    # B3LYP/6-31G* Units
    Opt=(Tight

    Title

    0 1
    O 0.0 0.0 0.1173
    H 0.0 0.7572 -0.4692
    H 0.0 -0.7572 -0.4692

- **The right answer** is `a.gjf:1: Units needs an option, as in Units=AU`, which it gives once the
  parenthesis is closed. NOTES.md says that a file "has its first mistake reported".
- **The program** prints `a.gjf:2: the route's parentheses don't match`. The exit code, 2, is right.
- **It also happens** when an atom on a later line of the route follows a bare `Units` or an open
  parenthesis. And a step's missing source, which belongs to the route's first line, is passed over
  for any of those three mistakes on a later line of the route.

### For the owner to decide
These are new, and break no written rule. The first six exit with 0. Gaussian wasn't tried.
1. **A later step can be checked with the wrong molecule.** Water has `%chk=w`, then OH has
   `%chk=./w`, and then a step has `%chk=w`, `Geom=Check` and `0 1`. All three get `ok`, though the
   file now holds OH, for which `0 1` is impossible. README.md says that `w` isn't `./w`, but not
   that an older job is then taken as the source. It's the same if OH has `%chk="w"`, `%chk w` or
   `%mem=1GB %chk=w`, or has its `%chk=w` just below the route. Should `./` be dropped, and those
   lines be mistakes?
2. **A second geometry isn't always refused,** though README.md lists QST2's as a mistake. With
   `Opt=QST2`, a second water with `0 2` and colliding atoms passes if it's a Z-matrix, or if each x
   is written `0`. This follows from the accepted limit on skipped lines.
3. **An option switches off a setting's limits.** With `setting job nmr closed-shell` in the table,
   a doublet fails with `NMR`, and passes with `NMR=GIAO`.
4. **Commenting out a line leaves its `fragments` in force.** Water in bohr passes as three atoms if
   `! 0 1 ! fragments=3` is left above its new charge line.
5. **Joining two files can hide a step.** If the second begins with a byte order mark and
   `--Link1--`, its `Geom=Check` step is skipped, even with the impossible `1 1` for water. This is
   like the first case of the review above, but nothing looks mistyped.
6. **A file that's cut short in its last line can pass.** The water above passes as XYZ with its
   last `-0.4692` cut to `-0`. A table that's cut after `setting method rhf` loses `closed-shell`,
   and passes a triplet. Should a missing line end be a mistake?
7. **A failed step may not be named.** If a `Geom=AllCheck` step's basis doesn't cover an atom, the
   report has the source's `ok`, and an error on the source's atom. No line points to the step.
8. **Two more real molecules fail with examples/table.txt,** even with `--allow-warnings`: H3+ at
   0.873 Å and HeH+ at 0.774 Å have stray fragments. Mg2 at 3.89 Å is told to use bohr.

### What else was tried
- 3,000 random decks with 9,102 jobs, each deck with its own random table, against a new model of
  the report. They had chains of checkpoints, ghosts, routes of several lines and settings with
  limits. The exit codes, the order by line and every finding's words agreed, but overlaps were
  compared only by their atoms, and mix-ups by their line and unit.
- About 4,000 files with no ghost, most of them damaged, in the build from before the ticket
  (7105f51), today's build and today's release. All three gave the same output, as the ticket asks.
- About 6,000 decks with two mistakes each, which found the bug.
- File names that aren't UTF-8 or hold a line break, byte order marks, joined files, every cut of a
  deck and of an XYZ job, odd options on the command line, closed outputs, huge exponents, near
  misses of `-Bq`, 15 real diatomics in two units, and README.md's ways to pass H2+ and Cr2.
- Size, in the release: 10,000 atoms took 1 to 3 s with 19 digits, in wrong units or all in one
  place, and 15 s with 20 later steps. 10,000 jobs with a table of 3,000 settings took 2 s. A
  trajectory of 5,000 frames of 99 atoms took 2 s and 520 MB.
