# Reviews

## 2027-01-07, of 9c6930b
One bug was found. The decks below were run with `--table examples/gaussian.txt`.

### Bug: a stray blank line can lose an atom that has a point in each coordinate
This is a.gjf, whose last line is blank. Line 10 is as a deck made from a PDB file has it, and puts a
second oxygen on top of the first.

    # B3LYP/6-31G*

    Title

    0 1
    O 0.0 0.0 0.1173
    H 0.0 0.7572 -0.4692
    H 0.0 -0.7572 -0.4692

    O(PDBName=O,ResName=HOH,ResNum=2) 0.0 0.0 0.1173

- **The right answer** is a mistake on line 10, and exit code 2. Rule 10 in NOTES.md says that a deck
  never passes with an atom's line left unchecked. Its "one limit" is a coordinate with no point,
  and each of these has one. The same line is refused if line 9 is deleted, and
  `H(Iso=2) 0.0 0.0 0.96` is refused on line 10.
- **The program** prints `a.gjf:1: ok`, and exits with 0.
- **It also passes** with any of these on line 10:
  - `H(Iso=2,Spin=1) 0.0 0.0 0.96`
  - `H 0.0 0.0 0.96 0.417`, pasted with a column of charges
  - `H 0.0 0.0 0.96 H`, with an ONIOM layer
  - `H 0.0 0.0 −0.96`, with a paper's minus sign (U+2212), or an atom with a no-break space

### For the owner to decide
Each of these exits with 0, and could cost a place in the queue. None breaks a written rule.
Gaussian isn't on hand, so what it does with them wasn't tried.
1. **A mistyped `--Link1--` hides a later step.** Water, and then a `Geom=Check` step with the
   impossible `1 1`, gets one `ok` if the line between is `-Link1-`, `--Link2--` or
   `--Link1-- step 2`, ends in a no-break space, or is missing. Should a skipped line that begins
   with `#` or `%` be a mistake?
2. **One good method and basis hide a typo in another.** `# CCSD(T)/cc-pVQZZ//B3LYP/6-31G*` and
   `# B3LPY/6-31G*//PM6` pass. Should each side of `//` need its own?
3. **A unit can be ignored.** Water in angstroms passes with `Unit=AU`, `Units=Bohrs`,
   `Units=Deg,AU`, or `#Units=AU` on the route's second line.
4. **A comment's `fragments` can be ignored.** Two merged waters fail with `! fragments=2`, but pass
   with `! fragments = 2`, which XYZ refuses, and with `!!fragments=2` or `! dimer,fragments=2`.
5. **A line that only looks blank counts as blank.** A deck passes with a no-break or a zero-width
   space on each blank line, as when it's copied from a web page.
6. **A charge line after `Geom=AllCheck` is skipped.** A step that still has its title and `1 1`
   passes with its source's `0 1`.
7. **Checkpoints and basis sets are taken on trust.** A step passes though its source has `%NoSave`.
   So does `ChkBasis` in a first job, and water with a `Gen` basis for hydrogen alone.
8. **A job of only ghosts passes,** with `0 1` or `-2 1`. This is the open question in NOTES.md.
9. **A wrong unit can pass with no warning** if it leaves no flaw, as Cr2 at 3.173 bohr does when
   it's read as angstroms.

The limits that the owner has already accepted are as README.md gives them: `H 0 0 0.96` is lost
after a stray blank line, too many `fragments` hide a stray atom or a wrong unit, and a rounded
rotation can tip H2 at 0.806 Å.

### What else was tried
- 2,500 random molecules with ghosts, wrong units and lengths on the limits, each as XYZ and as a
  deck with a later step, against a new model in exact fractions. The verdicts, suggested units,
  overlapping atoms and atoms' names and lines all agreed.
- 12,000 damaged or cut-short jobs and tables, and extreme charges and coordinates. None panicked.
- CR LF, CR and UTF-16 files, a link, a pipe, a folder, a file named twice and a full output.
- Size: 10,000 atoms took 1 to 3 s, in the right unit or a wrong one, and 30,000 took 10 s. A 56 MB
  file of 10,000 jobs took 4 s and 1 GB.
