# molcheck

Checks quantum chemistry jobs for impossible electron counts, colliding atoms and mistaken length
units, before they spend days in a queue.

Build it with `stet release -o out/molcheck`, and give it a table and some job files:

    $ out/molcheck --table examples/table.txt examples/*.xyz
    examples/methanol.xyz:2: error: unit mix-up: the coordinates are read as angstrom, but every bond is plausible with units=bohr: C1 (line 3) and O2 (line 4) would be 1.420 Å apart, not 2.684 Å
    examples/mistakes.xyz:2: error: impossible electron count: CH3 with charge 0 has 9 electrons, so unpaired must be odd, not 0
    examples/mistakes.xyz:6: error: stray fragment: nothing else is bonded to H4 (line 6), and the job has 2 fragments where fragments=1 is expected
    examples/mistakes.xyz:10: warning: overbonded atom: H1 (line 10) has 2 bonds where the table allows 1, to I2 (line 11), I3 (line 12)
    examples/mistakes.xyz:11: error: overlap: I2 (line 11) and I3 (line 12) are 0.000 Å apart, and a bond between them is usually 2.780 Å
    examples/mistakes.xyz:11: error: unavailable setting: basis=6-31g* doesn't cover I2 (line 11), I3 (line 12)
    examples/water.xyz:1: ok

It exits with 0 if every job passes, 1 if one doesn't, and 2 if a file can't be read, so it can go
before `&& sbatch …`. A warning fails a job too, unless you pass `--allow-warnings`. A thousand
atoms take a moment and 10,000 take a few seconds, since time grows with the square. A file that's
contrived to have millions of pairs exactly on the edge of a limit takes about a minute.

A byte order mark is ignored at the start of any line, in a job file or a table, so files can be
joined.

## XYZ jobs
A file is read as XYZ, unless it's a [Gaussian deck](#gaussian-decks). It may hold several jobs,
each with its options on the comment line. Other formats, such as ORCA's, aren't read.

    3
    Water charge=0 unpaired=0 method=b3lyp basis=def2-svp
    O  0.0000   0.0000   0.1173
    H  0.0000   0.7572  -0.4692
    H  0.0000  -0.7572  -0.4692

| Option | Meaning |
|-|-|
| `charge` | Required. |
| `unpaired` | Required. The number of unpaired electrons, which is the multiplicity minus 1. |
| `units` | `angstrom` (the default), `bohr`, `nm` or `pm`. |
| `fragments` | Exactly how many separate pieces the job has. The default is 1. A scan that breaks a bond can give a range, as in `fragments=1-2`, which includes both ends. An ion within bonding distance is part of its neighbor's piece. |
| any other `KIND=NAME` | A calculation setting, which has to be in the table. |

An atom is an element's symbol or atomic number, and three coordinates. Case doesn't matter. It may
be a [ghost](#ghost-atoms).

## Gaussian decks
A file whose name ends in `.gjf` or `.com` is read as a deck. This is
[examples/water.gjf](examples/water.gjf), whose last line is blank:

    %chk=water.chk
    #P B3LYP/6-31G(d,p) Opt

    Water

    0 1
    O  0.0000   0.0000   0.1173
    H  0.0000   0.7572  -0.4692
    H  0.0000  -0.7572  -0.4692

    --Link1--
    %chk=water.chk
    #P UB3LYP/Def2SVP Geom=Check

    The cation

    1 2  ! a doublet

It's checked against a table that has Gaussian's spellings:

    $ out/molcheck --table examples/gaussian.txt examples/water.gjf
    examples/water.gjf:2: ok
    examples/water.gjf:13: ok

A job has these parts:
1. Any `%` lines and blank lines.
2. The route, from a line that begins with `#` to a blank line.
3. The title, of one or more lines, and a blank line.
4. The charge and the multiplicity, which is `unpaired` plus 1.
5. The atoms, and a blank line, even at the file's end.

The rest is skipped, until a `--Link1--` line begins another job. But a skipped line that *reads as
an atom* is a mistake, so that a stray blank line doesn't lose it. Such a line has a name, perhaps a
freeze code, and three numbers with points, whatever words follow them. The name includes anything
in its parentheses, and isn't a number with a point, so point charges pass. For this rule alone, `−`
and `–` count as minus signs, and a no-break space (U+00A0) as a space. A skipped line that begins
with `#` or `%` is a mistake too, so that a mistyped or missing `--Link1--` doesn't lose a step.

- **Lines.** Case matters only in checkpoint names. `!` begins a comment, and a line with only a
  comment is passed over, and isn't blank. A comment's word `fragments=…` works as in XYZ, for its
  job. Commas count as spaces on charge and atom lines. An atom is as in XYZ, but digits after its
  symbol (`C12`) and a freeze code (`0` or `-1`) before its coordinates are ignored.
- **The route.** Spaces, commas and slashes separate keywords, except inside parentheses. Options
  are written `Units=AU`, `Units(AU)` or `Units=(AU,Deg)`. Lengths are angstroms, unless `Units` has
  `AU` or `Bohr`, and `Units` without an option is a mistake.
- **Settings.** A keyword that's the whole name of a setting in the table asks for it, in every kind
  with that name. Other keywords are ignored. So that a typo fails, it's an error if the table has a
  `method` and the route names none, and likewise for `basis`. A `//` outside parentheses divides
  the route into sides, as in `CCSD(T)/cc-pVQZ//B3LYP/6-31G*`, and each side needs its own.
- **Later steps.** A job whose `Geom` has `Check` or `Checkpoint` lists no atoms. Its source is the
  latest earlier job in the file whose `%chk` is this job's `%oldchk`, or, without one, this job's
  `%chk`. It's checked in full with the source's atoms, their lines and their unit, and with the
  source's `fragments` unless it gives its own. `AllCheck` or `AllCheckpoint` also drops parts 3 to
  5, and uses the source's charge line.
- **Checkpoint names.** A `%chk` or `%oldchk` name is read with `.chk` added if it has no point,
  leaving aside its folders (up to the last `/` or `\`). So `w` is `w.chk`, but `w.1` isn't
  `w.1.chk`. Any `./` at its start is dropped, and it may have spaces. An empty name is no source.
  A `%chk` or `%oldchk` is a mistake if it has no `=`, shares its line with another word that begins
  with `%`, or is in the route.
- **The report.** `ok`, and findings about settings that name no atom, are on the route's first
  line. Other findings that name no atom, and a unit mix-up, are on the charge line.

## Ghost atoms
A ghost puts an element's basis functions where there's no atom. In either format, write `-Bq`, in
any case, after whatever names the element: `O-Bq`, `8-bq`, or in a deck `O4-Bq`. This is
[examples/ghosts.gjf](examples/ghosts.gjf), whose last line is blank:

    #P B3LYP/Def2SVP

    Water, with its partner as ghosts

    0 1  ! fragments=2
    O      0.000   0.000   0.000
    H      0.960   0.000   0.000
    H     -0.240   0.930   0.000
    O-Bq   2.910   0.000   0.000
    H-Bq   3.250  -0.470   0.760
    H-Bq   3.250  -0.470  -0.760

- **Electrons.** A ghost brings none, so give the charge and the multiplicity of the real atoms.
- **Geometry.** A ghost counts as its element for bonds, overlaps, close contacts, fragments and
  unit mix-ups. So one water beside a ghost water has `fragments=2`.
- **Settings.** One that covers only some elements has to cover a ghost's.
- **Later steps** take their source's ghosts along.
- **The report.** Ghosts are numbered with the other atoms, and named as in `O4-Bq (line 9)`.

## The table
[examples/table.txt](examples/table.txt) covers H to Xe. Change it to suit your cluster.

    # symbol, atomic number, covalent radius in Å, and the most atoms that it may be bonded to
    element H 1 0.31 1
    element O 8 0.66 3

    # kind, name, and any limits: closed-shell, or the elements and ranges that it covers
    setting method rhf closed-shell
    setting basis  6-31g* H-O

A table is refused if a setting's kind is `charge`, `unpaired`, `units` or `fragments`, in any case,
or has an `=` in it.

For decks, list each name as you write it in a route, as
[examples/gaussian.txt](examples/gaussian.txt) does:

    setting method  b3lyp
    setting method  ub3lyp
    setting method  pbe1pbe
    setting basis   6-31g*
    setting basis   6-31g(d)
    setting basis   6-31g(d,p)
    setting basis   def2svp
    setting basis   gen

    # A method that brings its own basis is listed as both.
    setting method  pm6
    setting basis   pm6

## What it finds
Two atoms are bonded if they're no farther apart than 130% of the sum of their radii. An atom
is well bonded if it has a bond, and no overlap, short bond or excess of bonds. The *four flaws*
are overlaps, short bonds, overbonded atoms and stray fragments.

| Finding | When | |
|-|-|-|
| impossible electron count | The electrons minus the unpaired ones are odd or negative. | error |
| overlap | Two atoms are closer than 60% of the sum of their radii. | error |
| short bond | They're closer than 70% of it. | warning |
| overbonded atom | An atom has more bonds than the table allows. | warning |
| stray fragment | There are more fragments than `fragments` allows. The smallest are named. | error |
| too few fragments | There are fewer than it allows, as when two molecules have merged. | error |
| close contact | Two atoms that aren't bonded are closer than 1.200 Å, in one fragment or in two. | warning |
| unit mix-up | The geometry has one of the four flaws, and in another unit it has none of them, and more than twice as many well-bonded atoms. This replaces the other findings about the geometry. | error |
| unavailable setting | It isn't in the table, doesn't cover an atom, or needs a closed shell. Or a deck's route, or a side of its `//`, has no method or no basis from the table. | error |
| an unknown element | It isn't in the table. | error |

## Limits
- **Lengths are judged to 0.001 Å,** and only an exact move or rotation is promised to keep a
  verdict. Writing out a rotated molecule rounds its coordinates, which can tip a length that's on
  the very edge of a limit. With three decimals, H2 at 0.806 Å passes along an axis, and is two
  fragments along a diagonal.
- **A unit is suggested only if it cures all four flaws.** A job that's in the wrong unit and also
  has a misplaced atom gets its findings as written. Close contacts and too few fragments have no
  say, so a job can still get those in the suggested unit. If a job in the wrong unit gets only
  warnings, `--allow-warnings` passes it. If it has no flaw, as with Cr2 in bohr, it just passes.
- **No option overrules a mix-up,** and an unusual bond can get a wrong one.
  - To pass H2+ at 1.057 Å, give it `fragments=2`, and use `--allow-warnings` for its close contact.
  - To pass Cr2 at 1.679 Å, write it in angstroms and not in bohr, and use `--allow-warnings` for
    its short bond.
  - With examples/table.txt, H3+ and HeH+ have stray fragments, and Mg2 is told to use bohr.
- **A count of fragments that's too high, or a range, can hide a stray atom or a wrong unit.** Na+
  on water is one fragment, so with `fragments=2` it passes with a hydrogen adrift. Water in bohr
  passes as three atoms with `fragments=3` or `fragments=1-3`. A range can also hide two molecules
  that have merged.
- **A comment's `fragments` has to be a whole word.** `! fragments = 2`, `!!fragments=2` and
  `! dimer,fragments=2` are ignored. One on a line that's been commented out still counts.
- **A job of only ghosts passes** if nothing else is wrong, as with `0 1`.
- **A file that's cut short in its last line can pass,** if it's XYZ or a table, and what's left can
  be read.
- **A deck in any other layout is a mistake in the file's format.** That includes a Z-matrix, a
  multiplicity of 0, a charge for each fragment, ONIOM layers, and a later step with no source. An
  atom such as `C(Iso=13)`, `Xx-Bq` or a bare `Bq` is an unknown element. But a line that only looks
  blank, with a no-break or a zero-width space, counts as blank.
- **Checkpoint files aren't opened.** A later step's source has to be in the same deck, with its
  folders and quotes written the same way, apart from a `./` at the start. So if a job overwrites `w`
  as `"w"` or `a/../w`, or misspells `%chk` itself, a step on `w` is checked with the older molecule.
  A step is checked with its source's atoms as they were written, and not as an optimization will
  leave them. `%NoSave` and `ChkBasis` are taken on trust.
- **A failed step may not be named.** Its findings about atoms are on its source's lines, and with
  `AllCheck` so are those about its charge.
- **A deck's skipped lines aren't checked,** so nor is a `Gen` basis, or a charge line that's left
  after `Geom=AllCheck`. A title is free text, and is never taken for atoms or a step.
  - An atom there is noticed only if it reads as one. After a stray blank line, `H 0.0 0.0 0.96` is
    a mistake, but `H 0 0 0.96` and `H (Iso=2) 0.0 0.0 0.96` are lost. So a second geometry, as for
    QST2, passes unchecked if it's a Z-matrix or is written like those.
  - A step there is noticed only by a line that begins with `#` or `%`, after any plain spaces or
    tabs.
- **Keywords aren't expanded.** `UB3LYP` isn't `B3LYP`, and `6-31G*` isn't `6-31G(d)`. A short form
  such as `Unit=AU` is ignored, and so is a typo in anything but the method or the basis. So are the
  units in `Units=Bohrs`, `Units=Deg,AU`, and `#Units=AU` on a route's later line. `NMR=GIAO` isn't
  the setting `nmr`, so it escapes that setting's limits. A mix-up names its unit as XYZ does, so
  for `units=nm` or `units=pm`, convert the deck's coordinates.

## What's proved, and what's tested
The proofs cover a job and a table as they were read, and not what a deck's reader skips. It skips a
keyword that isn't in the table, so `B3LYP/6-31G* Typo` can pass. These are proved:
- **The verdict.** A job passes exactly when its elements are known, its electron count is possible,
  its settings are available, and its geometry has none of the four flaws, no close contact and not
  too few fragments. `--allow-warnings` lets off only short bonds, overbonded atoms and close
  contacts, and only if there's no unit mix-up.
- **Fragments.** With or without `--allow-warnings`, a job that passes has as many fragments as it
  states, or a number within its range.
- **Room.** Without `--allow-warnings`, every two atoms in a job that passes have a plausible bond,
  or are at least 1.200 Å apart.
- **Electrons.** If the elements are known, the count is reported exactly when the electrons minus
  the unpaired ones are odd or negative. Ghosts bring none.
- **Ghosts.** Turning any of a job's atoms into ghosts changes neither whether it has a finding about
  its geometry, nor whether it has such an error, nor whether a unit is suggested. That each finding
  stays the same, apart from the ghosts' names, is only tested.
- **Lengths.** Two atoms count as overlapping, too close, bonded, in close contact or apart by
  exactly the limits above, with their exact distance rounded once, to 0.001 Å. Two in the same
  place always overlap.
- **Motion.** Moving, rotating or mirroring a whole job, exactly, changes neither its verdict nor
  whether a unit is suggested. That every word of the report stays the same is only tested.
- **Units.** If the elements are known, a unit is suggested exactly when the geometry has one of
  the four flaws, and in another unit has none and more than twice as many well-bonded atoms. The
  suggested one is such a unit. With `fragments=1` it leaves no atom without a bond, and otherwise
  it may.
- **Findings.** The atoms that a finding names do have that fault, and it has their own numbers and
  lines, and the right lengths and counts. A stray fragment is a whole fragment, and the job's
  allowance is used up by others that are no smaller. That *every* faulty atom gets named is only
  tested. So are which of two equal fragments is the stray one, that a close pair is named once, and
  what's left out beside an overlap or a mix-up.
- **Formats.** A deck's job gets the same verdict as an XYZ job with the same atoms, options and
  settings, unless its route, or a side of its `//`, lacks a method or a basis, and then it fails.
- **A deck's lines.** If a deck is accepted, each job's atoms, charge and multiplicity were read
  from the lines that they name, in a later step too, and its route's line begins with `#`.
- **A deck's atoms.** In an accepted deck, every line from a job's charge line to the next blank one
  is one of its atoms, or only a comment. And no line that reads as an atom is skipped, except in a
  title. Other atoms can be lost after a stray blank line, such as `H 0 0 0.96`.
- **A deck's steps.** In an accepted deck, each line that begins with `#` is in a job's route, title
  or atoms, so no step's route is skipped. That a skipped `%` line is refused is only tested.
- **XYZ's lines.** If an XYZ file is accepted, each atom and each job's options were read from the
  line that they name, and no line was skipped unless it's blank.
- **Exit code 0.** A run that checks files exits with 0 only if it read the table and each file, and
  every job that it found passed. `--help` checks nothing, and exits with 0 too.

The proofs stop at these, which are only tested:
- Opening the files, dropping their byte order marks, and reading the table and the words of a line,
  including a coordinate's digits, a ghost's `-Bq` and a range's ends. Nothing proves that a valid
  file is accepted.
- Telling a deck by its name, and what each of its lines is: blank, a comment, `--Link1--`, or one
  that begins with `#` or reads as an atom. The claims use the same code for those as the reader does.
- Reading a route's keywords and its sides, and a comment's `fragments`, and that each `--Link1--`
  begins a job.
- That a file's first mistake is the one reported.
- That a deck's job has each of its atoms once, in order, and no others.
- Finding a later step's source, which includes comparing names and refusing a miswritten `%chk`,
  and that the step gets all of the source's atoms, its unit and its `fragments`.
- Looking up an element or a setting, and whether a setting's ranges cover an element. The claims
  use the same code for those as the checks do.
- The sizes of the units.
- Printing the report: that every finding is shown, and `ok` only for a job that passes. So too a
  finding's wording, its formula or list of other settings, the line number at its start, and the
  order of the findings.
- The choice between exit codes 1 and 2, and that a run of good jobs exits with 0.

The geometry's findings are also compared with an independent model on 3,000 random molecules, and
the jobs of 1,500 random decks with the lines, sources and XYZ jobs that they were written from.
Overflow and indexes are checked at run time, and the proofs are about runs that such a check
doesn't stop. src/rules.stet and src/shapes.stet define the proofs' terms, and most of the claims are
on `check_job` in src/checks.stet.
