# molcheck

A quantum chemistry job can wait two days in a queue, and then fail in its first second. molcheck
finds such mistakes before you submit: an impossible charge or multiplicity, colliding or stray
atoms, coordinates in the wrong unit, and a method or a basis that your cluster doesn't have. It
reads Gaussian decks and XYZ files, and names the atoms and the lines that are at fault.

## Check a job
Build the program in this folder with `stet release -o out/molcheck`, which takes a few minutes.
Then give it your job files, and a [table](#the-table) of the elements and the settings that your
cluster offers. You can start from either table in examples/. This deck has two jobs, and both pass:

    $ out/molcheck --table examples/gaussian.txt examples/water.gjf
    examples/water.gjf:2: ok
    examples/water.gjf:13: ok

An XYZ job needs its charge and its unpaired electrons on its comment line, as in
`charge=0 unpaired=0`. The second of these two was copied from a program that prints bohr:

    $ out/molcheck --table examples/table.txt examples/water.xyz examples/methanol.xyz
    examples/water.xyz:1: ok
    examples/methanol.xyz:2: error: unit mix-up: the coordinates are read as angstrom, but every bond is plausible with units=bohr: C1 (line 3) and O2 (line 4) would be 1.420 Å apart, not 2.684 Å

Each line of the report begins with a file and the line to look at. A job that passes gets `ok`. A
[finding](#the-findings) is an error, or a warning if some real molecules have it too. A warning
also fails its job, unless you add `--allow-warnings`. `O2` means the job's second atom, an oxygen.
examples/mistakes.xyz shows more findings.

| Exit code | Meaning |
|-|-|
| 0 | Every job passed, so you can write `molcheck … && sbatch …`. |
| 1 | A job failed. |
| 2 | The command is wrong, or a file can't be read or has a mistake in its format. If it's a job file, none of its jobs is checked, but the other files are. |

## What's proved, and what's only tested
The compiler proves these for every job and table, as they were read:
- **The verdict.** A job passes exactly when its elements are known, its electron count is possible,
  its settings are available, and its geometry has none of the faults under
  [The findings](#the-findings). `--allow-warnings` lets off only the warnings.
- **Electrons.** If the elements are known, the count is refused exactly when the electrons minus
  the unpaired ones are odd or negative. Ghost atoms bring none.
- **Distances.** A job that passes has no overlapping atoms, and as many fragments as it states.
  Without `--allow-warnings`, any two of its atoms have a plausible bond or are at least 1.200 Å
  apart.
- **Units.** Another unit is suggested only if it makes the bond lengths plausible throughout.
- **Findings.** The atoms that a finding names do have that fault, and their numbers, lines and
  distances are right.
- **What makes no difference.** Moving, rotating or mirroring a molecule exactly never changes its
  verdict. Turning atoms into ghosts never changes whether its geometry passes. A deck gets the
  verdict of the same job in XYZ, except that it fails if its route, or a side of its `//`, lacks a
  method or a basis.
- **Lines.** Each atom and each charge was read from the line that its findings name. No line of an
  XYZ file is skipped unless it's blank. Outside a deck's titles, no line is skipped if it
  [reads as an atom](#skipped-lines) or begins with `#`.
- **Exit code 0.** A run that checks files exits with 0 only if it read them all, and every job that
  it found passed.

These parts are only tested:
- **Reading.** The tests cover how the table, numbers, ghosts' names, comments and a route's
  keywords and sides are read, what reads as an atom or a blank line, and that a deck's job has each
  atom once and in order. They also cover finding a later step's source, and which mistake comes
  first. Nothing proves that a valid file is accepted.
- **Looking up.** They cover the sizes of the units, finding an element or a setting in the table,
  and which elements a setting is for.
- **Reporting.** They cover the printed words, line numbers and order, that every faulty atom is
  named, that only a job that passes gets `ok`, and the choice between exit codes 1 and 2.

The tests also compare the program with independent models, on 3,000 random molecules and 1,500
random decks. Overflow and indexes are checked as the program runs, and the proofs are about runs
that such a check doesn't stop.

The rest of this page is for looking things up.

## XYZ jobs
Any file that isn't a [Gaussian deck](#gaussian-decks) is read as XYZ. It may hold several jobs,
each with its options on the comment line.

    3
    Water charge=0 unpaired=0 method=b3lyp basis=def2-svp
    O  0.0000   0.0000   0.1173
    H  0.0000   0.7572  -0.4692
    H  0.0000  -0.7572  -0.4692

| Option | Meaning |
|-|-|
| `charge` | Required. |
| `unpaired` | Required. The number of unpaired electrons, which is the multiplicity minus 1. |
| `units` | `angstrom` (the default), `bohr`, `nm` or `pm`. |
| `fragments` | Exactly how many separate pieces the job has. The default is 1. A scan that breaks a bond can give a range, as in `fragments=1-2`, which includes both ends. An ion within bonding distance is part of its neighbor's piece. |
| any other `KIND=NAME` | A calculation setting, which has to be in the table. |

An atom is an element's symbol or atomic number, and three coordinates. Case doesn't matter.

In both formats and in the table, a byte order mark is ignored at the start of any line, so files
can be joined.

## Gaussian decks
A file whose name ends in `.gjf` or `.com` is read as a deck, as
[examples/water.gjf](examples/water.gjf) is. Each of its jobs has these parts:
1. Any `%` lines and blank lines.
2. The route, from a line that begins with `#` to a blank line.
3. The title, which is one or more lines of free text, and a blank line.
4. The charge and the multiplicity.
5. The atoms, and a blank line, even at the file's end.
6. Any [skipped lines](#skipped-lines), until a `--Link1--` line begins another job.

Case matters only in checkpoint names. `!` begins a comment, and a line with only a comment is
passed over, and isn't blank. The word `fragments=…` in a comment works as in XYZ, for its job.
Commas count as spaces on charge and atom lines. An atom is written as in XYZ, but digits after its
symbol (`C12`) and a freeze code (`0` or `-1`) before its coordinates are ignored.

The report puts `ok`, and findings about settings that name no atom, on the route's first line.
Other findings that name no atom, and a unit mix-up, are on the charge line.

### The route
Spaces, commas and slashes separate keywords, except inside parentheses. Options are written
`Units=AU`, `Units(AU)` or `Units=(AU,Deg)`. Lengths are angstroms, unless `Units` has `AU` or
`Bohr`, and `Units` without an option is a mistake.

A keyword that's the whole name of a setting in the table asks for it, in every kind with that name.
Other keywords are ignored. So that a typo fails, a route has to name a `method` if the table has
any, and likewise a `basis`. A `//` outside parentheses divides the route into sides, as in
`CCSD(T)/cc-pVQZ//B3LYP/6-31G*`, and each side needs its own.

### Later steps
A job whose `Geom` has `Check` or `Checkpoint` lists no atoms. Its source is the latest earlier job
in the file whose `%chk` is this job's `%oldchk`, or, without one, this job's `%chk`. It's checked
in full with the source's atoms, their lines and their unit, and with the source's `fragments`
unless it gives its own. `AllCheck` or `AllCheckpoint` also drops parts 3 to 5, and uses the
source's charge line.

A checkpoint's name is read with `.chk` added if it has no point, leaving aside its folders (up to
the last `/` or `\`). So `w` is `w.chk`, but `w.1` isn't `w.1.chk`. Any `./` at its start is
dropped, and it may have spaces. An empty name is no source. A `%chk` or `%oldchk` is a mistake if
it has no `=`, shares its line with another word that begins with `%`, or is in the route.

### Skipped lines
What follows a job's last blank line isn't checked, such as a `Gen` basis, or a charge line that's
left after `Geom=AllCheck`. But two kinds of line there are mistakes:
- **A line that reads as an atom,** which a stray blank line would otherwise lose. It has a name,
  perhaps a freeze code, and three numbers with points, whatever words follow them. The name
  includes anything in its parentheses, and isn't a number with a point, so point charges pass. For
  this rule alone, `−` and `–` count as minus signs, and a no-break space (U+00A0) as a space.
- **A line that begins with `#` or `%`,** after any plain spaces or tabs, since a mistyped or missing
  `--Link1--` would otherwise lose a step.

Any other atom or step there goes unnoticed. After a stray blank line, `H 0.0 0.0 0.96` is a
mistake, but `H 0 0 0.96` and `H (Iso=2) 0.0 0.0 0.96` are lost. So a second geometry, as for QST2,
passes unchecked if it's a Z-matrix or is written like those.

## Ghost atoms
A ghost puts an element's basis functions where there's no atom, as in
[examples/ghosts.gjf](examples/ghosts.gjf). In either format, write `-Bq`, in any case, after
whatever names the element: `O-Bq`, `8-bq`, or in a deck `O4-Bq`.

Give the charge and the multiplicity of the real atoms alone. For the geometry and the settings, a
ghost counts as its element, so one water beside a ghost water has `fragments=2`. A later step takes
its source's ghosts along. The report numbers ghosts with the other atoms, as in `O4-Bq (line 9)`.

## The table
[examples/table.txt](examples/table.txt) covers H to Xe. Change it to suit your cluster.

    # symbol, atomic number, covalent radius in Å, and the most atoms that it may be bonded to
    element H 1 0.31 1
    element O 8 0.66 3

    # kind, name, and any limits: closed-shell, or the elements and ranges that it covers
    setting method rhf closed-shell
    setting basis  6-31g* H-O

For decks, list each name as you write it in a route, as
[examples/gaussian.txt](examples/gaussian.txt) does. List a method that brings its own basis, such
as `pm6`, as both a `method` and a `basis`.

A table is refused if a setting's kind is `charge`, `unpaired`, `units` or `fragments`, in any case,
or has an `=` in it.

## The findings
Two atoms are bonded if they're no farther apart than 130% of the sum of their radii. An atom
is well bonded if it has a bond, and no overlap, short bond or excess of bonds. The *four flaws*
are overlaps, short bonds, overbonded atoms and stray fragments.

| Finding | When | |
|-|-|-|
| impossible electron count | The electrons minus the unpaired ones are odd or negative. | error |
| overlap | Two atoms are closer than 60% of the sum of their radii. | error |
| short bond | They're closer than 70% of it. | warning |
| overbonded atom | An atom has more bonds than the table allows. | warning |
| stray fragment | There are more fragments than `fragments` allows. The smallest are named. | error |
| too few fragments | There are fewer than it allows, as when two molecules have merged. | error |
| close contact | Two atoms that aren't bonded are closer than 1.200 Å, in one fragment or in two. | warning |
| unit mix-up | The geometry has one of the four flaws, and in another unit it has none of them, and more than twice as many well-bonded atoms. This replaces the other findings about the geometry. | error |
| unavailable setting | It isn't in the table, doesn't cover an atom, or needs a closed shell. Or a deck's [route](#the-route) lacks a method or a basis. | error |
| an unknown element | It isn't in the table. | error |

## Limits
### Geometry
- **Time grows with the square of the atoms.** A thousand take a moment, and 10,000 take a few
  seconds. A file that's contrived to have millions of pairs exactly on the edge of a limit takes
  about a minute.
- **Lengths are judged to 0.001 Å.** Writing out a rotated molecule rounds its coordinates, which
  can tip a length that's on the very edge of a limit. With three decimals, H2 at 0.806 Å passes
  along an axis, and is two fragments along a diagonal.
- **A wrong unit isn't always noticed.** A job that also has a misplaced atom gets its findings as
  written, and if those are only warnings, `--allow-warnings` passes it. A job whose wrong unit
  leaves no flaw, as with Cr2 in bohr, just passes. Close contacts and too few fragments have no say
  in a suggestion, so a job can still get those in the suggested unit.
- **No option overrules a mix-up,** and an unusual bond can get a wrong one.
  - To pass H2+ at 1.057 Å, give it `fragments=2`, and use `--allow-warnings` for its close contact.
  - To pass Cr2 at 1.679 Å, write it in angstroms and not in bohr, and use `--allow-warnings` for
    its short bond.
  - With examples/table.txt, H3+ and HeH+ have stray fragments, and Mg2 is told to use bohr.
- **A count of fragments that's too high, or a range, can hide a stray atom or a wrong unit.** Na+
  on water is one fragment, so with `fragments=2` it passes with a hydrogen adrift. Water in bohr
  passes as three atoms with `fragments=3` or `fragments=1-3`. A range can also hide two molecules
  that have merged. Unless `fragments` is 1, a suggested unit may leave an atom without a bond.
- **A job of only ghosts passes** if nothing else is wrong, as with `0 1`.

### Files
- **Other formats, such as ORCA's, aren't read.**
- **A file that's cut short in its last line can pass,** if it's XYZ or a table, and what's left can
  be read.
- **A deck in any other layout is a mistake in the file's format.** That includes a Z-matrix, a
  multiplicity of 0, a charge for each fragment, ONIOM layers, and a later step with no source. An
  atom such as `C(Iso=13)`, `Xx-Bq` or a bare `Bq` is an unknown element. But a line that only looks
  blank, with a no-break or a zero-width space, counts as blank.
- **A deck can lose an atom or a step** among its [skipped lines](#skipped-lines) or in a title.
- **A comment's `fragments` has to be a whole word.** `! fragments = 2`, `!!fragments=2` and
  `! dimer,fragments=2` are ignored. One on a line that's been commented out still counts.
- **Keywords aren't expanded.** `UB3LYP` isn't `B3LYP`, and `6-31G*` isn't `6-31G(d)`. A short form
  such as `Unit=AU` is ignored, and so is a typo in anything but the method or the basis. So are the
  units in `Units=Bohrs`, `Units=Deg,AU`, and `#Units=AU` on a route's later line. `NMR=GIAO` isn't
  the setting `nmr`, so it escapes that setting's limits. A mix-up names its unit as XYZ does, so
  for `units=nm` or `units=pm`, convert the deck's coordinates.
- **Checkpoint files aren't opened.** A later step's source has to be in the same deck, with its
  folders and quotes written the same way. So if a job overwrites `w` as `"w"` or `a/../w`, or
  misspells `%chk` itself, a step on `w` is checked with the older molecule. A step is checked with
  its source's atoms as they were written, and not as an optimization will leave them. `%NoSave` and
  `ChkBasis` are taken on trust.
- **A failed step may not be named.** Its findings about atoms are on its source's lines, and with
  `AllCheck` so are those about its charge.

## For programmers
src/xyz.stet and src/decks.stet read a file into the jobs of src/jobs.stet, and `check_job` in
src/checks.stet checks one. Most of the claims are on those, or in src/invariance.stet, and
src/rules.stet, src/shapes.stet and src/deck_rules.stet define their terms. Each subject's tests are
in its own .tests file, and their shared helpers are in src/samples.tests and src/main.tests.
[NOTES.md](NOTES.md) has the rules that must always hold, and the finer ones.
