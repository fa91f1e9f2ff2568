# molcheck

Checks quantum chemistry jobs for impossible electron counts, colliding atoms and mistaken length
units, before they spend days in a queue.

Build it with `stet release -o out/molcheck`, and give it a table and some job files:

    $ out/molcheck --table examples/table.txt examples/*.xyz
    examples/methanol.xyz:2: error: unit mix-up: the coordinates are read as angstrom, but every bond is plausible with units=bohr: C1 (line 3) and O2 (line 4) would be 1.420 Å apart, not 2.684 Å
    examples/mistakes.xyz:2: error: impossible electron count: CH3 with charge 0 has 9 electrons, so unpaired must be odd, not 0
    examples/mistakes.xyz:6: error: stray fragment: nothing else is bonded to H4 (line 6), and the job has 2 fragments where fragments=1 is expected
    examples/mistakes.xyz:10: warning: overbonded atom: H1 (line 10) has 2 bonds where the table allows 1, to I2 (line 11), I3 (line 12)
    examples/mistakes.xyz:11: error: overlap: I2 (line 11) and I3 (line 12) are 0.000 Å apart, and a bond between them is usually 2.780 Å
    examples/mistakes.xyz:11: error: unavailable setting: basis=6-31g* doesn't cover I2 (line 11), I3 (line 12)
    examples/water.xyz:1: ok

It exits with 0 if every job passes, 1 if one doesn't, and 2 if a file can't be read, so it can go
before `&& sbatch …`. A warning fails a job too, unless you pass `--allow-warnings`. A thousand
atoms take a moment and 10,000 take a few seconds, since time grows with the square. A file that's
contrived to have millions of pairs exactly on the edge of a limit takes about a minute.

## Jobs
A job is in XYZ format, with its options on the comment line. A file may hold several. Other
formats, such as Gaussian and ORCA decks, aren't read.

    3
    Water charge=0 unpaired=0 method=b3lyp basis=def2-svp
    O  0.0000   0.0000   0.1173
    H  0.0000   0.7572  -0.4692
    H  0.0000  -0.7572  -0.4692

| Option | Meaning |
|-|-|
| `charge` | Required. |
| `unpaired` | Required. The number of unpaired electrons, which is the multiplicity minus 1. |
| `units` | `angstrom` (the default), `bohr`, `nm` or `pm`. |
| `fragments` | Exactly how many separate pieces the job has. The default is 1. A scan that breaks a bond can give a range, as in `fragments=1-2`, which includes both ends. An ion within bonding distance is part of its neighbor's piece. |
| any other `KIND=NAME` | A calculation setting, which has to be in the table. |

An atom is an element's symbol or atomic number, and three coordinates. Case doesn't matter.

## The table
[examples/table.txt](examples/table.txt) covers H to Xe. Change it to suit your cluster.

    # symbol, atomic number, covalent radius in Å, and the most atoms that it may be bonded to
    element H 1 0.31 1
    element O 8 0.66 3

    # kind, name, and any limits: closed-shell, or the elements and ranges that it covers
    setting method rhf closed-shell
    setting basis  6-31g* H-O

A table is refused if a setting's kind is `charge`, `unpaired`, `units` or `fragments`, in any case,
or has an `=` in it.

## What it finds
Two atoms are bonded if they're no farther apart than 130% of the sum of their radii. An atom
is well bonded if it has a bond, and no overlap, short bond or excess of bonds. The *four flaws*
are overlaps, short bonds, overbonded atoms and stray fragments.

| Finding | When | |
|-|-|-|
| impossible electron count | The electrons minus the unpaired ones are odd or negative. | error |
| overlap | Two atoms are closer than 60% of the sum of their radii. | error |
| short bond | They're closer than 70% of it. | warning |
| overbonded atom | An atom has more bonds than the table allows. | warning |
| stray fragment | There are more fragments than `fragments` allows. The smallest are named. | error |
| too few fragments | There are fewer than it allows, as when two molecules have merged. | error |
| close contact | Two atoms that aren't bonded are closer than 1.200 Å, in one fragment or in two. | warning |
| unit mix-up | The geometry has one of the four flaws, and in another unit it has none of them, and more than twice as many well-bonded atoms. This replaces the other findings about the geometry. | error |
| unavailable setting | It isn't in the table, doesn't cover an atom, or needs a closed shell. | error |
| an unknown element | It isn't in the table. | error |

## Limits
- **Lengths are judged to 0.001 Å,** and only an exact move or rotation is promised to keep a
  verdict. Writing out a rotated molecule rounds its coordinates, which can tip a length that's on
  the very edge of a limit. With three decimals, H2 at 0.806 Å passes along an axis, and is two
  fragments along a diagonal.
- **A unit is suggested only if it cures all four flaws.** A job that's in the wrong unit and also
  has a misplaced atom gets its findings as written. Close contacts and too few fragments have no
  say, so a job can still get those in the suggested unit. If a job in the wrong unit gets only
  warnings, `--allow-warnings` passes it.
- **No option overrules a mix-up,** and an unusual bond can get a wrong one.
  - To pass H2+ at 1.057 Å, give it `fragments=2`, and use `--allow-warnings` for its close contact.
  - To pass Cr2 at 1.679 Å, write it in angstroms and not in bohr, and use `--allow-warnings` for
    its short bond.
- **A count of fragments that's too high, or a range, can hide a stray atom or a wrong unit.** Na+
  on water is one fragment, so with `fragments=2` it passes with a hydrogen adrift. Water in bohr
  passes as three atoms with `fragments=3` or `fragments=1-3`. A range can also hide two molecules
  that have merged.

## What's proved, and what's tested
These are proved, for a job and a table as they were read. src/rules.stet and src/shapes.stet define
the terms, and most of the claims are on `check_job` in src/checks.stet.
- **The verdict.** A job passes exactly when its elements are known, its electron count is possible,
  its settings are available, and its geometry has none of the four flaws, no close contact and not
  too few fragments. `--allow-warnings` lets off only short bonds, overbonded atoms and close
  contacts, and only if there's no unit mix-up.
- **Fragments.** With or without `--allow-warnings`, a job that passes has as many fragments as it
  states, or a number within its range.
- **Room.** Without `--allow-warnings`, every two atoms in a job that passes have a plausible bond,
  or are at least 1.200 Å apart.
- **Electrons.** If the elements are known, the count is reported exactly when the electrons minus
  the unpaired ones are odd or negative.
- **Lengths.** Two atoms count as overlapping, too close, bonded, in close contact or apart by
  exactly the limits above, with their exact distance rounded once, to 0.001 Å. Two in the same
  place always overlap.
- **Motion.** Moving, rotating or mirroring a whole job, exactly, changes neither its verdict nor
  whether a unit is suggested. That every word of the report stays the same is only tested.
- **Units.** If the elements are known, a unit is suggested exactly when the geometry has one of
  the four flaws, and in another unit has none and more than twice as many well-bonded atoms. The
  suggested one is such a unit. With `fragments=1` it leaves no atom without a bond, and otherwise
  it may.
- **Findings.** The atoms that a finding names do have that fault, and it has their own numbers and
  lines, and the right lengths and counts. A stray fragment is a whole fragment, and the job's
  allowance is used up by others that are no smaller. That *every* faulty atom gets named is only
  tested. So are which of two equal fragments is the stray one, that a close pair is named once, and
  what's left out beside an overlap or a mix-up.
- **Lines.** If a job file is accepted, each atom and each job's options were read from the line
  that they name, and no line was skipped unless it's blank.
- **Exit code 0.** If the command line is accepted, a run exits with 0 only if the table was read,
  and for each file that was named, every job that was read passed.

The proofs stop at these, which are only tested:
- Opening the files, and reading the table and the words of a line, including a coordinate's digits
  and a range's ends. Nothing proves that a valid file is accepted.
- Looking up an element or a setting, and whether a setting's ranges cover an element. The claims
  use the same code for those as the checks do.
- The sizes of the units.
- Printing a finding: its wording, its formula or list of other settings, the line number at its
  start, and the order of the findings.
- The choice between exit codes 1 and 2, and that a run of good jobs exits with 0.

The geometry's findings are also compared with an independent model on 3,000 random molecules.
Overflow and indexes are checked at run time, and the proofs are about runs that such a check
doesn't stop.
