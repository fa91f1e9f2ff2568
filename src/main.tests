// Runs the real main on a simulated machine. The tests here are of the command line and the report.
// Those of other subjects are in their own files, and use these helpers.
import server/scenarios { CommandResult, run_command, write_file }
import ./samples { gaussian_table, neutral, table_text, water, xyz_job }

// Runs a test's commands on a machine that has this text in the file `table`.
pub fn with_tool(table_contents: Str, scene: fn()) {
  scenarios.run(main, autostart: false, files: [("table", table_contents)], scene)
}

pub fn check_deck(text: Str, flags: Str = "") -> CommandResult { check_file("a.gjf", text, flags) }
pub fn check_xyz(text: Str, flags: Str = "") -> CommandResult { check_file("a.xyz", text, flags) }

fn check_file(name: Str, text: Str, flags: Str) -> CommandResult {
  write_file(name, text)
  run_command("--table table {flags} {name}")
}

pub fn unreadable(message: Str) -> CommandResult {
  CommandResult { exit_code: 2, stderr: "molcheck: {message}\n" }
}

fn good_job() -> Text { xyz_job(neutral, water) }
fn bad_job() -> Text { xyz_job("charge=0 unpaired=1", water) }

const bad_count = "error: impossible electron count: OH2 with charge 0 has 10 electrons, so unpaired must be even, not 1"

test "a table that can't be read stops the run" with scenarios {
  with_tool(table_text, () => {
    write_file("good", good_job())
    write_file("twice", "element H 1 0.31 1\nelement H 1 0.31 1\n")
    expect run_command("-t twice good") == unreadable("twice:2: H is listed twice")
    expect run_command("-t gone good") == unreadable("gone: no such file or folder")
  })
}

test "a run passes only if every job does" with scenarios {
  with_tool(table_text, () => {
    write_file("good", good_job())
    write_file("bad", bad_job())
    write_file("both", bad_job() + good_job())
    expect run_command("-t table good") == CommandResult { stdout: "good:1: ok\n" }
    expect run_command("-t table bad good")
      == CommandResult { exit_code: 1, stdout: "bad:2: {bad_count}\ngood:1: ok\n" }
    expect run_command("-t table both")
      == CommandResult { exit_code: 1, stdout: "both:2: {bad_count}\nboth:6: ok\n" }
  })
}

test "a file that can't be read is reported, and the others are still checked" with scenarios {
  with_tool(table_text, () => {
    write_file("bad", bad_job())
    write_file("cut", good_job() + "3\n")
    expect run_command("-t table gone cut bad") == CommandResult {
      exit_code: 2,
      stdout: "bad:2: {bad_count}\n",
      stderr: "molcheck: gone: no such file or folder\n"
        + "molcheck: cut:6: the file ends before this job's 3 atoms\n",
    }
  })
}

test "a run with no job or no table doesn't pass" with scenarios {
  with_tool(table_text, () => {
    write_file("good", good_job())
    expect run_command("-t table").exit_code == 2
    expect run_command("good").exit_code == 2
  })
}

test "a warning can be allowed, but an error can't" with scenarios {
  with_tool(table_text, () => {
    write_file("bad", bad_job())
    write_file("short", xyz_job(neutral, "H 0 0 0\nH 0 0 0.4"))
    write_file("overlap", xyz_job(neutral, "H 0 0 0\nH 0 0 0.2"))
    write_file("stray", xyz_job(neutral, "H 0 0 0\nH 0 0 5"))
    warning = "short:3: warning: short bond: H1 (line 3) and H2 (line 4) are 0.400 Å apart, "
      + "and a bond between them is usually 0.620 Å\n"
    expect run_command("-t table short") == CommandResult { exit_code: 1, stdout: warning }
    expect run_command("-t table --allow-warnings short")
      == CommandResult { stdout: "{warning}short:1: ok\n" }
    expect run_command("-t table --allow-warnings overlap").exit_code == 1
    expect run_command("-t table --allow-warnings stray").exit_code == 1
    expect run_command("-t table --allow-warnings bad").exit_code == 1
  })
}

test "a later job's findings count atoms from its start, and lines from the file's" with scenarios {
  with_tool(table_text, () => {
    mixed = xyz_job("{neutral} basis=6-31g*", "H 0 0 0\nXx 0 0 5\nI 0 0 1.6")
    apart = xyz_job(neutral, "H 0 0 0\nH 0 0 0.4\nHe 0 0 9")
    text = "\n{good_job()}\n\n{mixed}{apart}".replace("\n", "\r\n")
    expect check_xyz(text).stdout.lines() == [
      "a.xyz:2: ok",
      "a.xyz:12: error: atom 2 is 'Xx', which isn't in the table, "
        + "so the electrons and the geometry weren't checked",
      "a.xyz:13: error: unavailable setting: basis=6-31g* doesn't cover I3 (line 13)",
      "a.xyz:16: warning: short bond: H1 (line 16) and H2 (line 17) are 0.400 Å apart, "
        + "and a bond between them is usually 0.620 Å",
      "a.xyz:18: error: stray fragment: nothing else is bonded to He3 (line 18), "
        + "and the job has 2 fragments where fragments=1 is expected",
    ]
  })
}

test "decks and XYZ files are checked in one run" with scenarios {
  with_tool(gaussian_table, () => {
    write_file(
      "water.gjf",
      "%nprocshared=8\n%chk=water.chk\n#P opt B3LYP/6-31G(d,p) geom=connectivity\n\n"
        + "Title Card Required\n\n0 1\n{water}\n\n 1 2 1.0 3 1.0\n 2\n 3\n\n",
    )
    write_file(
      "FROZEN.COM",
      "%mem=4GB\n\n#CCSD(T),IOp(3/33=1)\n Gen ! the basis is below\n\n"
        + "Water, charge=5 in a title\nmeans nothing\n\n0,1\nO12 -1 0.0 0.0 0.1173\n"
        + "! H 0.0 0.0 0.1173\nh2,0,0.0,0.7572,-0.4692\n1 0 -0.7572 -0.4692 ! by number\n\n"
        + "O H 0\nS 1 1.00 0.0\n 0.48D+00 1.0\n****\n\n",
    )
    write_file("water.xyz", xyz_job(neutral, water))
    run = run_command("--table table water.gjf FROZEN.COM water.xyz")
    expect run.exit_code == 0
    expect run.stdout.lines() == [
      "water.gjf:3: ok",
      "FROZEN.COM:3: ok",
      "water.xyz:1: ok",
    ]
  })
}
