// Bytes that aren't UTF-8, control characters and byte order marks.
import server/scenarios { CommandResult, run_command, write_file }
import ./main { unreadable, with_tool }
import ./samples { gaussian_table, later_job, neutral, table_text, water, water_job, xyz_job }

test "a title needn't be UTF-8, and control characters aren't echoed" with scenarios {
  with_tool(table_text, () => {
    write_file("latin", concat(["1\n", [0xc5], " charge=0 unpaired=1\nH 0 0 0\n"]))
    expect run_command("-t table latin") == CommandResult { stdout: "latin:1: ok\n" }

    write_file("escape", xyz_job(neutral, "\u{1b}[2J 0 0 0"))
    expect run_command("-t table escape").stdout.contains("'\u{fffd}[2J'")
  })
}

test "a setting that isn't UTF-8 isn't taken for another one" with scenarios {
  with_tool(table_text, () => {
    // These are μB97X and ωB97X, in Windows' encoding for Greek.
    write_file("greek", concat(["element H 1 0.31 1\nsetting method ", [0xec], "B97X\n"]))
    write_file("job", concat(["1\ncharge=0 unpaired=1 method=", [0xf9], "B97X\nH 0 0 0\n"]))
    expect run_command("-t greek job") == unreadable("greek:2: a setting has to be in UTF-8")
  })
}

test "a setting passes only if the table has its very bytes, and they're text" with scenarios {
  // These are w, ω and μ in UTF-8, ω and μ in one byte, and half a character.
  letters: List<List<u8>> = [['w'], [0xcf, 0x89], [0xce, 0xbc], [0xf9], [0xec], [0xcf]]
  (listed, asked) = (letters[each(0..6)], letters[each(0..6)])
  (before, after) = each(("", "=name"), ("kind=", ""))
  with_tool(table_text, () => {
    setting = concat([before, listed, after]).replace("=", " ")
    write_file("odd", concat(["element H 1 0.31 1\nsetting ", setting]))
    write_file("job", concat(["1\ncharge=0 unpaired=1 ", before, asked, after, "\nH 0 0 0"]))
    expected = if listed.utf8() is none { 2 } else if asked == listed { 0 } else { 1 }
    expect run_command("-t odd job").exit_code == expected
  })
}

test "files that each begin with a byte order mark can be joined" with scenarios {
  joined = "\u{feff}" + gaussian_table.replace("setting method b", "\u{feff}setting method b")
  with_tool(joined, () => {
    write_file(
      "a.gjf",
      "\u{feff}%chk=w\n{water_job()}" + "\u{feff}--Link1--\n%chk=w\n{later_job("1 1")}",
    )
    write_file("b.xyz", "\u{feff}{xyz_job(neutral, water)}".repeat(2))
    run = run_command("--table table a.gjf b.xyz")
    expect run.exit_code == 1
    expect run.stdout.lines() == [
      "a.gjf:2: ok",
      "a.gjf:17: error: impossible electron count: OH2 with charge 1 has 9 electrons, "
        + "so the multiplicity must be even, not 1",
      "b.xyz:1: ok",
      "b.xyz:6: ok",
    ]
  })
}

// Puts marks at the start of one line, or after the last line's end.
fn with_marks(text: Str, line: Size, count: Size) -> Text {
  var rows = text.split('\n').map(row => "{row}")
  rows[line].insert(0, "\u{feff}".repeat(count))
  rows.join("\n")
}

test "byte order marks change no report, at the start of any line of any file" with scenarios {
  deck = "%chk=w\n{water_job()}1 2 1.0\n--Link1--\n%chk=w\n# PM6\nGeom=Check\n\nTitle\n\n1 1\n"
  files = [
    ("table", gaussian_table),
    ("a.gjf", deck + "\n"),
    ("unended.gjf", deck),
    ("a.xyz", "{xyz_job(neutral, water)}\n".repeat(2)),
  ]
  (name, text) = files[each(0..4)]
  with_tool(gaussian_table, () => {
    for (other, contents) in files { write_file(other, contents) }
    command = "--table table a.gjf unended.gjf a.xyz"
    unmarked = run_command(command)
    expect unmarked.stdout.lines().size == 4
    for line in 0..=text.count("\n") {
      for count in 1..=3 {
        write_file(name, with_marks(text, line, count))
        expect run_command(command) == unmarked
      }
    }
  })
}
