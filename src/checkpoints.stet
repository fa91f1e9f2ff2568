// What a deck's %chk and %oldchk mean: how they may be written, which file each names, and which
// earlier job's molecule a later step takes.
import ./deck_lines { ChargeLine, content_of, words_of }
import ./jobs { AtomLine, FragmentRange }
import ./lines { Mistake, mistake }
import ./units { Unit }

// What a job lists or takes from its source, and leaves in its own checkpoint.
pub data Molecule {
  charged: ChargeLine,
  atoms: List<AtomLine>,
  unit: Unit,
  fragments: FragmentRange,
}

// For each checkpoint file, the molecule of the latest job that wrote it.
pub type Checkpoints = Map<Text, Molecule>

// A job's %chk and %oldchk, as they were written.
pub data Names { chk: Str? = none, old_chk: Str? = none }

pub fn save(edit saved: Checkpoints, names: Names, molecule: Molecule) {
  if names.chk is some(name) { saved[file_of(name)] = molecule }
}

pub fn find_source(saved: Checkpoints, names: Names, route_line: Int) -> Molecule {
  name = names.old_chk else names.chk else ""
  file = file_of(name)
  if file.is_empty() {
    fail mistake(route_line, "this job needs a %oldchk or a %chk, to say where its atoms come from")
  }

  // Any bytes that weren't UTF-8 have become this character, so they'd all match each other.
  if name.contains("\u{fffd}") {
    fail mistake(route_line, "a source's name has to be in UTF-8")
  }

  saved.get(file)
    else fail mistake(route_line, "no earlier job has %chk={name}, so this one has no atoms")
}

// Gaussian adds .chk to a name that has no point after its folders. An empty name is no file.
fn file_of(written: Str) -> Text {
  name = lines.without_leading(written, "./")
  after_folders = name.split_in(folder_ends).last() else name
  if name.is_empty() or after_folders.has('.') { name } else { "{name}.chk" }
}

const folder_ends = ascii_set(`/\`)

// Reads a line that comes before the route. A name replaces any that an earlier line gave.
pub fn Names.read_line(edit self, row: Str, line: Int) {
  from row

  commands = words_of(row).filter(word => word.starts_with("%"))
  if not commands.any(word => is_checkpoint_word(word)) { return }
  if commands.size > 1 {
    fail mistake(line, "a %chk or %oldchk needs a line of its own")
  }

  if value_of(row, chk_key) is some(name) {
    @chk = name
  } else if value_of(row, old_chk_key) is some(name) {
    @old_chk = name
  } else {
    fail mistake(line, "a %chk or %oldchk needs an =, as in %chk=water")
  }
}

// A %chk in the route wouldn't be read, so a later step could be checked with an older molecule.
pub fn mistake_in_route(row: Str, line: Int) -> Mistake? {
  words = content_of(row).trim_prefix("#").split_in(between_route_words)
  if not words.any(word => is_checkpoint_word(word)) { return none }
  mistake(line, "a %chk or %oldchk has to come before the route")
}

const between_route_words = ascii_set("(),/ \t")

const chk_key = "%chk"
const old_chk_key = "%oldchk"

// Whether the word is a %chk or a %oldchk, however it goes on. %chkfile would be something else.
fn is_checkpoint_word(word: Str) -> Bool {
  lowered = word.lower_ascii()
  rest = lowered.strip_prefix(chk_key) else lowered.strip_prefix(old_chk_key) else return false
  rest.is_empty() or not (rest[0].is_letter() or rest[0].is_digit())
}

// Reads a line such as %chk=water.chk, whose key is "%chk".
fn value_of(row: Str, key: Str) -> Str? {
  (written, some(value)) = content_of(row).cut('=') else return none
  if written.trim().equals_no_case_ascii(key) { value.trim() } else { none }
}
