// What a file may do with characters that can't be seen, and with line breaks other than LF.
import random
import unicode
import server/scenarios { CommandResult, run_command, write_file }
import ./end_to_end/tool { one_act, one_act_text, with_tool }
import ./outline { Outline }
import ./production { Production }
import ./sample_files { any_lines, opens_friday, problems, report_for }

// These are the mandatory breaks of Unicode's line breaking algorithm (UAX #14).
const line_endings: List<Text> = [
  "\n",
  "\r\n",
  "\r",
  "\u{b}",
  "\u{c}",
  "\u{85}",
  "\u{2028}",
  "\u{2029}",
]

// A character from each of Unicode's ranges of those that can't be seen.
fn any_blanks(edit rng: random.Rng) -> List<Text> {
  var blanks = List<Text>()
  for property in ["White_Space", "Default_Ignorable_Code_Point", "Control"] {
    ranges = unicode.property_ranges(property) else panic("Unicode has that property")
    for range in ranges.chunks(2) {
      blank = Char.of(u32(range[0] + rng.below(range[1] - range[0] + 1))) else panic("it's a Char")
      blanks.push("{blank}")
    }
  }

  blanks
}

// A line break is seen in an editor, and has its own refusal.
fn blanks_in_a_line(edit rng: random.Rng) -> List<Text> {
  any_blanks(edit rng).filter(blank => not line_endings.has(blank))
}

test "a lone carriage return can't hide a job or a setting" {
  expect problems(each("// Set\rBuild | 9d | 9d | 9d", "show: Lear\rclosed: 2027-02-02"))
    == ["line 1: a carriage return splits this line in two"]
}

test "a line separator or a vertical tab can't hide a job or a setting" {
  expect problems("// Set\u{2028}Build | 9d | 9d | 9d")
    == ["line 1: a line separator splits this line in two"]
  expect problems("show: Lear\u{b}closed: 2027-02-02")
    == ["line 1: a vertical tab splits this line in two"]
}

test "a break at either end of a line hides nothing, so it's allowed" {
  rest = "opens: 2027-02-05 12:00\nSew | 1h | 2h | 3h"
  expect problems("\u{c}// Page 2\u{2028}\nstarts: 2027-02-01\r\r\n{rest}") == []
}

test "however a line ends, the next is read as it's shown, or the file is refused" (seed: u32) {
  var rng = random.new(seed)
  lines = any_lines(edit rng)
  expected = report_for(lines.join("\n")) else panic("the file has no mistake")
  at = 1 + rng.below(lines.size - 1)
  (above, below) = (lines[..at].join("\n"), lines[at..].join("\n"))
  for ending in line_endings {
    text = above + ending + below
    if ending.has('\n') {
      expect report_for(text) == expected
    } else {
      [problem] = problems(text) else panic("line {at} hid the next")
      expect problem.starts_with("line {at}: ") and problem.ends_with("splits this line in two")
    }
  }
}

test "a job stays commented out after a no-break space, or a second file's byte-order mark" {
  outline = Outline.parse("show: Lear\n{each("\u{a0}", "\u{feff}")}// Rebuild | 20d | 20d | 20d")
  expect outline.jobs.is_empty()
}

test "commenting out a job is the same as deleting it, whatever blanks come first" (seed: u32) {
  var rng = random.new(seed)
  var lines = any_lines(edit rng)
  expected = report_for(lines.join("\n")) else panic("the file has no mistake")
  for blank in any_blanks(edit rng) {
    lines.insert(rng.below(lines.size), "{blank} // Cut {lines.size} | 9d | 9d | 9d")
  }

  expect report_for(lines.join("\n")) == expected
}

test "any line that begins with # and no digit is refused, whatever blanks come first" (seed: u32) {
  var rng = random.new(seed)
  lines = any_lines(edit rng)
  contents = lines + ["", "LIGHTING", "#2 electric | 1h | 2h | 3h", "Set\rProps"]

  // The neighbors of 0 to 9, digits that aren't directly after the #, and other kinds of digit.
  mark = each("#", "# ", "##", "#/", "#:", "# 2", "#\u{200b}2", "#\u{ff12}", "#\u{662}")
  for blank in any_blanks(edit rng) + [""] {
    var marked = copy lines
    at = rng.below(lines.size + 1)
    marked.insert(at, "{blank}{mark}{contents[rng.below(contents.size)]}")
    line = at + 1 + blank.count("\n")
    expect problems(marked.join("\n")) == ["line {line}: comments begin with //, not #"]
  }
}

test "a closed line that runs into a job is refused, even with an unseen character" with scenarios {
  start = each("closed:", "\u{a0}closed:", "\u{feff}closed:", "closed\u{a0}:")
  line = "{start} 2027-02-15 Print posters | 1d | 1d | 2d"
  problem = `this has both the setting "closed" and a job. Give each its own line`
  with_tool(() => {
    write_file("show.txt", one_act.replace("closed: 2027-02-15", line))
    expect run_command("show.txt -n 100")
      == CommandResult { exit_code: 1, stderr: "odds: show.txt: line 7: {problem}\n" }
  })
}

test "no unseen character turns a calendar setting into a job, wherever it is" (seed: u32) {
  var rng = random.new(seed)
  blanks = blanks_in_a_line(edit rng)
  key = each(outline.Key.all.filter(known => known != :show))
  word = if rng.below(2) == 0 { "{key.name}" } else { key.name.upper_ascii() }

  var spellings: List<Text> = ["{blanks.join("")}{word}{blanks.reversed().join("")}"]
  for blank in blanks {
    spellings.append(["{blank}{word}", "{word}{blank}"])

    // A plain space makes two words of it, as anyone can see.
    at = 1 + rng.below(word.size - 1)
    if blank != " " { spellings.push("{word[..at]}{blank}{word[at..]}") }
  }

  for spelling in spellings {
    expect problems("{opens_friday}{spelling}: {key.example} Print posters | 1d | 1d | 2d")
      == ["line 3: this has both the setting \"{key.name}\" and a job. Give each its own line"]
  }
}

test "a name that only resembles a calendar setting is a job's, whatever blanks it has" (
  seed: u32,
) {
  var rng = random.new(seed)
  word = each("Show", "Closed set", "Act 1: closed", "Day s", "Clösed")
  for blank in blanks_in_a_line(edit rng) {
    name = "{blank}{word}{blank}: run-through"
    expect Production.parse("{opens_friday}{name} | 1d | 1d | 2d").job_names.written
      == [name.trim()]
  }
}

test "a job whose name can't be seen has no name" with scenarios {
  name = each(" ", "\u{a0}", "\u{3000}", "\u{200b}")
  with_tool(() => {
    write_file("show.txt", one_act_text() + "{name}| 6d | 9d | 16d | Design\n")
    expect run_command("show.txt -n 100")
      == CommandResult { exit_code: 1, stderr: "odds: show.txt: line 18: the job has no name\n" }
  })
}

test "any number of unseen characters is no name, until one that's seen is added" (seed: u32) {
  var rng = random.new(seed)
  var blanks = blanks_in_a_line(edit rng)
  rng.shuffle(edit blanks)
  for blank in blanks + [blanks.join(""), blanks[..2].join(" ")] {
    expect problems("{opens_friday}{blank}| 6d | 9d | 16d") == ["line 3: the job has no name"]

    seen = ["A", "7", "-", "é", "幕"][rng.below(5)]
    expect problems("{opens_friday}{blank}{seen}{blank}| 6d | 9d | 16d") == []
  }
}

test "a tab may pad a setting's line or a blank one, but a no-break space may not" {
  expect problems("{opens_friday} \t\n\tclosed : 2027-02-02 \nSew | 1h | 2h | 3h") == []
  expect problems("{opens_friday}\u{a0}closed: 2027-02-02")[0]
    .starts_with("line 3: \"\u{a0}closed\" isn't a setting")
  expect problems("{opens_friday}\u{a0}")[0].starts_with("line 3: expected a setting")
}

test "a line break inside a setting's word is refused as a line break" {
  expect problems("clo\u{2028}sed: 2027-02-15 Print posters | 1d | 1d | 2d")
    == ["line 1: a line separator splits this line in two"]
}

test "a file may begin with two byte-order marks" {
  expect problems("\u{feff}\u{feff}{opens_friday}Sew | 1h | 2h | 3h") == []
}
