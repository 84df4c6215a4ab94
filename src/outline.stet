// Divides a production file into its settings and its jobs, whose values are still text.
import unicode

// Why a file can't be used. Each problem is one line for the user.
pub data Refusal { problems: List<Text> }

pub fn mistake(line: Int, message: Str) -> Refusal {
  Refusal { problems: ["line {line}: {message}"] }
}

// A setting that has no default is required, apart from `today`.
pub table Key | default: Str?         | example: Str {
  show        | "The show"            | "The Tempest"
  starts      | none                  | "2027-02-01"
  opens       | none                  | "2027-03-19 19:30"
  days        | "Mon Tue Wed Thu Fri" | "Mon Tue Wed Thu Fri Sat"
  hours       | "09:00-17:00"         | "10:00-18:00"
  closed      | ""                    | "2027-02-15 2027-03-26"
  today       | none                  | "2027-02-09"
}

data SettingLine { line: Int, value: Str }

pub data JobLine {
  line: Int,
  name: Str,
  shortest: Str,
  likeliest: Str,
  longest: Str,
  waits_for: List<Str>,
  status: Str,
}

pub fn JobLine.name_and_line(self) -> Text { "\"{@name}\" (line {@line})" }

pub type Outline { settings: Map<Key, SettingLine>, pub readonly jobs: List<JobLine> }

pub fn Outline.parse(text: Str) -> Outline {
  // What's commented out with # is never a job.
  claim if succeeds {
    every job in result.jobs {
      if job.name.starts_with("#") { job.name.size > 1 and job.name[1].is_digit() }
    }
  }

  // Every job has a name that can be seen.
  claim if succeeds {
    every job in result.jobs { job.name.chars.any(char => not is_unseen(char)) }
  }

  var settings = Map<Key, SettingLine>(), jobs = List<JobLine>()
  for index, written in text.trim_prefix("\u{feff}").lines() {
    invariant every job in jobs { not is_hash_comment(job.name) }

    (line, content) = (index + 1, written.trim())
    visible = from_first_visible(content)
    if is_hash_comment(visible) { fail mistake(line, "comments begin with //, not #") }

    // An editor may show this as two lines, of which a comment or a title would hide the second.
    if unicode.trim(content).chars.filter_map(line_break_name).first() is some(name) {
      fail mistake(line, "{name} splits this line in two")
    }

    if content.is_empty() or visible.starts_with("//") { continue }
    if content.has('|') {
      jobs.push(parse_job(line, content))
      continue
    }

    (name, some(value)) = content.cut(':') else fail mistake(
      line,
      "expected a setting, as in \"starts: 2027-02-01\", or a job, as in \"Paint | 1d | 2d | 4d\"",
    )
    key = key_named(name) else fail mistake(
      line,
      "\"{name.trim()}\" isn't a setting. They are {Key.all.map(known => known.name).join(", ")}",
    )
    if settings.get(key) is some(first) {
      fail mistake(line, "\"{key.name}\" is already set on line {first.line}")
    }

    settings[key] = SettingLine { line, value: value.trim() }
  }

  Outline { settings, jobs }
}

// Pasted text may have characters that nobody can see.
fn is_unseen(char: Char) -> Bool {
  char.is_space() or char.is_unsafe_to_print() or unicode.is_default_ignorable(char)
}

fn from_first_visible(content: Str) -> Str {
  claim if content.starts_with("#") { result == content }

  (_, visible) = unicode.split_prefix_where(content, is_unseen)
  visible
}

// Plain spaces stay, since they can be seen between two words.
fn as_seen(text: Str) -> Text {
  var seen = ""
  for char in text.chars {
    if char == ' ' or not is_unseen(char) { seen.push_char(char) }
  }

  seen
}

// A comment as other formats write it. With a digit, as in "#2 electric", it's a job's name.
fn is_hash_comment(visible: Str) -> Bool {
  visible.starts_with("#") and visible.get(1) is not some('0'..='9')
}

// Unicode's line breaks, other than the line feed.
table line_break_name(char: Char) -> Str? {
  '\r'       => "a carriage return"
  '\u{b}'    => "a vertical tab"
  '\u{c}'    => "a form feed"
  '\u{85}'   => "a next-line character"
  '\u{2028}' => "a line separator"
  '\u{2029}' => "a paragraph separator"
  else       => none
}

fn key_named(name: Str) -> Key? { Key.from_name(name.trim().lower_ascii()) }

fn parse_job(line: Int, content: Str) -> JobLine {
  // "Show: run-through" is a fair name for a job, and a lost title doesn't change the odds.
  if content.cut(':') is (word, some(_))
      and key_named(as_seen(word)) is some(key)
      and key != :show {
    fail mistake(line, "this has both the setting \"{key.name}\" and a job. Give each its own line")
  }

  var cells = content.split('|').map(cell => cell.trim())
  if cells.size >= 4 { cells.grow_to(6, "") }
  [name, shortest, likeliest, longest, waits, status] = cells else fail mistake(
    line,
    "a job is written as: name | shortest | likeliest | longest | jobs that it waits for | status",
  )
  if name.chars.all(is_unseen) { fail mistake(line, "the job has no name") }
  if name.has(',') { fail mistake(line, "a job's name can't have a comma in it") }

  waits_for = if waits.is_empty() {
    List<Str>()
  } else {
    waits.split(',').map(other => other.trim())
  }

  JobLine { line, name, shortest, likeliest, longest, waits_for, status }
}

pub fn Outline.line_of(self, key: Key) -> Int? { @settings.get(key)?.line }

// Returns a setting's value, or its default, as `read` reads it.
pub fn Outline.setting<T: Owned>(self, key: Key, read: fn(Str) -> T?) -> T {
  if @optional_setting(key, read) is some(value) { return value }

  default = key.default
    else fail Refusal { problems: ["\"{key.name}\" has to be set, {as_in(key)}"] }
  read(default) else panic("every default can be read")
}

// Returns none if the file doesn't have the setting.
pub fn Outline.optional_setting<T: Owned>(self, key: Key, read: fn(Str) -> T?) -> T? {
  given = try @settings.get(key)
  value = read(given.value)
    else fail mistake(given.line, "can't read this setting. Write it {as_in(key)}")
  value
}

pub fn as_in(key: Key) -> Text { "as in \"{key.name}: {key.example}\"" }
