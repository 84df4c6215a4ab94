// Divides a production file into its settings and its jobs, whose values are still text.
//
// Lines, cells and values are read as they're written, less any ASCII whitespace around them. Only
// the rules that keep a line from being taken for the wrong thing go by how it looks (unseen.stet).
import ./unseen { as_seen, from_first_visible, inner_line_break, is_unseen }

// Why a file can't be used. Each problem is one line for the user.
pub data Refusal { problems: List<Text> }

pub fn mistake(line: Int, message: Str) -> Refusal {
  Refusal { problems: ["line {line}: {message}"] }
}

// A setting that has no default is required, apart from `today`.
pub table Key | default: Str?         | example: Str {
  show        | "The show"            | "The Tempest"
  starts      | none                  | "2027-02-01"
  opens       | none                  | "2027-03-19 19:30"
  days        | "Mon Tue Wed Thu Fri" | "Mon Tue Wed Thu Fri Sat"
  hours       | "09:00-17:00"         | "10:00-18:00"
  closed      | ""                    | "2027-02-15 2027-03-26"
  today       | none                  | "2027-02-09"
}

data SettingLine { line: Int, value: Str }

pub data JobLine {
  line: Int,
  name: Str,
  shortest: Str,
  likeliest: Str,
  longest: Str,
  waits_for: List<Str>,
  status: Str,
}

pub fn JobLine.name_and_line(self) -> Text { "\"{@name}\" (line {@line})" }

pub type Outline { settings: Map<Key, SettingLine>, pub readonly jobs: List<JobLine> }

pub fn Outline.parse(text: Str) -> Outline {
  // What's commented out with # is never a job.
  claim if succeeds {
    every job in result.jobs {
      if job.name.starts_with("#") { job.name.size > 1 and job.name[1].is_digit() }
    }
  }

  // Every job has a name that can be seen.
  claim if succeeds {
    every job in result.jobs { job.name.chars.any(char => not is_unseen(char)) }
  }

  var settings = Map<Key, SettingLine>(), jobs = List<JobLine>()
  for index, written in text.trim_prefix("\u{feff}").lines() {
    invariant every job in jobs { not is_hash_comment(job.name) }

    (line, content) = (index + 1, written.trim())
    match kind_of(line, content) {
      :blank | :comment => {}
      :job => jobs.push(parse_job(line, content))
      :setting => {
        (key, value) = parse_setting(line, content)
        if settings.get(key) is some(first) {
          fail mistake(line, "\"{key.name}\" is already set on line {first.line}")
        }

        settings[key] = SettingLine { line, value }
      }
    }
  }

  Outline { settings, jobs }
}

type LineKind = blank | comment | job | setting

// Refuses a line that could be taken for something that it isn't. Each test says why it comes ahead
// of the rest.
fn kind_of(line: Int, content: Str) -> LineKind {
  claim if succeeds { not is_hash_comment(content) }

  if content.is_empty() { return :blank }

  // Its writer meant to leave this line out, so nothing else that's wrong with it matters.
  visible = from_first_visible(content)
  if is_hash_comment(visible) { fail mistake(line, "comments begin with //, not #") }

  // A comment or a title would hide what looks like the next line.
  if inner_line_break(content) is some(name) {
    fail mistake(line, "{name} splits this line in two")
  }

  // A job that's commented out still has its bars.
  if visible.starts_with("//") { return :comment }

  // A job may have a colon too, in its name or its status.
  if content.has('|') { :job } else { :setting }
}

// A comment as other formats write it. With a digit, as in "#2 electric", it's a job's name.
fn is_hash_comment(text: Str) -> Bool {
  text.starts_with("#") and text.get(1) is not some('0'..='9')
}

fn parse_setting(line: Int, content: Str) -> (Key, Str) {
  (name, some(value)) = content.cut(':') else fail mistake(
    line,
    "expected a setting, as in \"starts: 2027-02-01\", or a job, as in \"Paint | 1d | 2d | 4d\"",
  )
  key = key_named(name) else fail mistake(
    line,
    "\"{name.trim()}\" isn't a setting. They are {Key.all.map(known => known.name).join(", ")}",
  )
  (key, value.trim())
}

fn key_named(name: Str) -> Key? { Key.from_name(name.trim().lower_ascii()) }

fn parse_job(line: Int, content: Str) -> JobLine {
  // This comes first, or the commas in a list of dates would be blamed on the job's name.
  if leading_calendar_setting(content) is some(key) {
    fail mistake(line, "this has both the setting \"{key.name}\" and a job. Give each its own line")
  }

  var cells = content.split('|').map(cell => cell.trim())
  if cells.size >= 4 { cells.grow_to(6, "") }
  [name, shortest, likeliest, longest, waits, status] = cells else fail mistake(
    line,
    "a job is written as: name | shortest | likeliest | longest | jobs that it waits for | status",
  )
  if name.chars.all(is_unseen) { fail mistake(line, "the job has no name") }
  if name.has(',') { fail mistake(line, "a job's name can't have a comma in it") }

  waits_for = if waits.is_empty() {
    List<Str>()
  } else {
    waits.split(',').map(other => other.trim())
  }

  JobLine { line, name, shortest, likeliest, longest, waits_for, status }
}

// The setting that a job's line seems to begin with, as it does if two lines have run together.
// "Show: run-through" is a fair name for a job, and a lost title doesn't change the odds.
fn leading_calendar_setting(content: Str) -> Key? {
  (word, some(_)) = content.cut(':') else return none
  key = try key_named(as_seen(word))
  if key == :show { none } else { key }
}

pub fn Outline.line_of(self, key: Key) -> Int? { @settings.get(key)?.line }

// Returns a setting's value, or its default, as `read` reads it.
pub fn Outline.setting<T: Owned>(self, key: Key, read: fn(Str) -> T?) -> T {
  if @optional_setting(key, read) is some(value) { return value }

  default = key.default
    else fail Refusal { problems: ["\"{key.name}\" has to be set, {as_in(key)}"] }
  read(default) else panic("every default can be read")
}

// Returns none if the file doesn't have the setting.
pub fn Outline.optional_setting<T: Owned>(self, key: Key, read: fn(Str) -> T?) -> T? {
  given = try @settings.get(key)
  value = read(given.value)
    else fail mistake(given.line, "can't read this setting. Write it {as_in(key)}")
  value
}

pub fn as_in(key: Key) -> Text { "as in \"{key.name}: {key.example}\"" }
