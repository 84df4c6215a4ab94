// What the tests in this folder share. They run the real main on a simulated machine.
import server/scenarios { write_file }
import ../main

pub const one_act: [u8] = embed "../../samples/one-act.txt"
pub const one_act_midway: [u8] = embed "../../samples/one-act-midway.txt"

pub fn one_act_text() -> Text { one_act.utf8() else panic("the sample is text") }

// From a Monday to noon on the Tuesday.
pub const opens_tuesday = "starts: 2027-02-01\nopens: 2027-02-02 12:00\n"

// The machine begins with the file one-act.
pub fn with_tool(scene: fn()) {
  scenarios.run(main.main, autostart: false, () => {
    write_file("one-act", one_act)
    scene()
  })
}

const saved_reports = embed "../../test/reports/"

const footnote: Text = """
  Each range is a 95% confidence interval. It covers only the luck of the draw, which more
  trials reduce, and not any error in the estimates.

  """

// A whole report. Its file in test/reports/ has all but the footnote.
pub fn saved_report(name: Str) -> Text {
  (_, bytes) = saved_reports.first_where(file => file.0 == "{name}.txt")
    else panic("no report is saved as {name}")
  "{bytes.utf8_lossy()}\n{footnote}"
}
