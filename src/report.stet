// The report that the production manager reads.
import printf
import time { Date }
import ./calendar { weekday_of }
import ./odds { Share }
import ./production { Production }
import ./simulation { Tally }

pub fn write(show: Production, tally: Tally, seed: u64) -> Text {
  [heading(show, tally, seed), readiness(tally), footnote].join("\n")
}

const footnote: Text = """
  Each range is a 95% confidence interval. It covers only the luck of the draw, which more
  trials reduce, and not any error in the estimates.

  """

fn heading(show: Production, tally: Tally, seed: u64) -> Text {
  clock = "{(show.opens_at / 60).zero_pad(2)}:{(show.opens_at % 60).zero_pad(2)}"
  """
    {printf.replace_control_chars(show.title)} opens on {long_date(show.opens_on)} at {clock}.
    {counted(show.job_names.size, "job")}, {counted(tally.trials(), "trial")}, seed {seed}

    """
}

fn readiness(tally: Tally) -> Text {
  ready = Share { count: tally.on_time, total: tally.trials() }
  """
    ODDS OF BEING READY: {ready.percent()} (range {ready.range()})
    {counted(tally.on_time, "trial")} on time, {tally.late.with_commas()} late

    """
}

fn counted(count: Int, noun: Str) -> Text {
  "{count.with_commas()} {noun}{if count == 1 { "" } else { "s" }}"
}

// As in Fri 19 Mar 2027.
fn long_date(date: Date) -> Text {
  "{weekday_of(date).short_name} {date.day} {time.month_names[date.month - 1][..3]} {date.year}"
}
