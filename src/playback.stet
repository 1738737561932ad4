// Plays a scenario, and writes its reports as they're made.
import ./calendar { Minute }
import ./chase
import ./network { Tally }
import ./records { Record, are_distinct }
import ./report { shows_ledger }
import ./scenario { Scenario }
import ./simulation { Conditions, Outcome }

pub type Style = full_report | chase_list

// Writes each desk's report as it's asked for, and then one of the records that they all agree on.
pub fn write_reports<E>(
  scenario: Scenario,
  conditions: Conditions,
  style: Style,
  add: fn([u8]) fails E,
) {
  claim if succeeds and style is :full_report {
    any simulation.run(_, _, _) returned outcome {
      any write_section(text, _) returned _ { shows_ledger(text, outcome.merged, scenario.end) }
    }
  }

  outcome = simulation.run(scenario, conditions, snapshot => {
    claim if succeeds and style is :full_report {
      any write_section(text, _) returned _ { shows_ledger(text, snapshot.records, snapshot.at) }
    }

    write_section(text_in(style, snapshot.desk, snapshot.at, snapshot.records), add)
  })

  merged = text_in(style, "all desks, merged,", scenario.end, outcome.merged)
  match style {
    :chase_list => add(merged)
    :full_report => {
      write_section(merged, add)
      add(traffic_line(outcome))
    }
  }
}

fn text_in(style: Style, viewer: Str, at: Minute, records: [Record]) -> Text {
  proved require are_distinct(records)
  claim if style is :full_report { shows_ledger(result, records, at) }

  match style {
    :full_report => report.text_of(viewer, at, records)
    :chase_list => chase.text_of(viewer, at, records)
  }
}

// Writes a report that isn't the last thing in the output, so a blank line follows it.
fn write_section<E>(text: Str, add: fn([u8]) fails E) {
  add(text)
  add("\n")
}

fn traffic_line(outcome: Outcome) -> Text {
  Tally { sent, lost, repeated } = outcome.traffic
  "Network: {sent.with_noun("message", "messages")} sent, {lost.with_commas()} lost, "
    + "{repeated.with_commas()} repeated, {outcome.cut_off.with_commas()} cut off by outages. "
    + "{outcome.crashes.with_noun("crash", "crashes")}.\n"
}
