// The text that the ship and the port agents are given.
//
// A name from the file mustn't be able to add a line or control the terminal. So names are used as
// they are, and all text leaves through something that makes it safe: `unicode.format_table`,
// `paragraph`, or for standard error, `system.unquoted_line`.
import printf
import system
import time
import unicode
import ./call_list { LocalTime, list_calls, port_left_off_tide }
import ./comparison { Comparison }
import ./refusal { Impossible }
import ./voyage { Leg, Speed, Time, Voyage }

type Tenths = Decimal(1)
type Thousandths = Decimal(3)

fn tenths(units: Int) -> Text { Tenths.units(units).text() }
fn tonnes(kilograms: Int) -> Text { Thousandths.units(kilograms).text() }
fn hours(minutes: Int) -> Text { "{minutes / 60}:{(minutes % 60).zero_pad(2)}" }

fn date_and_time(minute: Time) -> Text {
  moment = Moment.from_seconds(minute * 60)
  clock = time.time_of_day(moment)
  "{time.date(moment)} {clock.hour.zero_pad(2)}:{clock.minute.zero_pad(2)}"
}

fn leg_label(at: Size, leg: Leg) -> Text { "leg {at + 1}, to {leg.to.name}" }

fn paragraph(lines: [Text]) -> Text {
  lines.map(line => printf.replace_control_chars(line)).join("\n") + "\n"
}

// On a leg with no open water, the pace's own speed may be above every limit, so it's not shown.
fn highest_speed(leg: Leg, speed: Speed) -> Speed {
  if leg.open_water > 0 { return speed }
  leg.slow_zones.map(zone => zone.speed(speed)).max() else panic("a leg has some distance")
}

fn passage_table(comparison: Comparison) -> Text {
  var rows: List<List<Text>> = [
    [
      "To", "Departs", "Knots", "Sailing", "Waiting", "Arrives", "In port", "Fuel", "Old knots",
      "Old fuel",
    ],
  ]

  for at, passage in comparison.new_passages {
    leg = comparison.voyage.legs[at].leg
    old_pace = comparison.old_passages[at].pace
    rows.push([
      leg.to.name,
      date_and_time(Time(passage.departs)),
      tenths(highest_speed(leg, passage.pace.speed)),
      hours(passage.pace.minutes),
      hours(passage.waiting()),
      date_and_time(Time(passage.arrives)),
      hours(passage.stay()),
      tonnes(passage.pace.fuel),
      tenths(highest_speed(leg, old_pace.speed)),
      tonnes(old_pace.fuel),
    ])
  }

  unicode.format_table(rows, [
    :left,
    :left,
    :right,
    :right,
    :right,
    :left,
    :right,
    :right,
    :right,
    :right,
  ])
}

fn slow_zone_table(comparison: Comparison) -> Text? {
  var rows: List<List<Text>> = [["To", "Slow zone", "Miles", "Knots"]]
  for at, passage in comparison.new_passages {
    leg = comparison.voyage.legs[at].leg
    for zone in leg.slow_zones {
      speed = zone.speed(passage.pace.speed)
      rows.push([leg.to.name, zone.name, tenths(zone.distance), tenths(speed)])
    }
  }

  if rows.size == 1 { return none }
  unicode.format_table(rows, [:left, :left, :right, :right])
}

fn time_summary(comparison: Comparison) -> Text {
  last = comparison.new_passages.last() else panic("a voyage has a leg")
  sums = comparison.new_totals
  parts =
    "{hours(sums.sailing)} sailing, {hours(sums.waiting)} waiting and {hours(sums.in_port)} in port"
  length = last.leaves - comparison.voyage.departs
  "The voyage takes {hours(length)}: {parts}. It ends at {date_and_time(Time(last.leaves))}."
}

fn fuel_summary(comparison: Comparison) -> List<Text> {
  new_fuel = comparison.new_totals.fuel
  old_fuel = comparison.old_fuel
  verdict = match comparison.old_fault {
    some(fault) => {
      leg = leg_label(fault.leg, comparison.voyage.legs[fault.leg].leg)
      "The old timetable isn't valid: {leg}, {fault.breach.message}."
    }
    none if new_fuel == old_fuel => "The old timetable already burns as little as it can."
    none => {
      saved = old_fuel - new_fuel
      "Saved: {tonnes(saved)} t ({(100.0 * F64(saved) / F64(old_fuel)).to_fixed(1)}%)"
    }
  }

  ["New fuel: {tonnes(new_fuel)} t", "Old fuel: {tonnes(old_fuel)} t", verdict]
}

// A line for each leg that keeps less than the margin that was asked for.
fn margin_cuts(comparison: Comparison) -> List<Text> {
  var lines = List<Text>()
  for at, priced in comparison.voyage.legs {
    (wanted, kept) = (priced.leg.margin, comparison.margins[at])
    if kept == wanted { continue }
    leg = leg_label(at, priced.leg)
    lines.push("The margin on {leg}, is cut from {hours(wanted)} to {hours(kept)}.")
  }

  lines
}

// The report's lines on cut margins, just as it shows them, for standard error.
pub fn cut_warnings(comparison: Comparison) -> List<LogLine> {
  margin_cuts(comparison).map(cut => system.unquoted_line(printf.replace_control_chars(cut)))
}

pub fn render(from: Str, comparison: Comparison) -> Text {
  var sections: List<Text> = [
    paragraph(["From {from}. Times are UTC, durations are hours:minutes, and fuel is in tonnes."]),
    passage_table(comparison),
  ]

  if slow_zone_table(comparison) is some(zones) { sections.push(zones) }
  sections.push(paragraph([time_summary(comparison)]))
  sections.push(paragraph(fuel_summary(comparison)))
  cuts = margin_cuts(comparison)
  if not cuts.is_empty() { sections.push(paragraph(cuts)) }
  sections.join("\n")
}

fn with_offset(local: LocalTime) -> Text {
  sign = if local.offset < 0 { "-" } else { "+" }
  minutes = local.offset.abs()
  "{date_and_time(local.clock)} {sign}{(minutes / 60).zero_pad(2)}:{(minutes % 60).zero_pad(2)}"
}

pub fn render_calls(comparison: Comparison) -> Text {
  var rows: List<List<Text>> = [["Port", "Booking", "Arrives", "Leaves", "In port"]]
  for at, call in list_calls(comparison) {
    rows.push([
      comparison.voyage.legs[at].leg.to.name,
      "{call.booking + 1}",
      with_offset(call.arrives),
      with_offset(call.leaves),
      hours(call.stay),
    ])
  }

  calls = unicode.format_table(rows, [:left, :right, :left, :left, :right])
  to = port_left_off_tide(comparison) else return calls
  note = paragraph(["The stay at {to.name} ends off the listed tides, so she can't sail then."])
  "{calls}\n{note}"
}

fn soonest_time(minute: Int) -> Text {
  known = Time.of(minute) else return "the year 10000"
  "{date_and_time(known)} UTC"
}

pub fn explain(voyage: Voyage, impossible: Impossible) -> LogLine {
  reason = match impossible.obstacle {
    :windows_miss_tides => "none of its windows is on a tide"
    :too_late(landfall) =>
      "the ship can't get there before {soonest_time(landfall)}, when no allowed window is left"
    :no_tide(ready) => "the stay can't end before {soonest_time(ready)}, when no tide is left"
    :past_calendar(_) => "the stay would run past the year 9999"
    :no_booking(_) => "no booking that she can reach lets her leave"
  }

  leg = leg_label(impossible.leg, voyage.legs[impossible.leg])
  system.unquoted_line("{leg}, can't be sailed: {reason}")
}
