// These tests run the real main on a simulated machine, with the real C module.
import json
import server/scenarios { CommandResult, run_command, start_command }

// NAME.json is a voyage, NAME.txt is its report, and NAME.calls.txt is its list of calls.
const examples = embed "../examples/"
const cases = embed "../test/cases/"

fn fixture(name: Str) -> Text {
  (_, bytes) = examples.first_where(file => file.0 == name)
    else cases.first_where(file => file.0 == name)
    else panic("no such file")
  bytes.utf8_lossy()
}

fn with_tool(scene: fn()) {
  scenarios.run(main, autostart: false, files: [("cruise.json", fixture("cruise.json"))], scene)
}

// Runs a voyage with some of its fields changed. Each change is a field's path and its new JSON.
fn run_changed(name: Str, changes: [(Str, Str)], options: Str = "") -> CommandResult {
  var voyage = json.parse(fixture("{name}.json")).tree()
  for (field, value) in changes {
    path = field.replace("[", ".").replace("]", "")
    new_value = json.parse(value).tree()
    _ = voyage.edit_at(path.split('.').list(), was => was = new_value) else panic("no such field")
  }

  run_command(options, input: voyage.json())
}

test "the example is planned from a file or from standard input" with scenarios {
  with_tool(() => {
    expected = CommandResult { stdout: fixture("cruise.txt") }
    expect run_command("cruise.json") == expected
    expect run_command("", input: fixture("cruise.json")) == expected
    expect run_command("-", input: fixture("cruise.json")) == expected
  })
}

fn refusal(leg: Str, reason: Str) -> CommandResult {
  CommandResult { exit_code: 1, stderr: "steady-speeds: leg {leg}, can't be sailed: {reason}\n" }
}

test "a voyage that can't be sailed exits with 1, and says why" with scenarios {
  with_tool(() => {
    expect run_changed("cruise", [("legs[1].miles", "900")]) == refusal(
      "2, to Lisbon",
      "the ship can't get there before 2027-05-05 04:34 UTC, when no allowed window is left",
    )

    expect run_changed("cruise", [("legs[2].windows[0].closes", `"2027-05-05T17:00:00+02:00"`)])
      == refusal("3, to Seville", "none of its windows is on a tide")
    expect run_changed("cruise", [("legs[2].min_stay_minutes", "1800")]) == refusal(
      "3, to Seville",
      "the stay can't end before 2027-05-06 21:30 UTC, when no tide is left",
    )
  })
}

test "a window or a tide that's missed by one minute is refused with that minute" with scenarios {
  with_tool(() => {
    expect run_changed("old_misses_window", [
      ("legs[0].windows[0].opens", `"2027-06-06T07:00:00+02:00"`),
      ("legs[0].windows[0].closes", `"2027-06-06T09:00:00+02:00"`),
      ("legs[1].windows[0].opens", `"2027-06-07T02:00:00+02:00"`),
      ("legs[1].windows[0].closes", `"2027-06-07T04:10:00+02:00"`),
    ])
      == refusal(
        "2, to Marseille",
        "the ship can't get there before 2027-06-07 02:11 UTC, when no allowed window is left",
      )

    expect run_changed("old_has_no_tide", [("legs[0].min_stay_minutes", "811")]) == refusal(
      "1, to Huelva",
      "the stay can't end before 2027-06-06 17:31 UTC, when no tide is left",
    )
  })
}

test "each voyage gets the report or the list of calls that's saved for it" with scenarios {
  saved = each(
    "times_to_leave.txt",
    "all_slow_zone.txt",
    "old_misses_window.txt",
    "old_has_no_tide.txt",
    "old_outstays_booking.txt",
    "overlapping_bookings.txt",
    "leave_by_meets_tide.txt",
    "margins.txt",
    "margin_before_tide_closes.txt",
    "margin_spent_waiting.txt",
    "margin_on_same_tide.txt",
    "margin_on_later_tide.txt",
    "booking_too_short.calls.txt",
    "cheaper_later_booking.calls.txt",
    "clock_change.calls.txt",
    "ends_off_tide.calls.txt",
    "ends_on_tide.calls.txt",
    "margin_before_leave_by.calls.txt",
    "margin_under_later_booking.calls.txt",
  )

  with_tool(() => {
    options = if saved.ends_with(".calls.txt") { "--calls" } else { "" }
    expect run_command(options, input: fixture("{saved.cut('.').0}.json"))
      == CommandResult { stdout: fixture(saved) }
  })
}

test "with a smaller margin the earlier booking will do" with scenarios {
  with_tool(() => {
    stdout = """
      Port   Booking  Arrives                  Leaves                   In port
      Split        1  2027-06-09 07:45 +02:00  2027-06-09 15:45 +02:00     8:00

      """
    expect run_changed("margin_under_later_booking", [("legs[0].margin_minutes", "15")], "--calls")
      == CommandResult { stdout }
  })
}

fn run_with_margins(first: Str, second: Str, third: Str) -> CommandResult {
  run_changed("margins", [
    ("legs[0].margin_minutes", first),
    ("legs[1].margin_minutes", second),
    ("legs[2].margin_minutes", third),
  ])
}

fn cut(leg: Str, from: Str, to: Str) -> Text {
  "steady-speeds: The margin on leg {leg}, is cut from {from} to {to}.\n"
}

test "she keeps as much of a margin as she can, and each cut is named" with scenarios {
  with_tool(() => {
    expect run_with_margins("90", "90", "90").stderr == ""
    expect run_with_margins("120", "120", "120") == CommandResult {
      stdout: fixture("margins.one_cut.txt"),
      stderr: cut("3, to Genoa", "2:00", "0:36"),
    }

    expect run_with_margins("600", "600", "20") == CommandResult {
      stdout: fixture("margins.two_cuts.txt"),
      stderr: cut("1, to Palma", "10:00", "5:26") + cut("2, to Marseille", "10:00", "0:05"),
    }

    expect run_command("--calls", input: fixture("margin_cut_by_a_minute.json")) == CommandResult {
      stdout: fixture("margin_cut_by_a_minute.calls.txt"),
      stderr: cut("1, to Palma", "1:07", "1:06"),
    }
  })
}

test "a margin is cut at a valid old timetable's fuel, or else when she's flat out" with scenarios {
  (name, from, to) =
    each(("margin_cut_to_nothing", "0:30", "0:00"), ("margin_flat_out", "8:00", "7:00"))
  with_tool(() => {
    expect run_command("", input: fixture("{name}.json"))
      == CommandResult { stdout: fixture("{name}.txt"), stderr: cut("1, to Palma", from, to) }
  })
}

// Flat out she'd have 480 minutes in hand, and at the old module's speed 121.
test "a cut margin gets the calls that asking for that much would" with scenarios {
  (margin, shown) = each(("300", "5:00"), ("1440", "24:00"))
  with_tool(() => {
    stdout =
      run_changed("margin_before_leave_by", [("legs[0].margin_minutes", "121")], "--calls").stdout
    expect run_changed("margin_before_leave_by", [("legs[0].margin_minutes", margin)], "--calls")
      == CommandResult { stdout, stderr: cut("1, to Messina", shown, "2:01") }
  })
}

test "a margin outside 0 to 1440 exits with 2" with scenarios {
  with_tool(() => {
    stderr = "steady-speeds: \"legs[0].margin_minutes\": must be 0 to 1440\n"
    expect run_changed("margin_before_leave_by", [("legs[0].margin_minutes", each("-5", "1441"))])
      == CommandResult { exit_code: 2, stderr }
  })
}

test "a booking that ends a minute before the tide comes is refused with 1" with scenarios {
  with_tool(() => {
    change = ("legs[0].windows[0].leave_by", `"2027-05-06T18:19:00+02:00"`)
    expect run_changed("leave_by_meets_tide", [change], each("", "--calls"))
      == refusal("1, to Seville", "no booking that she can reach lets her leave")
  })
}

test "a leave_by before leave_from exits with 2" with scenarios {
  with_tool(() => {
    change = ("legs[0].windows[0].leave_by", `"2027-06-06T17:59:00+02:00"`)
    stderr = "steady-speeds: \"legs[0].windows[0]\": leave_by is before leave_from\n"
    expect run_changed("times_to_leave", [change], each("", "--calls"))
      == CommandResult { exit_code: 2, stderr }
  })
}

test "a leave_from on the day before its booking opens exits with 2" with scenarios {
  with_tool(() => {
    change = ("legs[0].windows[0].leave_from", `"2027-06-05T18:00:00+02:00"`)
    stderr = "steady-speeds: \"legs[0].windows[0]\": leave_from is before it opens\n"
    expect run_changed("margins", [change], each("", "--calls"))
      == CommandResult { exit_code: 2, stderr }
  })
}

test "a stay that runs past the year 9999 isn't blamed on the tide" with scenarios {
  (at, leg) = each((0, "1, to Vigo"), (2, "3, to Seville"), (3, "4, to Funchal"))
  with_tool(() => {
    expect run_changed("cruise", [("legs[{at}].min_stay_minutes", "5000000000")])
      == refusal(leg, "the stay would run past the year 9999")
  })
}

test "a line break in a name is replaced in a cut, and escaped in a refusal" with scenarios {
  forged = ("legs[0].to", `"A\nB"`)
  with_tool(() => {
    expect run_changed("margin_flat_out", [forged]).stderr
      == cut("1, to A\u{fffd}B", "8:00", "7:00")
    expect run_changed("margin_flat_out", [forged, ("legs[0].min_stay_minutes", "481")])
      == refusal(`1, to A\x0aB`, "no booking that she can reach lets her leave")
  })
}

test "a missing or mistaken file exits with 2" with scenarios {
  with_tool(() => {
    expect run_command("x")
      == CommandResult { exit_code: 2, stderr: "steady-speeds: \"x\": no such file or folder\n" }
    stderr = "steady-speeds: \"legs[1].miles\": must be 0.1 to 25000\n"
    expect run_changed("cruise", [("legs[1].miles", "-245")])
      == CommandResult { exit_code: 2, stderr }
  })
}

test "a mistaken command line exits with 2, and a request for help with 0" with scenarios {
  with_tool(() => {
    mistake = run_command(each("--fast cruise.json", "cruise.json cruise.json"))
    expect mistake.exit_code == 2 and mistake.stdout == ""
    help = run_command("--help")
    expect help.exit_code == 0
      and help.stdout.starts_with("usage: steady-speeds [options] [FILE]\n")
  })
}

test "lost output exits with 3" with scenarios {
  with_tool(() => {
    process = start_command(each("cruise.json", "--calls cruise.json"))
    process.close_output()
    expect process.wait_for_exit(1m) == 3
  })
}
