// These tests run the real main on a simulated machine, with the real C module.
import server/scenarios { CommandResult, run_command, start_command }

const iberia: [u8] = embed "../examples/iberia.json"
const iberia_report: [u8] = embed "../examples/iberia.txt"

fn text_of(bytes: [u8]) -> Text { bytes.utf8_lossy() }

fn with_tool(scene: fn()) {
  scenarios.run(main, autostart: false, files: [("iberia.json", text_of(iberia))], scene)
}

// Runs the example with one piece of its text changed.
fn run_changed(from: Str, to: Str) -> CommandResult {
  run_command("", input: text_of(iberia).replace(from, to))
}

test "the example is planned from a file or from standard input" with scenarios {
  with_tool(() => {
    expected = CommandResult { stdout: text_of(iberia_report) }
    expect run_command("iberia.json") == expected
    expect run_command("", input: text_of(iberia)) == expected
    expect run_command("-", input: text_of(iberia)) == expected
  })
}

test "a voyage that can't be sailed exits with 1" with scenarios {
  with_tool(() => {
    stderr = "steady-speeds: leg 2, to Lisbon, can't be sailed\n"
    expect run_changed("245", "900") == CommandResult { exit_code: 1, stderr }
  })
}

test "a missing or mistaken file exits with 2" with scenarios {
  with_tool(() => {
    expect run_command("x")
      == CommandResult { exit_code: 2, stderr: "steady-speeds: \"x\": no such file or folder\n" }
    stderr = "steady-speeds: \"legs[1].miles\": must be 0.1 to 25000\n"
    expect run_changed("245", "-245") == CommandResult { exit_code: 2, stderr }
  })
}

test "lost output exits with 3" with scenarios {
  with_tool(() => {
    process = start_command("iberia.json")
    process.close_output()
    expect process.wait_for_exit(1m) == 3
  })
}
