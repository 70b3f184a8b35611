// Runs the real main on a simulated machine. The tests that do so are in command/, by subject.
import server/scenarios { CommandResult }
import ./command/samples { two_duels }

// The machine has a results file called "in".
pub fn with_tool(scene: fn()) {
  scenarios.run(main, autostart: false, files: [("in", two_duels)], scene)
}

const expected_reports = embed "command/expected/"

// The command has to succeed, and print just the report that's in this file of command/expected/.
pub fn expect_report(ran: CommandResult, file: Str) {
  (_, report) = expected_reports.first_where(((name, _)) => name == file)
    else panic("that's not an expected report")
  expect ran == CommandResult { stdout: report.utf8_lossy() }
}

// The command has to stop with this code, and print nothing but the message.
pub fn expect_refusal(ran: CommandResult, exit_code: Int, message: Str) {
  expect ran == CommandResult { exit_code, stderr: "medals: {message}\n" }
}
