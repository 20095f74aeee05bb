// The tests in this folder run the real main, and the real C module, on a simulated machine.
import server/scenarios { CommandResult, run_command, write_file }
import ../main

// Runs `scene` on a machine that has these files, which are named net, order and cases.
pub fn with_files(net: Str, order: Str? = none, cases: Str? = none, scene: fn()) {
  scenarios.run(main.main, autostart: false, files: [("net", net)], () => {
    if order is some(text) { write_file("order", text) }
    if cases is some(text) { write_file("cases", text) }
    scene()
  })
}

// Runs a study of all three files.
pub fn study_cases(options: Str = "") -> CommandResult {
  run_command("--order order --cases cases {options} net")
}

pub fn refusal(exit_code: u8, message: Str) -> CommandResult {
  CommandResult { exit_code, stderr: "grid-order: {message}\n" }
}

// How a comparison ends if the old order fails for this reason.
pub fn no_verdict(reason: Str) -> CommandResult {
  refusal(3, "the old order fails, so there's nothing to compare with: {reason}")
}
