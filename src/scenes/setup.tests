// Runs the real main on a simulated machine. Each other file in this folder has the scenes for one
// topic, and main.tests has those for the command's options, files and exit codes.
import server/scenarios { CommandResult, run_command, write_file }
import ../main

// Runs `scene` on a machine that has the file `rules`, and each named file in the folder `site`.
pub fn with_site(rules: Str, files: [(Str, Str)], scene: fn()) {
  scenarios.run(main.main, autostart: false, () => {
    write_file("rules", rules)
    for (name, text) in files { write_file("site/{name}", text) }
    scene()
  })
}

// `printed` is all that the command prints, but for its last line break.
pub fn expect_run(arguments: Str, exit_code: Int, printed: Str) {
  expect run_command(arguments) == CommandResult { exit_code, stdout: "{printed}\n" }
}

pub fn refusal(message: Str) -> CommandResult {
  CommandResult { exit_code: 2, stderr: "shortcodes: {message}\n" }
}
