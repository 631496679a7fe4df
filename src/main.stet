// shortcodes PAGES [--rules FILE] [--out FOLDER] [--changes] [--extension EXT]...
import cli
import error
import io
import printf
import system
import ./inventory { Inventory }
import ./output
import ./rule { Rules }
import ./rules_file
import ./site { Site }

// Rewrites the shortcodes in a folder of pages by declared rules, and lists those that remain.
data Options {
  pages: cli.File,
  rules: cli.File?,        // the rules to apply. Without any, it only takes an inventory
  out: cli.File?,          // the new folder to write. Without one, it only reports
  changes: Bool,           // list each rewritten shortcode, with its old and new opening tags
  extensions: List<Text>,  // what pages' names end in, in place of html, htm, md and txt
}

Options is cli.Cli {
  pages as "PAGES", out as "--out FOLDER", extensions as "--extension EXT"
}

const usual_extensions: List<Text> = ["html", "htm", "md", "txt"]

// Each case holds the message for the user.
type Failure = bad_input(Text) | write_failed(Text)

fn main() -> u8 {
  options = cli.read<Options>("shortcodes", reject_repeats: true) catch e { return cli.report(e) }
  run(options) catch failure {
    match failure {
      :bad_input(message) => report_error(2, message)
      :write_failed(message) => report_error(3, message)
    }
  }
}

// Returns 1 if anything was left alone or skipped, and otherwise 0.
fn run(options: Options) -> u8 {
  // Without --out, no file is changed.
  claim never uses files except [files.read, output.save]
  claim if options.out is none { output.save never called }

  // The output is only saved once it's known to be outside the folder of pages.
  claim before output.save(folder, _, _, _) {
    any io.is_within(inner, outer) returned is_inside {
      inner == folder and outer == options.pages.path() and not is_inside
    }
  }

  // The run is clean only if no tag was left alone and no file was skipped.
  claim if succeeds {
    any migrate(scanned, _, _) returned listed {
      result == if listed.left_alone_count() == 0 and scanned.skipped.is_empty() { 0 } else { 1 }
    }
  }

  // Each warning is printed.
  claim if succeeds { print_lines returned _ }
  claim before print_lines(lines) {
    last migrate returned listed and every warning in listed.warnings() { lines.has(warning) }
  }

  rules: Rules = if options.rules is some(file) { read_rules(file) } else { Map() }
  found = scan_site(options)
  inventory = migrate(found, rules, options) catch io.Error(e) {
    fail Failure.bad_input(e.unquoted())
  }

  warnings =
    found.skipped.map(message => printf.replace_control_chars(message)) + inventory.warnings()
  print_report(found, inventory, warnings) catch e {
    fail Failure.write_failed("the report is incomplete: {e.unquoted()}")
  }

  if warnings.is_empty() { 0 } else { 1 }
}

fn read_rules(file: cli.File) -> Rules {
  text = io.read_text(file.path()) catch e { fail Failure.bad_input(e.unquoted()) }
  rules_file.parse(text) catch line {
    fail Failure.bad_input("{file.text()}:{line.number}: {line.mistake.message}")
  }
}

fn scan_site(options: Options) -> Site {
  extensions = if options.extensions.is_empty() { usual_extensions } else { options.extensions }
  found = site.scan(options.pages.path(), extensions) catch e {
    fail Failure.bad_input(e.unquoted())
  }

  if found.pages.is_empty() and found.skipped.is_empty() {
    fail Failure.bad_input("{options.pages.text()}: no file's name ends in {extensions.join(", ")}")
  }

  found
}

fn migrate(found: Site, rules: Rules, options: Options) -> Inventory {
  claim if succeeds {
    last Site.migrate returned listed and identical(listed, result)
  }

  out = options.out else return found.migrate(rules, options.changes, (_, _) => {})
  if io.is_within(out.path(), options.pages.path()) {
    fail Failure.bad_input("--out has to be outside the folder of pages")
  }

  output.save(out.path(), found, rules, options.changes) catch error.Error(e) {
    fail Failure.write_failed(e.operator_message())
  }
}

fn print_report(found: Site, inventory: Inventory, warnings: [Text]) {
  var changes = inventory.change_lines()
  if not changes.is_empty() { changes.push("") }
  print_lines(changes + warnings)
  pages = found.pages.size.with_noun("page", "pages")
  others = found.other_file_count.with_noun("other file", "other files")
  io.with_stdout(add => {
    if not warnings.is_empty() { add("\n") }
    add("{inventory.summary()}\nRead {pages}, and passed over {others}.\n")
  })
}

fn print_lines(lines: [Text]) {
  claim if succeeds { io.printed() == lines.flat_map(line => "{line}\n".bytes) }

  io.with_stdout(add => for line in lines { add("{line}\n") })
}

fn report_error(exit_code: u8, message: Str) -> u8 {
  io.report(exit_code, "shortcodes: {system.unquoted_line(message)}")
}
