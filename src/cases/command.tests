// Runs the real main on a simulated machine. The other files in this folder try it on handbooks
// that were written by hand, with a file for each subject.
import server/scenarios { CommandResult, run_command }
import /src/helpers { basic_rules, full_timer }
import /src/main

pub fn run_leave(arguments: Str, input: [u8] = []) -> CommandResult {
  var ended = CommandResult {}
  scenarios.run(main.main, autostart: false, () => { ended = run_command(arguments, input: input) })
  ended
}

// Runs it on a handbook that has, with no blank lines:
// - the five basic rules, where a line of `changed` replaces the one that has its first word
// - `rules`, from line 6
// - `career Ann`, and the line that she `starts` with
// - `events`, which can go on to other careers
pub fn check(
  rules: Str = "",
  events: Str = "",
  options: Str = "",
  changed: Str = "",
  starts: Str = full_timer,
) -> CommandResult {
  var lines = basic_rules.lines()
  for line in changed.lines() {
    at = lines.find_where(basic => basic.cut(' ').0 == line.cut(' ').0)
      else panic("a test changes a rule that isn't a basic one")
    lines[at] = line
  }

  lines += [rules, "career Ann", starts, events].filter(part => not part.is_empty())
  run_leave("- {options}", lines.join("\n"))
}
