// Words what a run tells its user about each label, and gives the exit code that goes with it.
import io
import printf
import ./readability { Percent }
import ./studio { Warning }

// What to tell the user about something that couldn't be done.
pub data Refusal { message: Text }

pub fn refusal(path: Path, reason: Str) -> Refusal { Refusal { message: "{path}: {reason}" } }

pub fn refusal_for(error: io.Error) -> Refusal { Refusal { message: "{error.unquoted()}" } }

pub type Outcome = checked(List<Warning>) | unmarked | refused(Refusal)

pub const all_readable: u8 = 0
const some_unreadable: u8 = 1
pub const some_not_made: u8 = 2

// Prints a label's lines, and returns the exit code that it calls for.
pub fn print(name: Str, outcome: Outcome, limit: Percent) -> u8 {
  claim result == match outcome {
    :refused(_) => 2
    :checked(warnings) if warnings.size > 0 => 1
    else => 0
  }

  // Each warning gets a line, and then no line says that all is well.
  claim if outcome is :checked(warnings) and warnings.size > 0 {
    say.calls.size == warnings.size and every each in warnings { describe(warning: each) called }
  }

  match outcome {
    :refused(refused) => {
      complain(refused)
      some_not_made
    }
    :unmarked => {
      say("{name}: no wording is marked, so none was checked")
      all_readable
    }
    :checked(warnings) => {
      if warnings.is_empty() { say("{name}: all of the marked wording is readable") }
      for warning in warnings { say("{name}: warning: {describe(warning, limit)}") }
      if warnings.is_empty() { all_readable } else { some_unreadable }
    }
  }
}

fn describe(warning: Warning, limit: Percent) -> Text {
  match warning.trouble {
    :out_of_sight => "\"{warning.name}\" curves out of sight"
    :squeezed(size) => "\"{warning.name}\" is squeezed to {size}%, and the limit is {limit}%"
    :on_backdrop => "\"{warning.name}\" falls on the photo's backdrop"
  }
}

fn say(line: Str) { Console.print(printf.replace_control_chars(line)) }

pub fn complain(refused: Refusal) {
  io.print_error("labelwrap: {printf.replace_control_chars(refused.message)}")
}
