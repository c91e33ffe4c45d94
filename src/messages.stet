// What the user is told. Names come from the file system, so their control characters are replaced.
import io
import printf

// A command can't go on, for a reason that the user can act on.
pub data Refusal { message: Text }

pub fn no_such_wedding(name: Str) -> Refusal {
  Refusal { message: "there's no wedding called {name}" }
}

// This ends a warning that there's too little room.
pub const room_advice = "Add a drive, and run rebalance"

pub fn say(line: Str) { Console.print(printf.replace_control_chars(line)) }

pub fn warn(line: Str) {
  io.print_error("stripes: {printf.replace_control_chars(line)}")
}

pub fn size_text(bytes: Int) -> Text { printf.format_size(bytes, :decimal) }
