import io

// A command can't be carried out. The message tells the user why, and what to do about it.
pub data Refusal { message: Text }

pub fn Refusal.new(message: Str) -> Refusal { Refusal { message } }

// Runs `action`, and puts a failure of the disk into the words that the user is shown.
pub fn in_words<T, E>(action: fn() -> T fails Refusal | io.Error | E) -> T {
  action() catch io.Error(error) { fail Refusal(error.unquoted()) }
}
