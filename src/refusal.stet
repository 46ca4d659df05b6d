// A command can't be carried out. The message tells the user why, and what to do about it.
pub data Refusal { message: Text }

pub fn Refusal.new(message: Str) -> Refusal { Refusal { message } }
