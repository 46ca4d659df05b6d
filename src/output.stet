import printf

// File names come from other people's drives, so they mustn't control the terminal.
pub fn say(line: Str) { Console.print(printf.replace_control_chars(line)) }
