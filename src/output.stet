import printf
import ./merge { Step }

// File names come from other people's drives, so they mustn't control the terminal.
pub fn say(line: Str) { Console.print(printf.replace_control_chars(line)) }

// The indented lines below a folder that has come home, or would.
pub fn report_steps(steps: [Step], refused: Set<Text>, review: Text?) {
  for step in steps {
    if refused.has(step.path) {
      say("  kept {step.path}, which changed in the studio")
    } else {
      say("  {verb_for(step)} {step.path}")
    }
  }

  if review is some(folder) { say("  for review: {folder}") }
}

fn verb_for(step: Step) -> Str {
  if step.from is none { "added" } else if step.to is none { "deleted" } else { "edited" }
}
