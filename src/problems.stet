// What's wrong in a tree, in words for the operator.
import io
import printf

// Something in the tree that can't be used as it is.
pub data Unusable { path: Text, reason: Text }

pub Unusable is Shown {
  fn text(self) -> Text { "{@path}: {@reason}" }
}

type Line = message(Text) | progress(Text)

// The problems that a run went on past. They're found during its turns, when it mustn't wait for a
// reader, so they're held to be printed later.
pub type Problems { pub readonly count: Int = 0, held: List<Line> = [] }

pub fn Problems.new() -> Problems { Problems {} }

pub fn Problems.report(edit self, message: Str) {
  @held.push(:message(message))
  @count += 1
}

// Holds a line of standard output, so that it keeps its place among the messages.
pub fn Problems.note_progress(edit self, line: Str) { @held.push(:progress(line)) }

// Call this between turns.
pub fn Problems.print_held(edit self) {
  claim after Stdout.write(_) returned _ { Stdout.flush called }

  for line in replace(edit @held, []) {
    match line {
      :message(message) => print(message)
      :progress(text) => {
        Stdout.write("{text}\n")
        _ = Stdout.flush()  // If this fails, so does main's.
      }
    }
  }
}

pub fn print(message: Str) {
  io.print_error("rollup: {printf.replace_control_chars(message)}")
}
