// The lines that a run has yet to print. A print can wait for its reader, which mustn't happen
// during a turn, so they're held here until the turn has ended.
import io
import printf

type Line =
  | problem(Text)   // for standard error
  | progress(Text)  // for standard output

// The two kinds of line share a list, so that they keep their order. `problem_count` includes those
// that have been printed.
pub type Outbox { pub readonly problem_count: Int = 0, held: List<Line> = [] }

pub fn Outbox.new() -> Outbox { Outbox {} }

pub fn Outbox.add_problem(edit self, message: Str) {
  @held.push(:problem(message))
  @problem_count += 1
}

pub fn Outbox.add_progress(edit self, line: Str) { @held.push(:progress(line)) }

// Call this between turns.
pub fn Outbox.print_held(edit self) {
  claim after Stdout.write(_) returned _ { Stdout.flush called }

  for line in replace(edit @held, []) {
    match line {
      :problem(message) => print_problem(message)
      :progress(text) => {
        Stdout.write("{text}\n")
        _ = Stdout.flush()  // If this fails, so does main's.
      }
    }
  }
}

pub fn print_problem(message: Str) {
  io.print_error("rollup: {printf.replace_control_chars(message)}")
}
