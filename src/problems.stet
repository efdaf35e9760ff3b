// What's wrong in a tree, in words for the operator.
import io
import printf

// Something in the tree that can't be used as it is.
pub data Unusable { path: Text, reason: Text }

pub Unusable is Shown {
  fn text(self) -> Text { "{@path}: {@reason}" }
}

// The problems that a run went on past. Each is printed as it's found.
pub type Problems { pub readonly count: Int = 0 }

pub fn Problems.new() -> Problems { Problems {} }

pub fn Problems.report(edit self, message: Str) {
  print(message)
  @count += 1
}

pub fn print(message: Str) {
  io.print_error("rollup: {printf.replace_control_chars(message)}")
}
