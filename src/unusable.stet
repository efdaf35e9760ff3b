// What's wrong in a tree, in words for the operator.

// Something in the tree that can't be used as it is.
pub data Unusable { path: Text, reason: Text }

pub Unusable is Shown {
  fn text(self) -> Text { "{@path}: {@reason}" }
}
