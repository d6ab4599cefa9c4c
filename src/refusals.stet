// A file or a check that the command won't use, and why.
pub data Refusal { name: Text, reason: LogLine }

pub Refusal is Shown {
  fn text(self) -> LogLine { "{@name}: {@reason}" }
}
