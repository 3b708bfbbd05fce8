// The failure for bytes that the index's writers can't have produced.
pub data Damaged {}

Damaged is Shown {
  fn text(self) -> LogLine { "the index is damaged, so build it again" }
}
