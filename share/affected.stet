// Which sessions go to a substitute. The page lists just those that the server will change.

// The absent instructor's sessions on the chosen days, each list in the order that they start.
pub data Affected<T> {
  to_come: List<T> = [],
  begun: List<T> = [],
  claimed: List<T> = [],  // These keep their instructor, who is the one to decide the claims.
}

// With `has_taught`, the office says that the substitute taught those that have begun.
pub fn Affected.changing<T: Copy>(take self, has_taught: Bool) -> List<T> {
  if has_taught { @begun + @to_come } else { @to_come }
}
