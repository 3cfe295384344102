// A user's release proves each guard in this package's generic functions again, for their type of
// bin. For that it only uses types, `where` clauses and the short parts of claims, such as a list's
// size. So if a guard needs any other claim, test its condition, and write `else unreachable()`.

must only panic explicitly

// Each call has to be proved never to happen, and any claim can help with that.
pub fn unreachable() -> never {
  proved require false

  never
}
