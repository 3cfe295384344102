// Keeps the package from stopping a user's release, whatever their type of bin. A release proves
// three things again for that type, and a proof that's found for one type may not be for another:
// - Each `proved require` that the program can reach, with every claim that it rests on. So the
//   package has none. Write `claim if condition { … }`, or a plain `require`.
// - Each claim on a type that the program uses, if it has any claim of its own. So a generic type
//   has none. Put the rule in its `is_valid`, and claim that wherever one is made or changed.
// - Each guard in a generic function. For that it only uses types, `where` clauses and the short
//   parts of claims, such as a list's size. So if a guard needs any other claim, test its
//   condition, and write `else unreachable()`.

must only panic explicitly

// Code that leads here has to claim `unreachable never called`, for valid values. That's proved in
// this package, with the help of any claim, and a user's release doesn't need it.
pub fn unreachable() -> never { panic("flatwalk's own numbers contradict each other") }
