// Keeps the package from stopping a user's release, whatever their type of bin. A release proves
// three things again for that type, and a proof that's found for one type may not be for another:
// - Each `proved require` that the program can reach, with every claim that it rests on. So the
//   package has none. Write `claim if condition { … }`, or a plain `require`.
// - Each claim on a type that the program uses, if it has any claim of its own. So a generic type
//   has none. Put the rule in its `is_valid`, and claim that wherever one is made or changed.
// - Each guard in a generic function, such as an index's. For that it only uses types, `where`
//   clauses and the short parts of claims, such as a list's size. So where a guard needs any other
//   claim, use one of the two functions below.
//
// `stet prove` here passes without those calls, but users' releases don't. test/generic_guards.sh
// and test/reproved_claims.sh look for all three.
//
// There are two ways to say that something can't happen:
// - These two functions are for what's only true of valid values. The code that uses them has to
//   claim `guards.unreachable never called` for those, which is proved in this package alone.
// - `panic("why")` is for anything else, since calling `unreachable` would put it under that claim.
//   Either `claim never panics` rules it out for all values, or else it's only tested.

must only panic explicitly

// Tests a fact that the claims already give, so that the guards after it don't need them. It has to
// be inline for its caller to learn the fact.
pub inline fn restate_for_release(fact: Bool) {
  if not fact { unreachable() }
}

// For an optional that the claims show is never none, as in `Size.of(n) else guards.unreachable()`.
pub fn unreachable() -> never { panic("flatwalk's own numbers contradict each other") }
