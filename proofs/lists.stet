// Facts about lists, which the tuner's proofs need.

part of flatwalk

proof fn filter_drops_one<T: Exact>(items: [T], at: Int, keeps: fn(T) -> Bool) {
  require 0 <= at < items.size and every other, item in items { keeps(item) == (other != at) }

  claim identical(items.filter(keeps), items.without(at))
}
