// Facts about sums over the stops, for the proofs.
import ./basins { is_above }
import ./network { Network }

// A sum over a list of gauges is the sum over all stops, if none is repeated and the rest add
// nothing.
pub proof fn sum_of_listed<T: Exact>(
  items: [T],
  stop_of: fn(T) -> Int,
  size: Int,
  amount_at: fn(Int) -> Int,
) {
  require size >= 0
  require every i, a in items {
    0 <= stop_of(a) < size and every j, b in items { i == j or stop_of(a) != stop_of(b) }
  }

  require every at in 0..size {
    amount_at(at) == 0 or any item in items { stop_of(item) == at }
  }

  claim items.sum(item => amount_at(stop_of(item))) == range_list(0, size).sum(amount_at)
  decreases size

  if size == 0 { return }
  if items.find_where(item => stop_of(item) == size - 1) is some(at) {
    sum_of_listed(items.without(at), stop_of, size - 1, amount_at)
  } else {
    sum_of_listed(items, stop_of, size - 1, amount_at)
  }
}

// A sum over all stops is that over a basin, if the rest add nothing.
pub proof fn just_within(net: Network, amount_at: fn(Int) -> Int, lower: Size) {
  require lower < net.stops.size
  require every at in 0..net.stops.size { amount_at(at) == 0 or is_above(net, at, lower) }
  claim range_list(0, net.stops.size).sum(amount_at)
    == range_list(net.drainage.first[lower], lower).sum(amount_at)

  split_sum(amount_at, 0, lower, net.stops.size)
  split_sum(amount_at, 0, net.drainage.first[lower], lower)
}

pub proof fn split_sum(amount_at: fn(Int) -> Int, start: Int, middle: Int, end: Int) {
  require start <= middle <= end
  claim range_list(start, end).sum(amount_at)
    == range_list(start, middle).sum(amount_at) + range_list(middle, end).sum(amount_at)
  decreases end - middle

  if middle < end { split_sum(amount_at, start, middle, end - 1) }
}
