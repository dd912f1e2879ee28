// Lemmas about splicing.

part of splicing

proof fn is_reordered(sorted: [Change], all: [Change], order: [Int]) {
  require is_permutation(order, range_list(0, all.size)), sorted.size == order.size
  require every i in 0..order.size { all.get(order[i]) == sorted[i] }
  claim is_permutation(sorted, all)

  if all.first() is some(first) {
    prove sorted == order.map(index => all.get(index) else first)
    prove all == range_list(0, all.size).map(index => all.get(index) else first)
  }
}
