// Lemmas about splicing.

part of splicing

// Copying more of the old text changes nothing that's been made.
proof fn kept_text_is_sound(earlier: Splice, made: Splice, done: [Char], text: [Char]) {
  require earlier.is_sound(), lead_from(earlier.edits, done, earlier.record.text)
  require done.is_prefix_of(text), made.record.text == earlier.record.text + text[done.size..]
  require made == Splice { ..earlier, record: Record { ..earlier.record, text: made.record.text } }
  claim made.is_sound() and lead_from(made.edits, text, made.record.text)
}

proof fn is_reordered(sorted: [Change], all: [Change], order: [Int]) {
  require is_permutation(order, range_list(0, all.size)), sorted.size == order.size
  require every i in 0..order.size { all.get(order[i]) == sorted[i] }
  claim is_permutation(sorted, all)

  if all.first() is some(first) {
    prove sorted == order.map(index => all.get(index) else first)
    prove all == range_list(0, all.size).map(index => all.get(index) else first)
  }
}
