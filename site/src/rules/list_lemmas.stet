// Facts about lists, for the proofs that nothing is lost or repeated. None of this is built.

// If some pieces make up a list, in any order, each of its items is in one of them.
pub proof fn each_is_in_a_piece<T: Exact, U: Exact>(
  items: [T],
  piece: fn(T) -> List<U>,
  whole: [U],
) {
  require is_permutation(items.flat_map(piece), whole)
  claim every x in whole {
    any item in items { piece(item).has(x) }
  }
}

// Putting the pieces of a list in another order only reorders the list.
pub proof fn reordered_pieces<T: Exact, U: Exact>(a: [T], b: [T], piece: fn(T) -> List<U>) {
  require is_permutation(a, b)
  claim is_permutation(a.flat_map(piece), b.flat_map(piece))

  // An item's count is the sum of its counts in the pieces, and a sum ignores their order.
  prove every x in a.flat_map(piece) + b.flat_map(piece) {
    a.flat_map(piece).count_of(x) == b.flat_map(piece).count_of(x)
  } by {
    count_by_pieces(a, piece, x)
    count_by_pieces(b, piece, x)
    permutation_sum(a, b, item => piece(item).count_of(x))
  }
}

proof fn count_by_pieces<T: Exact, U: Exact>(items: [T], piece: fn(T) -> List<U>, x: U) {
  claim items.flat_map(piece).count_of(x) == items.sum(item => piece(item).count_of(x))
}
