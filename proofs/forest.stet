// Shows that a forest's details add up to its roots, by induction on the rows that a run covers.
part of forest

// What the details among the first `end` rows add up to, each with its sign.
spec fn details_before(forest: Forest, end: Int) -> Int {
  if end <= 0 { return 0 }
  details_before(forest, end - 1)
    + if is_detail(forest, end - 1) { signed_at(forest.rows, forest.nodes, end - 1) } else { 0 }
}

// The allowance, once for each subtotal among the first `end` rows.
spec fn slack_before(forest: Forest, end: Int) -> Int {
  if end <= 0 { return 0 }
  slack_before(forest, end - 1) + if is_detail(forest, end - 1) { 0 } else { forest.allowance }
}

spec fn is_detail(forest: Forest, row: Int) -> Bool {
  0 <= row < forest.nodes.size and forest.nodes[row].children.is_empty()
}

// With their overall signs, children come to what they give their parent, with its sign.
proof fn shares_match_signs(forest: Forest, children: [Int], sign: Sign) {
  require follow_sign(forest.nodes, children, sign)

  spec shares = children.sum(child => share_at(forest.rows, forest.nodes, child))
  claim signed_sum_of(forest.rows, forest.nodes, children)
    == if sign == :plus { shares } else { -shares }

  if not children.is_empty() {
    shares_match_signs(forest, children[..children.size - 1], sign)
  }
}

proof fn run_matches_details(forest: Forest, siblings: [Int], parent: Int?, start: Int, end: Int) {
  require tiles(forest.nodes, siblings, parent, start, end), start <= end
  decreases end - start
  claim is_within(
    signed_sum_of(forest.rows, forest.nodes, siblings)
      - (details_before(forest, end) - details_before(forest, start)),
    slack_before(forest, end) - slack_before(forest, start),
  )

  if siblings.last() is some(last) {
    node = forest.nodes[last]
    earlier = siblings[..siblings.size - 1]
    run_matches_details(forest, earlier, parent, start, node.start)
    shares_match_signs(forest, node.children, node.sign)

    if last == node.start and tiles(forest.nodes, node.children, last, last + 1, end) {
      run_matches_details(forest, node.children, last, last + 1, end)
    } else {
      run_matches_details(forest, node.children, last, node.start, last)
    }
  }
}
