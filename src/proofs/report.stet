part of report

proof fn pairs_read_back(pairs: [Text], patterns: [Pattern]) {
  require pairs.size == patterns.size > 0
  require every k, pair in pairs {
    not pair.has('\n') and are_pairs(pair.parts(','), [patterns[k]])
  }

  decreases pairs.size
  claim not pairs.join(",").has('\n') and are_pairs(pairs.join(",").parts(','), patterns)

  last = pairs.size - 1
  if last > 0 { pairs_read_back(pairs[..last], patterns[..last]) }
}
