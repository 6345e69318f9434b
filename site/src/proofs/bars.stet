part of bars

proof fn shares_add_up(facets: [Facet], lines: [Line], amount: fn(Line) -> Int) {
  require every line in lines { facets.count(facet => facet.has(line.segment)) == 1 }
  claim facets.sum(facet => lines.filter(line => facet.has(line.segment)).sum(amount))
    == lines.sum(amount)

  if lines.last() is some(last) {
    earlier = lines[..lines.size - 1]
    shares_add_up(facets, earlier, amount)
    a_line_adds_to_its_shares(facets, earlier, last, amount)
  }
}

proof fn a_line_adds_to_its_shares(
  facets: [Facet],
  lines: [Line],
  added: Line,
  amount: fn(Line) -> Int,
) {
  claim facets.sum(facet => (lines + [added]).filter(line => facet.has(line.segment)).sum(amount))
    == facets.sum(facet => lines.filter(line => facet.has(line.segment)).sum(amount))
      + amount(added) * facets.count(facet => facet.has(added.segment))

  if facets.size > 0 {
    a_line_adds_to_its_shares(facets[..facets.size - 1], lines, added, amount)
  }
}
