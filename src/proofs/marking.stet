// Why the marks rise just as far as they have to.
part of marking

proof fn raising_follows(marks: [Mark], start: [Mark], edges: [Edge], edge: Edge, joined: Mark) {
  require follow_from(marks, start, edges),
    edges.has(edge),
    edge.source < marks.size,
    edge.target < marks.size
  require joined >> 1 == max(marks[edge.source] >> 1, marks[edge.target] >> 1)
  require (joined & 1 == 1) == (marks[edge.source] & 1 == 1 or marks[edge.target] & 1 == 1)
  claim follow_from(marks.with_item_at(edge.target, joined), start, edges)
}

spec fn is_word(number: Int) -> Bool { Int.min_value() <= number <= Int.max_value() }

proof fn notices_change(changes: Int, mark: Int, before: Int, matters: Bool) {
  require is_word(changes), is_word(mark), is_word(before)
  claim (changes | (mark ^ before) == 0) == (changes == 0 and mark == before)
  claim (changes | ((mark ^ before) & -Int(matters)) == 0)
    == (changes == 0 and (mark == before or not matters))
}

spec fn count_from(edges: [Edge], node: Int) -> Int { edges.count(edge => edge.source == node) }

spec fn count_below(edges: [Edge], node: Int) -> Int { edges.count(edge => edge.source < node) }

// Where an edge's target goes. Each group is filled from its end.
spec fn place_of(edges: [Edge], index: Int) -> Int {
  opaque

  edge = edges.get(index) else return 0
  count_below(edges, edge.source + 1) - count_from(edges[..index], edge.source) - 1
}

spec fn are_placed(nodes: [Node], edges: [Edge], count: Int) -> Bool {
  count <= edges.size
    and every index in 0..count { nodes.get(place_of(edges, index)) == edges[index].target }
}

proof fn groups_adjoin(edges: [Edge], node: Int) {
  claim count_below(edges, node + 1) == count_below(edges, node) + count_from(edges, node)
  claim count_below(edges, 0) == 0
}

proof fn is_in_its_group(edges: [Edge], index: Int) {
  require 0 <= index < edges.size
  claim count_below(edges, edges[index].source)
    <= place_of(edges, index)
    < count_below(edges, edges[index].source + 1)

  unfold place_of(edges, index)
}

proof fn places_differ(edges: [Edge], early: Int, late: Int) {
  require 0 <= early < late < edges.size
  claim place_of(edges, early) != place_of(edges, late)

  (first, second) = (Int(edges[early].source), Int(edges[late].source))
  if first == second { unfold place_of(edges, late) } else { is_in_its_group(edges, early) }
}

// The index of the edge from `source` that has `rank` others before it, among the first `end`.
spec fn nth_from(edges: [Edge], source: Int, rank: Int, end: Int) -> Int {
  require 0 <= end <= edges.size
  claim if 0 <= rank < count_from(edges[..end], source) {
    0 <= result < end
      and edges[result].source == source
      and count_from(edges[..result], source) == rank
  }

  decreases end

  if end == 0 { return 0 }
  if rank < count_from(edges[..end - 1], source) {
    nth_from(edges, source, rank, end - 1)
  } else {
    end - 1
  }
}

proof fn group_is_exact(nodes: [Node], edges: [Edge], source: Node, group: [Node]) {
  spec start = count_below(edges, source)
  spec end = count_below(edges, source + 1)

  require are_placed(nodes, edges, edges.size),
    start <= end <= nodes.size,
    group == nodes[start..end]

  claim every target in group { edges.has(Edge { source, target }) }
  claim every edge in edges {
    if edge.source == source { group.has(edge.target) }
  }

  groups_adjoin(edges, source)
  prove every at in 0..group.size { edges.has(Edge { source, target: group[at] }) } by {
    index = nth_from(edges, source, group.size - 1 - at, edges.size)
    unfold place_of(edges, index)
    prove 0 <= index < edges.size and place_of(edges, index) == start + at
    prove edges[index] == Edge { source, target: group[at] }
  }

  prove every index in 0..edges.size {
    if edges[index].source == source { group.has(edges[index].target) }
  } by {
    is_in_its_group(edges, index)
    prove group[place_of(edges, index) - start] == edges[index].target
  }
}
