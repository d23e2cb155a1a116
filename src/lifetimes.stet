// Works out when each object dies, from the pieces of a run.
//
// An object is live at a point if it can be reached there from an object that's held, or that the
// run goes on to use. Marking the heap at every point would take quadratic time, so this is the
// Merlin algorithm (Hertz and others, 2002). Each object is stamped whenever it's used or loses a
// reference. An object's pointers can't change once it's dead, so it lives until the latest stamp
// of any object that reaches it when the run is over.
//
// The trace can only use an object while its id names it. So if no named object reaches it, its
// death is settled, and a *pruning* now and then records those deaths and forgets the objects.
import ./marking { Edge, Mark, Node, as_reached, is_reached, mark_of, stamp_of }
import ./names { Name }
import ./pieces {
  Export, Import, Link, Objects, field_bit, import_number, local_count, no_object, wide_field,
}
import ./timeline { Death, are_in_order, dead_by }

// The first node stands for no object. It's never pruned, and no edge leads to it.
const no_node: Node = 0

// Most fields are small numbers and are only written once, and such a pointer is just added to a
// list of edges. To tell which they are, each object has the `field_bit` of each that has been
// written. Any other pointer goes in a map. Once a small field does, all of that object's bits are
// set, and its edges are *stale* until the next pruning has checked them against the map.
type Written = u32

const small_fields = 256
const small_field_bits: List<Written> = List.filled_by(small_fields, field => field_bit(u16(field)))
const uses_map: Written = 1 << 31

// `since` is the stretch in which it was first put in the map.
data Pointer { target: Node, since: Int }

pub type Graph {
  // These three are by node.
  marks: List<Mark> = [0],
  sizes: List<u16> = [0],
  written: List<Written> = [0],
  large_sizes: List<(Node, Int)> = [],  // for the nodes whose `sizes` entry is `large`
  // These two are in step.
  edges: List<Edge> = [],
  fields: List<u8> = [],
  pointers: Map<(Node, u64), Pointer> = Map(),
  has_stale_edges: Bool = false,
  named: List<Node> = [],  // by name
  now: Int = 0,
  deaths: Deaths = Deaths {},
  slack: Int,
  prune_at: Int,
  locals: List<Node> = List.filled(local_count, no_node),  // the nodes of one piece's objects
  moved: List<Node> = [],                                  // where a pruning put each node
}

// Its `weight` grows by at least `slack` between one pruning and the next.
pub fn Graph.new(slack: Int) -> Graph { Graph { slack, prune_at: slack } }

// A measure of the memory that it takes. An object has 31 edges at most, but any number of pointers
// in the map.
fn Graph.weight(self) -> Int { @marks.size + @pointers.size }

// Room that isn't used takes no memory, but each list that's outgrown does.
fn Graph.reserve(edit self) {
  @marks.reserve(3 * @slack)
  @sizes.reserve(3 * @slack)
  @written.reserve(3 * @slack)
  @moved.reserve(3 * @slack)
  @edges.reserve(4 * @slack)
  @fields.reserve(4 * @slack)
}

// What the graph needs of a piece. `names` has the imports' names, and then the exports'.
pub data Changes {
  objects: Objects,
  imports: List<Import>,
  exports: List<Export>,
  names: List<Name>,
  point_count: Int,
}

pub fn Graph.add(edit self, changes: Changes) {
  Changes { objects, imports, exports, names, point_count } = changes
  if @marks.size == 1 { @reserve() }
  if @weight() >= @prune_at { @prune() }

  now = @now

  // The imports are scattered, and short loops let more of the waits for memory overlap.
  import_count = imports.size
  for index in 0..import_count { @locals[import_number(index)] = @named[names[index]] }
  for node in @locals[local_count - import_count..] { @written.prefetch(node) }
  for index, used in imports {
    @marks[@locals[import_number(index)]] = mark_of(now + used.stamp)
  }

  first = @marks.size
  count = objects.sizes.size
  count_up(u32(first), edit @locals[1..count + 1])
  @marks.grow_by(count, 0)
  widen_stamps(objects.stamps, now, edit @marks[first..])
  @sizes.extend(objects.sizes)
  for (object, bytes) in objects.large_sizes { @large_sizes.push((@locals[object], bytes)) }
  @written.grow_by(count, 0)

  exported = names[import_count..]
  @named.grow_to(Int(exported.max() else 0) + 1, no_node)
  for index, export in exports { @named[exported[index]] = @locals[export.object] }

  @add_links(objects.links, objects.wide_fields)
  for death in objects.deaths { @deaths.add(Death { ..death, stretch: now + death.stretch }) }
  @now += point_count
}

simd fn count_up(first: Node, edit nodes: [Node]) {
  require first + nodes.size <= Node.max_value()

  for index in 0..nodes.size { nodes[index] = u32(first + index) }
}

simd fn widen_stamps(stamps: [u16], now: Size, edit marks: [Mark]) {
  require marks.size == stamps.size

  for index, stamp in stamps { marks[index] = mark_of(now + stamp) }
}

fn Graph.add_links(edit self, links: [Link], wide_fields: [u64]) {
  first = @edges.size
  @edges.grow_by(links.size, Edge { source: no_node, target: no_node })
  @fields.grow_by(links.size, 0)
  var others = List<Link>()
  count = add_edges(
    links,
    @locals,
    edit @written,
    edit @edges[first..],
    edit @fields[first..],
    edit others,
  )
  @edges.truncate(first + count)
  @fields.truncate(first + count)

  var wide_count = 0
  for link in others {
    field = if link.field == wide_field { wide_fields[wide_count] } else { u64(link.field) }
    wide_count += Int(link.field == wide_field)
    @overwrite(@locals[link.source], field, @locals[link.target], @now + link.stamp)
  }
}

// Makes an edge of each link that's the first in a small field, and returns how many there are.
fn add_edges(
  links: [Link],
  locals: [Node],
  edit written: [Written],
  edit edges: [Edge],
  edit fields: [u8],
  edit others: List<Link>,
) -> Int {
  require locals.size == local_count, fields.size == edges.size

  var count = 0
  for link in links {
    source = locals[link.source]
    if link.field < small_fields
        and link.target != no_object
        and written[source] & small_field_bits[link.field] == 0 {
      written[source] |= small_field_bits[link.field]
      edges[count] = Edge { source, target: locals[link.target] }
      fields[count] = u8(link.field)
      count += 1
    } else if link.target != no_object
        or link.field >= small_fields
        or written[source] & small_field_bits[link.field] != 0 {
      others.push(link)
    }
  }

  count
}

fn Graph.overwrite(edit self, source: Node, field: u64, target: Node, stamp: Int) {
  is_small = field < small_fields
  if is_small and @written[source] & uses_map == 0 {
    @written[source] = Written.max_value()
    @has_stale_edges = true
  }

  edit pointer = @pointers.get_or_insert((source, field), Pointer { target: no_node, since: stamp })
  lost = replace(edit pointer.target, target)
  @marks[lost] = max(@marks[lost], mark_of(stamp))
  if target == no_node and not is_small { @pointers.swap_remove((source, field)) }
}

// Ends the run, and returns the deaths in order. Whatever the `held` names reach never dies.
pub fn Graph.finish(take self, held: [Name]) -> List<Death> {
  claim are_in_order(result)

  var graph = take self
  graph.named = held.map(name => graph.named[name])
  graph.mark()
  graph.remove_dead_nodes()
  graph.deaths.tidy()
  take graph.deaths.list
}

fn Graph.prune(edit self) {
  @mark()
  @remove_dead_nodes()
  @renumber()
  @prune_at = @weight() + max(@slack, @weight())
}

// Spreading a stamp along a pointer that's later overwritten does no harm, since its target then
// gets a later stamp anyway.
fn Graph.mark(edit self) {
  if @has_stale_edges { @remove_stale_edges() }
  for node in @named { @marks[node] = as_reached(@marks[node]) }
  @marks[no_node] = as_reached(0)

  for (source, _), pointer in @pointers {
    if pointer.target != no_node { @edges.push(Edge { source, target: pointer.target }) }
  }

  marking.spread(edit @marks, @edges)
  @edges.truncate(@fields.size)
}

// Moves the edges of objects that have begun to use the map into it, unless they've been
// overwritten.
fn Graph.remove_stale_edges(edit self) {
  var kept = 0
  for index in 0..@edges.size {
    (edge, field) = (@edges[index], @fields[index])
    if @written[edge.source] & uses_map != 0 {
      key = (edge.source, u64(field))
      if @pointers.get(key) is some(pointer) {
        @marks[edge.target] = max(@marks[edge.target], mark_of(pointer.since))
      } else {
        @pointers[key] = Pointer { target: edge.target, since: 0 }
      }

      continue
    }

    (@edges[kept], @fields[kept]) = (edge, field)
    kept += 1
  }

  @edges.truncate(kept)
  @fields.truncate(kept)
  @has_stale_edges = false
}

// The bytes, if an object with this mark has died by position `at`, and otherwise 0.
spec fn if_dead_by(mark: Mark?, bytes: Int, at: Int) -> Int {
  if mark is some(known) and known & 1 != 1 and known >> 1 < at { bytes } else { 0 }
}

// What the `sizes` of the first `count` nodes add to the bytes that are dead by `at`.
spec fn sizes_dead_by(marks: [Mark], sizes: [u16], count: Int, at: Int) -> Int {
  range_list(0, count).sum(node => if_dead_by(marks.get(node), sizes.get(node) else 0, at))
}

spec fn excess_dead_by(marks: [Mark], large_sizes: [(Node, Int)], at: Int) -> Int {
  large_sizes.sum(((node, bytes)) => if_dead_by(marks.get(node), bytes - pieces.large, at))
}

fn Graph.remove_dead_nodes(edit self) {
  // Each object that isn't reached dies once, at its stamp, with all of its bytes. No other dies.
  claim every at: Int {
    dead_by(@deaths.list, at)
      == dead_by(old @deaths.list, at)
        + excess_dead_by(old @marks, @large_sizes, at)
        + sizes_dead_by(old @marks, old @sizes, old @marks.size, at)
  }

  // The rest of a large object's bytes are counted below, like any other's.
  for index, (node, bytes) in @large_sizes {
    invariant every at: Int {
      dead_by(@deaths.list, at)
        == dead_by(old @deaths.list, at) + excess_dead_by(@marks, @large_sizes[..index], at)
    }

    if is_reached(@marks[node]) { continue }
    @deaths.add(Death { stretch: stamp_of(@marks[node]), bytes: bytes - pieces.large })
  }

  spec recorded = @deaths.list
  @moved.grow_to(@marks.size, no_node)
  var kept = 0, dying = Death { stretch: 0, bytes: 0 }
  for node in 0..@marks.size {
    invariant every later in node..@marks.size { @marks[later] == (old @marks)[later] }
    invariant every later in node..@sizes.size { @sizes[later] == (old @sizes)[later] }
    invariant every at: Int {
      dead_by(@deaths.list, at) + (if dying.stretch < at { Int(dying.bytes) } else { 0 })
        == dead_by(recorded, at) + sizes_dead_by(old @marks, old @sizes, node, at)
    }

    mark = @marks[node]
    @moved[node] = if is_reached(mark) { u32(kept) } else { no_node }
    if is_reached(mark) {
      @marks[kept] = mark_of(stamp_of(mark))
      @sizes[kept] = @sizes[node]
      @written[kept] = @written[node]
      kept += 1
    } else if stamp_of(mark) == dying.stretch {
      dying.bytes += @sizes[node]
    } else {
      @deaths.add(replace(edit dying, Death { stretch: stamp_of(mark), bytes: @sizes[node] }))
    }
  }

  @deaths.add(dying)
  @marks.truncate(kept)
  @sizes.truncate(kept)
  @written.truncate(kept)
}

// Points everything at where the nodes have moved to, and drops the pointers of those that died.
fn Graph.renumber(edit self) {
  var kept = 0
  for index in 0..@edges.size {
    source = @moved[@edges[index].source]
    @edges[kept] = Edge { source, target: @moved[@edges[index].target] }
    @fields[kept] = @fields[index]
    kept += Int(source != no_node)
  }

  @edges.truncate(kept)
  @fields.truncate(kept)
  for edit node in @named { node = @moved[node] }
  for edit entry in @large_sizes { entry.0 = @moved[entry.0] }
  @large_sizes.retain(entry => entry.0 != no_node)

  // Objects with many fields tend to be old, and so to stay where they are.
  var displaced = List<((Node, u64), Pointer)>()
  for key, edit pointer in @pointers {
    pointer.target = @moved[pointer.target]
    if @moved[key.0] != key.0 or pointer.target == no_node { displaced.push((key, pointer)) }
  }

  if displaced.is_empty() { return }
  @pointers.retain((key, pointer) => @moved[key.0] == key.0 and pointer.target != no_node)
  for ((source, field), pointer) in displaced {
    if @moved[source] != no_node and pointer.target != no_node {
      @pointers[(@moved[source], field)] = pointer
    }
  }
}

// It's tidied whenever it has doubled, so that it grows with the stretches and not the objects.
type Deaths { list: List<Death> = [], tidy_size: Int = 0 }

fn Deaths.add(edit self, death: Death) {
  claim every at: Int { dead_by(@list, at) == dead_by(old @list + [death], at) }

  if death.bytes == 0 { return }
  @list.push(death)
  if @list.size > 2 * @tidy_size + 256 * 1024 { @tidy() }
}

// Leaves one death for each stretch, in order.
fn Deaths.tidy(edit self) {
  claim are_in_order(@list)
  claim every at: Int { dead_by(@list, at) == dead_by(old @list, at) }

  @list.sort_by_int(death => death.stretch)
  spec sorted = @list
  var kept = 0
  for index in 0..@list.size {
    invariant every later in index..sorted.size { @list[later] == sorted[later] }
    invariant kept == 0 or @list[kept - 1].stretch == sorted[index - 1].stretch
    invariant every at: Int { dead_by(@list[..kept], at) == dead_by(sorted[..index], at) }

    death = @list[index]
    if kept > 0 and @list[kept - 1].stretch == death.stretch {
      @list[kept - 1].bytes += death.bytes
    } else {
      @list[kept] = death
      kept += 1
    }
  }

  @list.truncate(kept)
  @tidy_size = kept
}
