// Works out when each object dies, from the pieces of a run.
//
// An object is live at a point if it can be reached there from an object that's held, or that the
// run goes on to use. Marking the heap at every point would take quadratic time, so this is the
// Merlin algorithm (Hertz and others, 2002). Each object is stamped whenever it's used or loses a
// reference. An object's pointers can't change once it's dead, so it lives until the latest stamp
// of any object that reaches it when the run is over.
//
// The trace can only use an object while its id names it. So if no named object reaches it, its
// death is settled, and a *pruning* now and then records those deaths and forgets the objects.
import ./marking { Edge, Mark, Node, as_reached, is_reached, mark_of, stamp_of }
import ./names { Name }
import ./pieces { Link, Piece, field_bit, import_number, local_count, wide_field }
import ./timeline { Death }

// The first node stands for no object. It's never pruned, and no edge leads to it.
const no_node: Node = 0

// Most fields are small numbers and are only written once, and such a pointer is just added to a
// list of edges. To tell which they are, each object has the `field_bit` of each that has been
// written. Any other pointer goes in a map, and then `has_stale_edge` is set if it may have
// overwritten an edge.
type Written = u16

const small_fields = 256
const has_stale_edge: Written = 1 << 15

// `since` is the stretch in which it was first put in the map.
data Pointer { target: Node, since: Int }

pub type Graph {
  // These three are by node.
  marks: List<Mark> = [0],
  sizes: List<Int> = [0],
  written: List<Written> = [0],
  // These two are in step.
  edges: List<Edge> = [],
  fields: List<u8> = [],
  pointers: Map<(Node, u64), Pointer> = Map(),
  has_stale_edges: Bool = false,
  named: List<Node> = [],  // by name
  now: Int = 0,
  deaths: Deaths = Deaths {},
  slack: Int,
  prune_at: Int,
  locals: List<Node> = List.filled(local_count, no_node),  // the nodes of one piece's objects
  moved: List<Node> = [],                                  // where a pruning put each node
}

// At least `slack` objects are added between one pruning and the next.
pub fn Graph.new(slack: Int) -> Graph { Graph { slack, prune_at: slack } }

// `names` has a name for each of the piece's ids.
pub fn Graph.add(edit self, piece: Piece, names: [Name]) {
  if @marks.size >= @prune_at { @prune() }

  now = @now
  for index, used in piece.uses.imports {
    node = @named[names[index]]
    @locals[import_number(index)] = node
    @marks[node] = mark_of(now + used.stamp)
  }

  first = @marks.size
  count = piece.objects.sizes.size
  for index in 0..count { @locals[index + 1] = u32(first + index) }
  for stamp in piece.objects.stamps { @marks.push(mark_of(now + stamp)) }
  @sizes.extend(piece.objects.sizes)
  @written.grow_by(count, 0)

  exported = names[piece.uses.imports.size..]
  @named.grow_to(Int(exported.max() else 0) + 1, no_node)
  for index, export in piece.uses.exports { @named[exported[index]] = @locals[export.object] }

  @add_links(piece.objects.links, piece.objects.wide_fields)
  for death in piece.objects.deaths { @deaths.add(Death { ..death, stretch: now + death.stretch }) }
  @now += piece.points.lines.size
}

fn Graph.add_links(edit self, links: [Link], wide_fields: [u64]) {
  var wide_count = 0
  for link in links {
    (source, target) = (@locals[link.source], @locals[link.target])
    if link.field < small_fields and @written[source] & field_bit(link.field) == 0 {
      if target == no_node { continue }
      @written[source] |= field_bit(link.field)
      @edges.push(Edge { source, target })
      @fields.push(u8(link.field))
    } else if link.field == wide_field {
      @overwrite(source, wide_fields[wide_count], target, @now + link.stamp)
      wide_count += 1
    } else {
      @overwrite(source, link.field, target, @now + link.stamp)
    }
  }
}

fn Graph.overwrite(edit self, source: Node, field: u64, target: Node, stamp: Int) {
  is_small = field < small_fields
  if is_small and not @pointers.has((source, field)) {
    @written[source] |= has_stale_edge
    @has_stale_edges = true
  }

  edit pointer = @pointers.get_or_insert((source, field), Pointer { target: no_node, since: stamp })
  lost = replace(edit pointer.target, target)
  @marks[lost] = max(@marks[lost], mark_of(stamp))
  if target == no_node and not is_small { @pointers.swap_remove((source, field)) }
}

// Ends the run, and returns the deaths in order. Whatever the `held` names reach never dies.
pub fn Graph.finish(take self, held: [Name]) -> List<Death> {
  var graph = take self
  graph.named = held.map(name => graph.named[name])
  graph.mark()
  graph.remove_dead_nodes()
  graph.deaths.tidy()
  take graph.deaths.list
}

fn Graph.prune(edit self) {
  @mark()
  @remove_dead_nodes()
  @renumber()
  @prune_at = @marks.size + max(@slack, @marks.size + @pointers.size)
}

// Spreading a stamp along a pointer that's later overwritten does no harm, since its target then
// gets a later stamp anyway.
fn Graph.mark(edit self) {
  if @has_stale_edges { @remove_stale_edges() }
  for node in @named { @marks[node] = as_reached(@marks[node]) }
  @marks[no_node] = as_reached(0)

  for (source, _), pointer in @pointers {
    if pointer.target != no_node { @edges.push(Edge { source, target: pointer.target }) }
  }

  marking.spread(edit @marks, @edges)
  @edges.truncate(@fields.size)
}

// Removes the edges that pointers in the map have overwritten, and stamps their targets.
fn Graph.remove_stale_edges(edit self) {
  var kept = 0
  for index in 0..@edges.size {
    (edge, field) = (@edges[index], @fields[index])
    if @written[edge.source] & has_stale_edge != 0
        and @pointers.get((edge.source, u64(field))) is some(pointer) {
      @marks[edge.target] = max(@marks[edge.target], mark_of(pointer.since))
      continue
    }

    (@edges[kept], @fields[kept]) = (edge, field)
    kept += 1
  }

  @edges.truncate(kept)
  @fields.truncate(kept)
  @has_stale_edges = false
}

fn Graph.remove_dead_nodes(edit self) {
  @moved.clear()
  @moved.grow_by(@marks.size, no_node)
  var kept = 0, dying = Death { stretch: 0, bytes: 0 }
  for node in 0..@marks.size {
    mark = @marks[node]
    if is_reached(mark) {
      @moved[node] = u32(kept)
      @marks[kept] = mark_of(stamp_of(mark))
      @sizes[kept] = @sizes[node]
      @written[kept] = @written[node] & ~has_stale_edge
      kept += 1
    } else if stamp_of(mark) == dying.stretch {
      dying.bytes += @sizes[node]
    } else {
      @deaths.add(replace(edit dying, Death { stretch: stamp_of(mark), bytes: @sizes[node] }))
    }
  }

  @deaths.add(dying)
  @marks.truncate(kept)
  @sizes.truncate(kept)
  @written.truncate(kept)
}

// Points everything at where the nodes have moved to, and drops the pointers of those that died.
fn Graph.renumber(edit self) {
  var kept = 0
  for index in 0..@edges.size {
    source = @moved[@edges[index].source]
    @edges[kept] = Edge { source, target: @moved[@edges[index].target] }
    @fields[kept] = @fields[index]
    kept += Int(source != no_node)
  }

  @edges.truncate(kept)
  @fields.truncate(kept)
  for edit node in @named { node = @moved[node] }

  var pointers = Map<(Node, u64), Pointer>()
  pointers.reserve(@pointers.size)
  for (source, field), pointer in @pointers {
    if @moved[source] == no_node or pointer.target == no_node { continue }
    pointers[(@moved[source], field)] = Pointer { ..pointer, target: @moved[pointer.target] }
  }

  @pointers = pointers
}

// It's tidied whenever it has doubled, so that it grows with the stretches and not the objects.
type Deaths { list: List<Death> = [], tidy_size: Int = 0 }

fn Deaths.add(edit self, death: Death) {
  if death.bytes == 0 { return }
  @list.push(death)
  if @list.size > 2 * @tidy_size + 256 * 1024 { @tidy() }
}

// Leaves one death for each stretch, in order.
fn Deaths.tidy(edit self) {
  @list.sort_by_int(death => death.stretch)
  var kept = 0
  for index in 0..@list.size {
    death = @list[index]
    if kept > 0 and @list[kept - 1].stretch == death.stretch {
      @list[kept - 1].bytes += death.bytes
    } else {
      @list[kept] = death
      kept += 1
    }
  }

  @list.truncate(kept)
  @tidy_size = kept
}
