// The plain version of the Merlin algorithm, which keeps every object until the run is over.
import ./profile { ByteCount, Profile, Stretch }

// The name that a trace gives an object, such as its address.
pub type Id = u64

pub type Event =
  | alloc(Id, ByteCount)  // A new object starts with one hold.
  | hold(Id)
  | drop(Id)
  | link(source: Id, field: u64, target: Id?)

pub type Misuse = unknown(Id) | not_held(Id) | still_held(Id) | too_many_bytes

// `stamp` is the last stretch in which the object is known to have been live.
data Object { bytes: ByteCount, holds: Int, stamp: Int }

pub type Tracker {
  objects: List<Object> = [],
  // Both maps hold indexes of `objects`, since an id may be used again.
  by_id: Map<Id, Int> = Map(),
  pointers: Map<(Int, u64), Int> = Map(),
  stretches: List<Stretch> = [Stretch {}],
  allocated: ByteCount = 0,
}

pub fn Tracker.new() -> Tracker { Tracker {} }

fn Tracker.now(self) -> Int { @stretches.size - 1 }

pub fn Tracker.pass_point(edit self) { @stretches.push(Stretch {}) }

pub fn Tracker.apply(edit self, event: Event) fails Misuse {
  match event {
    :alloc(id, bytes) => @allocate(id, bytes)
    :hold(id) => {
      index = @touch(id)
      @objects[index].holds += 1
    }
    :drop(id) => {
      index = @touch(id)
      if @objects[index].holds == 0 { fail :not_held(id) }
      @objects[index].holds -= 1
    }
    :link(source, field, target) => @link(source, field, target)
  }
}

fn Tracker.allocate(edit self, id: Id, bytes: ByteCount) fails Misuse {
  now = @now()
  allocated = @allocated.checked_add(bytes) else fail :too_many_bytes
  edit index = @by_id.get_or_insert(id, @objects.size)
  if index < @objects.size and @objects[index].holds > 0 { fail :still_held(id) }
  index = @objects.size

  @objects.push(Object { bytes, holds: 1, stamp: now })
  @stretches[now].allocated += bytes
  @allocated = allocated
}

fn Tracker.link(edit self, source: Id, field: u64, target: Id?) fails Misuse {
  slot = (@touch(source), field)
  replaced = if target is some(id) {
    index = @touch(id)
    @pointers.put(slot, index)
  } else {
    @pointers.swap_remove(slot)
  }

  if replaced is some(index) { @objects[index].stamp = @now() }
}

// Stamps the object that has this id, and returns its index.
fn Tracker.touch(edit self, id: Id) -> Int fails Misuse {
  index = @by_id.get(id) else fail :unknown(id)
  @objects[index].stamp = @now()
  index
}

// Ends the run.
pub fn Tracker.finish(take self) -> Profile {
  end = @stretches.size
  for edit object in @objects {
    if object.holds > 0 { object.stamp = end }
  }

  spread_stamps(edit @objects, Graph(@objects.size, @pointers))
  for object in @objects {
    if object.stamp < end { @stretches[object.stamp].died += object.bytes }
  }

  Profile(@stretches)
}

// Gives each object the latest stamp of any that reaches it. Going from the latest stamp to the
// earliest means that none is raised twice.
fn spread_stamps(edit objects: [Object], graph: Graph) {
  var sources = List<(Int, Int)>()
  for index, object in objects {
    if not graph.targets_of(index).is_empty() { sources.push((object.stamp, index)) }
  }

  sources.sort_by_int(source => source.0)
  var pending = List<Int>()
  for (stamp, source) in reverse sources {
    if objects[source].stamp == stamp { pending.push(source) }
    while pending.pop() is some(reached) {
      for target in graph.targets_of(reached) {
        if objects[target].stamp < stamp {
          objects[target].stamp = stamp
          pending.push(target)
        }
      }
    }
  }
}

// The pointers that are left at the end of the run, grouped by the object that they're in.
type Graph { starts: List<Int>, targets: List<Int> }

fn Graph.new(object_count: Size, pointers: Map<(Int, u64), Int>) -> Graph {
  var starts = List.filled(object_count + 1, 0), targets = List.filled(pointers.size, 0)
  for (source, _), _ in pointers { starts[source] += 1 }
  for index in 1..starts.size { starts[index] += starts[index - 1] }

  // Each entry is now where its group ends. Filling the group backward moves it to the start.
  for (source, _), target in pointers {
    starts[source] -= 1
    targets[starts[source]] = target
  }

  Graph { starts, targets }
}

fn Graph.targets_of(self, source: Int) -> [Int] { @targets[@starts[source]..@starts[source + 1]] }
