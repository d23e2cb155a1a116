import random
import tasks
import ./lines { BadLine }
import ./plain_lifetimes { Event, Id }
import ./samples { trace_of }
import ./scanner { Scanner }
import ./traces { Ledger }

fn line_of(event: Event?) -> Text {
  match event {
    some(:alloc(id, bytes)) => "alloc {id} {bytes}\n"
    some(:hold(id)) => "hold {id}\n"
    some(:drop(id)) => "drop {id}\n"
    some(:link(source, field, some(target))) => "link {source} {field} {target}\n"
    some(:link(source, field, none)) => "link {source} {field} -\n"
    none => "point here\n"
  }
}

// Each none is a point.
fn live_at_points(events: [Event?]) -> List<Int> {
  run = trace_of(events.map(line_of).join(""), lines_per_piece: each(1, 7, 1000)).run
  run.every_point().map(point => Int(run.live(point)))
}

test "an object lives until its last hold is dropped" {
  expect live_at_points([none, :alloc(1, 8), :hold(1), :drop(1), none, :drop(1), none]) == [0, 8, 0]
}

test "a structure dies with its root, even if it's a cycle" {
  expect live_at_points([
    :alloc(1, 10),
    :alloc(2, 5),
    :link(1, 0, 2),
    :link(2, 0, 1),
    :drop(2),
    none,
    :drop(1),
    none,
  ]) == [15, 0]
}

test "overwriting or clearing a pointer lets its target die" {
  expect live_at_points([
    :alloc(1, 1),
    :alloc(2, 20),
    :link(1, 0, 2),
    :drop(2),
    none,
    :alloc(3, 300),
    :link(1, 0, 3),
    :drop(3),
    none,
    :link(1, 0, none),
    none,
  ]) == [21, 301, 1]
}

test "an object that's used after its last drop was live all along" {
  expect live_at_points([:alloc(1, 8), :drop(1), none, :hold(1), :drop(1), none]) == [8, 0]
}

test "an id that's used again names a new object" {
  expect live_at_points([:alloc(1, 8), :drop(1), none, :alloc(1, 3), none]) == [0, 3]
}

test "events that make no sense are refused" {
  expect live_at_points([:hold(1)]) fails BadLine {
    line: 1,
    problem: "object 1 was never allocated",
  }

  expect live_at_points([:alloc(1, 8), :link(1, 0, 2)]) fails BadLine {
    line: 2,
    problem: "object 2 was never allocated",
  }

  expect live_at_points([:alloc(1, 8), :drop(1), :drop(1)]) fails BadLine {
    line: 3,
    problem: "object 1 has no hold left to drop",
  }

  expect live_at_points([:alloc(1, 8), :alloc(1, 8)]) fails BadLine {
    line: 2,
    problem: "object 1 is still held, so its id can't be used again",
  }

  expect live_at_points([:alloc(1, Int.max_value()), :alloc(2, 1)]) fails BadLine {
    line: 2,
    problem: "the trace allocates 2^63 bytes or more",
  }
}

// The plain version marks the whole heap at every point. It takes ids that count up from 0.
data PlainObject { bytes: Int, holds: Int = 1, fields: Map<u64, Id?> = Map() }

fn uses_object(event: Event?, id: Id) -> Bool {
  match event {
    some(:hold(used)) | some(:drop(used)) => used == id
    some(:link(source, _, target)) => source == id or target == id
    else => false
  }
}

fn marked_bytes(heap: [PlainObject], future: [Event?]) -> Int {
  var pending = List<Int>(), marked = Set<Int>(), bytes = 0
  for id, object in heap {
    if object.holds > 0 or future.any(event => uses_object(event, u64(id))) { pending.push(id) }
  }

  while pending.pop() is some(id) {
    if not marked.add(id) { continue }
    bytes += heap[id].bytes
    for _, field in heap[id].fields {
      if field is some(target) { pending.push(Int(target)) }
    }
  }

  bytes
}

fn plain_live_at_points(events: [Event?]) -> List<Int> {
  var heap = List<PlainObject>(), live = List<Int>()
  for at, event in events {
    match event {
      some(:alloc(_, bytes)) => heap.push(PlainObject { bytes })
      some(:hold(id)) => heap[Int(id)].holds += 1
      some(:drop(id)) => heap[Int(id)].holds -= 1
      some(:link(source, field, target)) => heap[Int(source)].fields[field] = target
      none => live.push(marked_bytes(heap, events[at..]))
    }
  }

  live
}

fn random_events(seed: u64) -> List<Event?> {
  var rng = random.new(seed)
  var events: List<Event?> = [:alloc(0, 1)]
  var holds: List<Int> = [1]
  for _ in 0..150 {
    // Recent objects are chosen, so that older ones are left to live or die by their pointers.
    id = holds.size - 1 - rng.below(min(holds.size, 4))
    other = holds.size - 1 - rng.below(min(holds.size, 6))
    field = u64(rng.below(2))
    match rng.below(16) {
      0 | 1 => {
        events.push(:alloc(u64(holds.size), rng.below(1000)))
        holds.push(1)
      }
      2 => {
        events.push(:hold(u64(id)))
        holds[id] += 1
      }
      3..=5 => events.push(:link(u64(id), field, u64(other)))
      6 => events.push(:link(u64(id), field, none))
      7..=14 if holds[id] > 0 => {
        events.push(:drop(u64(id)))
        holds[id] -= 1
      }
      else => events.push(none)
    }
  }

  events
}

test "it agrees with marking the heap at every point" (seed: u64) {
  events = random_events(seed)
  expect live_at_points(events) == plain_live_at_points(events)
}

// Gives each new object the id of one that has no holds and is never used again, if there is one.
// That changes nothing but the ids.
fn with_ids_reused(events: [Event?]) -> List<Event?> {
  var renamed = List<Event?>(), ids = List<Id>(), holds = List<Int>(), owners = List<Int>()
  for at, event in events {
    match event {
      some(:alloc(_, bytes)) => {
        id = owners.find_where(owner => {
          holds[owner] == 0 and not events[at..].any(later => uses_object(later, u64(owner)))
        }) else owners.size

        owners.grow_to(id + 1, 0)
        owners[id] = ids.size
        ids.push(u64(id))
        holds.push(1)
        renamed.push(:alloc(u64(id), bytes))
      }
      some(:hold(object)) => {
        holds[Int(object)] += 1
        renamed.push(:hold(ids[Int(object)]))
      }
      some(:drop(object)) => {
        holds[Int(object)] -= 1
        renamed.push(:drop(ids[Int(object)]))
      }
      some(:link(source, field, target)) =>
        renamed.push(:link(ids[Int(source)], field, target.map(object => ids[Int(object)])))
      none => renamed.push(none)
    }
  }

  renamed
}

// A death is only settled before the end of the run if the object's id is used again.
test "it still agrees with marking when objects are forgotten along the way" (seed: u64) {
  events = random_events(seed)
  expect live_at_points(with_ids_reused(events)) == plain_live_at_points(events)
}

// Reads the same piece again and again, and is stopped if that takes more than 2 MB.
fn repeat_in_little_memory(text: Str, count: Int) {
  var scanner = Scanner(1)
  piece = scanner.scan(text)
  tasks.isolated(limits: tasks.Limits { memory: 2 << 20 }, () => {
    var ledger = Ledger(1), graph = Graph(1000)
    for _ in 0..count {
      graph.add(ledger.add(piece, 0) else panic("the piece can be repeated"))
    }
  })
}

test "the pointers of dead arrays are forgotten" {
  links = List.filled_by(1000, field => "link 1 {field} 1\n").join("")
  repeat_in_little_memory("alloc 1 8000\n{links}drop 1\n", 200)
}

// Builds a structure with few or many objects, pointers and fields, and drops it all.
fn passing_structure(edit rng: random.Rng) -> Text {
  count = [1, 3, 30, 300][rng.below(4)]
  first_field = [0, 256, 1 << 40][rng.below(3)]
  field_count = [1, 31, 256, 100_000][rng.below(4)]
  var text = ""
  for id in 0..count { text.add("alloc {id} {rng.below(100_000)}\n") }
  for _ in 0..rng.below(1000) {
    target = if rng.below(4) == 0 { "-" } else { "{rng.below(count)}" }
    text.add("link {rng.below(count)} {first_field + rng.below(field_count)} {target}\n")
  }

  for id in 0..count { text.add("drop {id}\n") }
  text
}

test "what no id reaches any more takes no memory, whatever its shape" (seed: u64) {
  var rng = random.new(seed)
  repeat_in_little_memory(passing_structure(edit rng), 300)
}
