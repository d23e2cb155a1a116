// Sums up the piece that has been read.
//
// Most objects die young. If one's id has been used again, and no object that the trace can still
// use reaches it, its death is settled within the piece, as it would be in lifetimes.stet. Only the
// others are *kept* for the graph.
part of scanner

// In place of a stamp, for an object that's kept.
const kept = u16.max_value()

// Returns none if something that was taken for an id isn't one.
fn Scanner.sum_up(edit self) -> (Uses, Objects)? {
  var objects = Objects { wide_fields: @wide_fields }, uses = Uses {}
  @settle()
  @highs.clear()
  @lows.clear()
  @sum_up_imports(edit uses)
  @sum_up_allocations(edit uses, edit objects)
  objects.links = @kept_links()
  uses.ids = try keys.decode(@highs, @lows)
  (uses, objects)
}

// Sets each object's `fates` entry to the stretch in which it dies, or to `kept`.
fn Scanner.settle(edit self) {
  newest = Int(@progress.newest)
  edit fates = @fates[..local_count]
  fates[local_count - Int(@progress.import_count)..].fill(kept)
  fates[no_object] = kept

  // It isn't worth trying if most are kept anyway, and it's always safe to keep them all.
  if 4 * Int(@progress.replaced_count) > newest {
    for number in 1..=newest {
      fates[number] = if @objects[number].is_replaced { @objects[number].stamp } else { kept }
    }

    @written[..newest + 1].fill(0)
    if spread_fates(edit fates, edit @written, edit @objects, @links[..@progress.link_count]) {
      return
    }
  }

  fates[..newest + 1].fill(kept)
}

spec fn are_no_sooner(fates: [u16], before: [u16]) -> Bool {
  fates.size == before.size and every number, fate in fates { fate >= before[number] }
}

// If the target is kept and the source isn't, that takes a stamp, since the link is dropped.
spec fn outlives_source(fates: [u16], objects: [Object], link: Link) -> Bool {
  require fates.size == local_count, objects.size == local_count

  (source, target) = (fates[link.source], fates[link.target])
  if target == kept {
    source == kept or objects[link.target].stamp >= source
  } else {
    target >= source
  }
}

const most_checks = 4

// Sweeps back and forth, as marking.stet does, and returns whether that settled every fate. An
// object that's kept gets the stamp of any dead one that points to it.
fn spread_fates(
  edit fates: [u16],
  edit written: [u32],
  edit objects: [Object],
  links: [Link],
) -> Bool {
  require fates.size == local_count, written.size == local_count, objects.size == local_count

  // No object dies sooner than it was going to, or before one that points to it.
  claim are_no_sooner(fates, old fates)
  claim if result {
    every link in links { outlives_source(fates, objects, link) }
  }

  // An object is kept if it may have had a pointer overwritten, which the graph can deal with. So
  // the pointers of those that die are all final.
  for link in reverse links {
    bit = pieces.field_bit(link.field)
    if written[link.source] & bit != 0 or link.field == wide_field { fates[link.source] = kept }
    written[link.source] |= bit
    fates[link.target] = max(fates[link.target], fates[link.source])
  }

  for link in links {
    fates[link.target] = max(fates[link.target], fates[link.source])
  }

  for check in 0..most_checks {
    var is_settled = true
    for step in 0..links.size {
      spec first = if check % 2 == 0 { links.size - step } else { 0 }

      invariant if is_settled {
        every done in first..first + step { outlives_source(fates, objects, links[done]) }
      }

      link = links[if check % 2 == 0 { links.size - 1 - step } else { step }]
      (source, target) = (fates[link.source], fates[link.target])
      if source == target { continue }
      if source > target {
        fates[link.target] = source
        is_settled = false
      } else if target == kept {
        objects[link.target].stamp = max(objects[link.target].stamp, source)
      }
    }

    if is_settled { return true }
  }

  false
}

fn Scanner.sum_up_imports(edit self, edit uses: Uses) {
  uses.imports = List.filled_by(@progress.import_count, index => {
    number = import_number(index)
    object = @objects[number]
    @numbers[number] = number
    @highs.push(object.key.high)
    @lows.push(object.key.low)
    Import { released: object.released, holds: object.holds, stamp: object.stamp }
  })
}

// The objects that are kept get new `numbers`, which count up from 1 again.
fn Scanner.sum_up_allocations(edit self, edit uses: Uses, edit objects: Objects) {
  newest = Int(@progress.newest)
  kept_count = @fates[1..newest + 1].count(fate => fate == kept)
  objects.sizes.reserve(kept_count)
  objects.stamps.reserve(kept_count)
  uses.exports.reserve(kept_count)

  var dying = Death { stretch: 0, bytes: 0 }
  for number in 1..=newest {
    (object, fate) = (@objects[number], @fates[number])
    if fate == dying.stretch {
      dying.bytes += object.bytes
    } else if fate != kept {
      objects.deaths.push(replace(edit dying, Death { stretch: fate, bytes: object.bytes }))
    } else {
      objects.sizes.push(u16(min(object.bytes, pieces.large)))
      objects.stamps.push(object.stamp)
      @numbers[number] = u16(objects.sizes.size)
      if object.bytes >= pieces.large { objects.large_sizes.push((@numbers[number], object.bytes)) }
      if object.is_replaced { continue }
      uses.exports.push(Export { object: @numbers[number], holds: object.holds })
      @highs.push(object.key.high)
      @lows.push(object.key.low)
    }
  }

  objects.deaths.push(dying)
}

fn Scanner.kept_links(edit self) -> List<Link> {
  var count = 0
  for index in 0..Int(@progress.link_count) {
    link = @links[index]
    if @fates[link.source] != kept { continue }
    @links[count] = Link { ..link, source: @numbers[link.source], target: @numbers[link.target] }
    count += 1
  }

  copy @links[..count]
}
