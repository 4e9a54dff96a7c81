// Decides which delivery fills one slot of one configuration, and whether those that are chosen
// work together.
import ./deliveries { Delivery }
import ./fleet { Configuration }

pub type Catalog {
  pub readonly deliveries: List<Delivery>,
  by_slot: Map<Text, List<Size>>,
  partners: List<Map<Text, List<Size>>>,  // for each delivery, those that it works with, by slot
}
  claim indexes(@by_slot, @deliveries, @deliveries.size)

// Each number is a position in `Catalog.deliveries`.
pub type Selection = chosen(Size) | gap | overlap(List<Size>)

// `delivery` would be staged with `other`, though it only works with others for that slot.
pub data Mismatch { delivery: Size, other: Size }

// Whether `by_slot` lists the first `count` deliveries, each under its own slot.
spec fn indexes(by_slot: Map<Text, List<Size>>, listed: [Delivery], count: Int) -> Bool {
  0 <= count <= listed.size
    and every slot, ids in by_slot {
      every id in ids { id < count and listed[id].file.slot == slot }
    }
    and every id in 0..count {
      by_slot.get(listed[id].file.slot) is some(ids) and ids.has(id)
    }
}

// The delivery is for this slot, and the configuration meets its condition.
pub spec fn Catalog.applies(self, id: Int, car: Configuration, slot: Str) -> Bool {
  0 <= id < @deliveries.size
    and @deliveries[id].file.slot == slot
    and @deliveries[id].condition.holds(car)
}

// The delivery applies, it names every other one that does as replaced, and none of those names it.
pub spec fn Catalog.prevails(self, id: Int, car: Configuration, slot: Str) -> Bool {
  @applies(id, car, slot) and every rival in 0..@deliveries.size {
    if rival != id and @applies(rival, car, slot) {
      @deliveries[id].replaces.has(@deliveries[rival].name)
        and not @deliveries[rival].replaces.has(@deliveries[id].name)
    }
  }
}

pub fn Catalog.new(take listed: List<Delivery>) -> Catalog {
  claim identical(result.deliveries, old listed)

  var by_slot = Map<Text, List<Size>>()
  for id, delivery in listed {
    invariant indexes(by_slot, listed, id)

    by_slot.get_or_insert(delivery.file.slot, []).push(id)
  }

  by_name = List.filled_by(listed.size, id => Size(id)).group_by(id => listed[id].name)
  partners = listed.map(delivery => partners_of(delivery, listed, by_name))
  Catalog { deliveries: listed, by_slot, partners }
}

fn partners_of(
  delivery: Delivery,
  listed: [Delivery],
  by_name: Map<Text, List<Size>>,
) -> Map<Text, List<Size>> {
  ids = delivery.works_with.keys().flat_map(name => by_name[name])
  ids.sorted().group_by(id => listed[id].file.slot)
}

pub fn Catalog.select(self, car: Configuration, slot: Str) -> Selection {
  claim if result is :chosen(id) { @prevails(id, car, slot) }
  claim if result is not :chosen(_) {
    every id in 0..@deliveries.size { not @prevails(id, car, slot) }
  }

  claim if result is :gap {
    every id in 0..@deliveries.size { not @applies(id, car, slot) }
  }

  claim if result is :overlap(ids) {
    ids.size >= 2
      and every id in ids { id < @deliveries.size }
      and every id in 0..@deliveries.size { ids.has(id) == @applies(id, car, slot) }
  }

  candidates = @candidates(car, slot)
  var leader = candidates.first() else return :gap

  // One that supersedes all the others takes the lead and keeps it, so only the leader can prevail.
  for at, rival in candidates {
    invariant candidates.has(leader)
    invariant every id in candidates[..at] {
      if @prevails(id, car, slot) { id == leader }
    }

    if supersedes(@deliveries[rival], @deliveries[leader]) { leader = rival }
  }

  if candidates.all(
    rival => rival == leader or supersedes(@deliveries[leader], @deliveries[rival])
  ) {
    return :chosen(leader)
  }

  :overlap(candidates)
}

fn Catalog.candidates(self, car: Configuration, slot: Str) -> List<Size> {
  claim every id in result { @applies(id, car, slot) }
  claim every id in 0..@deliveries.size {
    if @applies(id, car, slot) { result.has(id) }
  }

  offered = @by_slot.get(slot) else return []
  offered.filter(id => @deliveries[id].condition.holds(car))
}

// If two deliveries each claim to replace the other, neither does.
fn supersedes(newer: Delivery, older: Delivery) -> Bool {
  newer.replaces.has(older.name) and not older.replaces.has(newer.name)
}

// `chosen` has the delivery for each slot of one configuration that could be filled.
pub fn Catalog.mismatches(self, chosen: [Size]) -> List<Mismatch> {
  if chosen.all(id => @partners[id].is_empty()) { return [] }  // Only for speed.
  filled = Map.of(chosen, id => (@deliveries[id].file.slot, id))
  var found = List<Mismatch>()
  for id in chosen {
    for slot, _ in @partners[id] {
      other = filled.get(slot) else continue
      if not @deliveries[id].works_with.has(@deliveries[other].name) {
        found.push(Mismatch { delivery: id, other })
      }
    }
  }

  found
}

// The deliveries that would do in place of `mismatch.other`, in the sheet's order.
pub fn Catalog.alternatives(self, mismatch: Mismatch) -> [Size] {
  @partners[mismatch.delivery][@deliveries[mismatch.other].file.slot]
}
