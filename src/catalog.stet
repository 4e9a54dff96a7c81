// Decides which delivery fills one slot of one configuration, and whether those that are chosen
// work together.
import ./deliveries { Delivery }
import ./fleet { Configuration }

pub type Catalog {
  pub readonly deliveries: List<Delivery>,
  by_slot: Map<Text, List<Size>>,
  partners: List<Map<Text, List<Size>>>,  // for each delivery, those that it works with, by slot
}
  claim indexes(@by_slot, @deliveries, @deliveries.size)
  claim @partners.size == @deliveries.size
    and every id, delivery in @deliveries { are_partners(@partners[id], delivery, @deliveries) }

// Each number is a position in `Catalog.deliveries`.
pub type Selection = chosen(Size) | gap | overlap(List<Size>)

// `delivery` would be staged with `other`, though it only works with others for that slot.
pub data Mismatch { delivery: Size, other: Size }

// Whether `by_slot` lists the first `count` deliveries, each under its own slot.
spec fn indexes(by_slot: Map<Text, List<Size>>, deliveries: [Delivery], count: Int) -> Bool {
  0 <= count <= deliveries.size
    and every slot, ids in by_slot {
      every id in ids { id < count and deliveries[id].file.slot == slot }
    }
    and every id in 0..count {
      by_slot.get(deliveries[id].file.slot) is some(ids) and ids.has(id)
    }
}

// Whether `partners` has just the slots for which the delivery names others.
spec fn are_partners(
  partners: Map<Text, List<Size>>,
  delivery: Delivery,
  deliveries: [Delivery],
) -> Bool {
  every slot: Text {
    partners.has(slot) == names_any_for(delivery, slot, deliveries)
  }
}

spec fn names_any_for(delivery: Delivery, slot: Str, deliveries: [Delivery]) -> Bool {
  any named in deliveries {
    named.file.slot == slot and delivery.works_with.has(named.name)
  }
}

// The delivery is for this slot, and the configuration meets its condition.
pub spec fn Catalog.applies(self, id: Int, car: Configuration, slot: Str) -> Bool {
  0 <= id < @deliveries.size
    and @deliveries[id].file.slot == slot
    and @deliveries[id].condition.holds(car)
}

// The delivery applies, it names every other one that does as replaced, and none of those names it.
pub spec fn Catalog.prevails(self, id: Int, car: Configuration, slot: Str) -> Bool {
  @applies(id, car, slot) and every rival in 0..@deliveries.size {
    if rival != id and @applies(rival, car, slot) {
      @deliveries[id].replaces.has(@deliveries[rival].name)
        and not @deliveries[rival].replaces.has(@deliveries[id].name)
    }
  }
}

// The delivery fills one of the configuration's slots.
pub spec fn Catalog.is_chosen(self, id: Int, car: Configuration) -> Bool {
  any slot in car.slots { @prevails(id, car, slot) }
}

// The delivery's `works_with` names deliveries for the other's slot, but not the other.
pub spec fn Catalog.rules_out(self, id: Int, other: Int) -> Bool {
  0 <= id < @deliveries.size
    and 0 <= other < @deliveries.size
    and names_any_for(@deliveries[id], @deliveries[other].file.slot, @deliveries)
    and not @deliveries[id].works_with.has(@deliveries[other].name)
}

pub fn Catalog.new(take deliveries: List<Delivery>) -> Catalog {
  claim identical(result.deliveries, old deliveries)

  var by_slot = Map<Text, List<Size>>()
  for id, delivery in deliveries {
    invariant indexes(by_slot, deliveries, id)

    by_slot.get_or_insert(delivery.file.slot, []).push(id)
  }

  by_name = List.filled_by(deliveries.size, id => Size(id)).group_by(id => deliveries[id].name)
  partners = deliveries.map(delivery => partners_of(delivery, deliveries, by_name))
  Catalog { deliveries, by_slot, partners }
}

fn partners_of(
  delivery: Delivery,
  deliveries: [Delivery],
  by_name: Map<Text, List<Size>>,
) -> Map<Text, List<Size>> {
  proved require every name, ids in by_name {
    every id in ids { id < deliveries.size and deliveries[id].name == name }
  }

  proved require every id, other in deliveries {
    by_name.get(other.name) is some(ids) and ids.has(id)
  }

  claim are_partners(result, delivery, deliveries)

  ids = delivery.works_with.keys().flat_map(name => by_name[name])
  ids.sorted().group_by(id => deliveries[id].file.slot)
}

pub fn Catalog.select(self, car: Configuration, slot: Str) -> Selection {
  claim if result is :chosen(id) { @prevails(id, car, slot) }
  claim if result is not :chosen(_) {
    every id in 0..@deliveries.size { not @prevails(id, car, slot) }
  }

  claim if result is :gap {
    every id in 0..@deliveries.size { not @applies(id, car, slot) }
  }

  claim if result is :overlap(ids) {
    ids.size >= 2
      and every id in ids { id < @deliveries.size }
      and every id in 0..@deliveries.size { ids.has(id) == @applies(id, car, slot) }
  }

  candidates = @candidates(car, slot)
  var leader = candidates.first() else return :gap

  // One that supersedes all the others takes the lead and keeps it, so only the leader can prevail.
  for at, rival in candidates {
    invariant candidates.has(leader)
    invariant every id in candidates[..at] {
      if @prevails(id, car, slot) { id == leader }
    }

    if supersedes(@deliveries[rival], @deliveries[leader]) { leader = rival }
  }

  if candidates.all(
    rival => rival == leader or supersedes(@deliveries[leader], @deliveries[rival])
  ) {
    return :chosen(leader)
  }

  :overlap(candidates)
}

fn Catalog.candidates(self, car: Configuration, slot: Str) -> List<Size> {
  claim every id in result { @applies(id, car, slot) }
  claim every id in 0..@deliveries.size {
    if @applies(id, car, slot) { result.has(id) }
  }

  for_slot = @by_slot.get(slot) else return []
  for_slot.filter(id => @deliveries[id].condition.holds(car))
}

// If two deliveries each claim to replace the other, neither does.
fn supersedes(newer: Delivery, older: Delivery) -> Bool {
  newer.replaces.has(older.name) and not older.replaces.has(newer.name)
}

// `chosen` has the delivery for each slot of one configuration that could be filled.
pub fn Catalog.mismatches(self, chosen: [Size]) -> List<Mismatch> {
  proved require every id in chosen { id < @deliveries.size }
  proved require every id in chosen {
    every other in chosen {
      id == other or @deliveries[id].file.slot != @deliveries[other].file.slot
    }
  }

  claim every pair: Mismatch {
    result.has(pair)
      == (chosen.has(pair.delivery)
        and chosen.has(pair.other)
        and @rules_out(pair.delivery, pair.other))
  }

  if chosen.all(id => @partners[id].is_empty()) { return [] }  // Only for speed.
  filled = Map.of(chosen, id => (@deliveries[id].file.slot, id))
  var found = List<Mismatch>()
  for at, id in chosen {
    invariant every pair: Mismatch {
      found.has(pair)
        == (chosen[..at].has(pair.delivery)
          and chosen.has(pair.other)
          and @rules_out(pair.delivery, pair.other))
    }

    found.append(@mismatches_of(id, filled))
  }

  found
}

fn Catalog.mismatches_of(self, id: Size, filled: Map<Text, Size>) -> List<Mismatch> {
  proved require every slot, other in filled {
    other < @deliveries.size and @deliveries[other].file.slot == slot
  }

  claim every pair: Mismatch {
    result.has(pair)
      == (pair.delivery == id
        and @rules_out(id, pair.other)
        and filled.get(@deliveries[pair.other].file.slot) == pair.other)
  }

  var found = List<Mismatch>()
  partners = @partners[id]
  for slot, _ in partners {
    invariant every pair in found { @rules_out(id, pair.other) }
    invariant every done, other in filled {
      if not _rest.has(done) and @rules_out(id, other) {
        found.has(Mismatch { delivery: id, other })
      }
    }

    other = filled.get(slot) else continue
    if not @deliveries[id].works_with.has(@deliveries[other].name) {
      found.push(Mismatch { delivery: id, other })
    }
  }

  found
}

// The deliveries that would do in place of `mismatch.other`, in the sheet's order.
pub fn Catalog.alternatives(self, mismatch: Mismatch) -> [Size] {
  @partners[mismatch.delivery][@deliveries[mismatch.other].file.slot]
}
