// Sorts the configurations into groups that get the same files, and those that are blocked.
import ./catalog { Catalog, Mismatch }
import ./deliveries { File }
import ./fleet { Configuration }

// A slot that can't be filled, and why.
pub type UnfilledSlot = gap(slot: Text) | overlap(slot: Text, deliveries: List<Size>)

pub fn UnfilledSlot.slot(self) -> Str {
  match self {
    :gap(slot) | :overlap(slot, _) => slot
  }
}

// Why a configuration is blocked.
pub data Obstacles { unfilled_slots: List<UnfilledSlot>, mismatches: List<Mismatch> }

type Outcome = ready(List<File>) | blocked(Obstacles)

// Each number is a position in the list of configurations.
pub data Plan { groups: Map<List<File>, List<Size>>, blocked: Map<Size, Obstacles> }

// There's one file for each slot, and it's from the delivery that prevails there.
pub spec fn is_file_set(files: [File], car: Configuration, catalog: Catalog) -> Bool {
  files.size == car.slots.size
    and every at in 0..files.size { fills(files[at], car, car.slots[at], catalog) }
}

pub spec fn fills(file: File, car: Configuration, slot: Str, catalog: Catalog) -> Bool {
  any id in 0..catalog.deliveries.size {
    catalog.prevails(id, car, slot) and catalog.deliveries[id].file == file
  }
}

pub spec fn is_unfilled(slot: Str, car: Configuration, catalog: Catalog) -> Bool {
  every id in 0..catalog.deliveries.size { not catalog.prevails(id, car, slot) }
}

pub spec fn has_unfilled_slot(car: Configuration, catalog: Catalog) -> Bool {
  any slot in car.slots { is_unfilled(slot, car, catalog) }
}

pub spec fn is_mismatch(pair: Mismatch, car: Configuration, catalog: Catalog) -> Bool {
  catalog.is_chosen(pair.delivery, car)
    and catalog.is_chosen(pair.other, car)
    and catalog.rules_out(pair.delivery, pair.other)
}

pub spec fn has_mismatch(car: Configuration, catalog: Catalog) -> Bool {
  any pair: Mismatch { is_mismatch(pair, car, catalog) }
}

pub spec fn has_obstacle(car: Configuration, catalog: Catalog) -> Bool {
  has_unfilled_slot(car, catalog) or has_mismatch(car, catalog)
}

// Nothing applies in a gap. An overlap lists just the deliveries that apply, and none prevails.
pub spec fn UnfilledSlot.is_true(self, car: Configuration, catalog: Catalog) -> Bool {
  match self {
    :gap(slot) => every id in 0..catalog.deliveries.size { not catalog.applies(id, car, slot) }
    :overlap(slot, ids) => ids.size >= 2
      and every id in ids {
        catalog.applies(id, car, slot) and not catalog.prevails(id, car, slot)
      }
      and every id in 0..catalog.deliveries.size {
        if catalog.applies(id, car, slot) { ids.has(id) }
      }
  }
}

// Each gap or overlap is a true one, and each needed slot that can't be filled has just one.
pub spec fn are_unfilled_slots_of(
  unfilled_slots: [UnfilledSlot],
  car: Configuration,
  catalog: Catalog,
) -> Bool {
  unfilled_slots.all_distinct(unfilled => unfilled.slot())
    and every unfilled in unfilled_slots {
      car.slots.has(unfilled.slot()) and unfilled.is_true(car, catalog)
    }
    and every slot in car.slots {
      if is_unfilled(slot, car, catalog) {
        any unfilled in unfilled_slots { unfilled.slot() == slot }
      }
    }
}

pub spec fn are_obstacles_of(obstacles: Obstacles, car: Configuration, catalog: Catalog) -> Bool {
  are_unfilled_slots_of(obstacles.unfilled_slots, car, catalog) and every pair: Mismatch {
    obstacles.mismatches.has(pair) == is_mismatch(pair, car, catalog)
  }
}

pub fn Plan.new(configurations: [Configuration], catalog: Catalog) -> Plan {
  // A group's files are the complete set of each of its members. They're also its key, so no two
  // groups have the same.
  claim every files, members in result.groups {
    every member in members {
      member < configurations.size and is_file_set(files, configurations[member], catalog)
    }
  }

  claim every _, members in result.groups {
    every member in members { not result.blocked.has(member) }
  }

  claim every _, members in result.groups {
    not members.is_empty() and members.all_distinct(member => member)
  }

  // Just those with a gap, an overlap or a mismatch are blocked, and each other one has a group.
  claim every at in 0..configurations.size {
    result.blocked.has(at) == has_obstacle(configurations[at], catalog)
  }

  claim every at in 0..configurations.size {
    result.blocked.has(at) or any _, members in result.groups { members.has(at) }
  }

  // A blocked configuration is listed with all of its gaps, overlaps and mismatches, and no others.
  claim every at, obstacles in result.blocked {
    at < configurations.size and are_obstacles_of(obstacles, configurations[at], catalog)
  }

  var groups = Map<List<File>, List<Size>>(), blocked = Map<Size, Obstacles>()
  for at, car in configurations {
    invariant every _, members in groups {
      every member in members { member < at }
    }

    match outcome_for(car, catalog) {
      :ready(files) => groups.get_or_insert(files, []).push(at)
      :blocked(obstacles) => blocked[at] = obstacles
    }
  }

  Plan { groups, blocked }
}

// Returns each obstacle of the kind that `pick` picks, with the configurations that it blocks.
pub fn Plan.blocked_by<T: Key + Copy>(self, pick: fn(Obstacles) -> [T]) -> Map<T, List<Size>> {
  var members = Map<T, List<Size>>()
  for at, obstacles in @blocked {
    for obstacle in pick(obstacles) { members.get_or_insert(obstacle, []).push(at) }
  }

  members
}

fn outcome_for(car: Configuration, catalog: Catalog) -> Outcome {
  claim if result is :ready(files) { is_file_set(files, car, catalog) }
  claim if result is :blocked(obstacles) { are_obstacles_of(obstacles, car, catalog) }
  claim (result is :blocked(_)) == has_obstacle(car, catalog)

  (chosen, unfilled_slots) = fill_slots(car, catalog)
  mismatches = catalog.mismatches(chosen)
  prove if mismatches.first() is some(pair) { is_mismatch(pair, car, catalog) }
  if unfilled_slots.is_empty() and mismatches.is_empty() {
    :ready(chosen.map(id => catalog.deliveries[id].file))
  } else {
    :blocked(Obstacles { unfilled_slots, mismatches })
  }
}

// Returns the delivery for each slot that can be filled, and a gap or an overlap for each other
// one.
fn fill_slots(car: Configuration, catalog: Catalog) -> (List<Size>, List<UnfilledSlot>) {
  claim every id: Size { result.0.has(id) == catalog.is_chosen(id, car) }
  claim are_unfilled_slots_of(result.1, car, catalog)
  claim result.1.is_empty() == not has_unfilled_slot(car, catalog)
  claim if result.1.is_empty() {
    result.0.size == car.slots.size
      and every at, id in result.0 { catalog.prevails(id, car, car.slots[at]) }
  }

  var chosen = List<Size>(), unfilled_slots = List<UnfilledSlot>()
  for done, slot in car.slots {
    invariant if unfilled_slots.is_empty() {
      chosen.size == done and every at, id in chosen { catalog.prevails(id, car, car.slots[at]) }
    }

    match catalog.select(car, slot) {
      :chosen(id) => chosen.push(id)
      :gap => unfilled_slots.push(:gap(slot))
      :overlap(ids) => unfilled_slots.push(:overlap(slot, ids))
    }
  }

  (chosen, unfilled_slots)
}

// No vehicle gets a file that wasn't delivered for it, or gets one in the wrong slot.
pub proof fn files_suit_the_vehicle(files: [File], car: Configuration, catalog: Catalog) {
  require is_file_set(files, car, catalog)
  claim every at in 0..files.size { files[at].slot == car.slots[at] }
  claim every file in files {
    any delivery in catalog.deliveries { delivery.file == file and delivery.condition.holds(car) }
  }
}

// No configuration could be in two groups, or in a group and also blocked.
pub proof fn outcome_is_unambiguous(
  files: [File],
  others: [File],
  car: Configuration,
  catalog: Catalog,
) {
  require is_file_set(files, car, catalog)
  claim if is_file_set(others, car, catalog) { others == files }
  claim not has_unfilled_slot(car, catalog)
}

// Each slot that's needed has exactly one file, and no file is in another slot.
pub proof fn each_slot_has_one_file(files: [File], car: Configuration, catalog: Catalog) {
  require is_file_set(files, car, catalog)
  claim every slot in car.slots { files.count(file => file.slot == slot) == 1 }
  claim every file in files { car.slots.has(file.slot) }
}

// The same files can't come in another order, and so get a second folder.
pub proof fn same_files_are_one_list(
  files: [File],
  car: Configuration,
  others: [File],
  other_car: Configuration,
  catalog: Catalog,
) {
  require is_file_set(files, car, catalog), is_file_set(others, other_car, catalog)
  require every file in files { others.has(file) }, every file in others { files.has(file) }
  claim files == others

  same_members_sorted(files, others, (a, b) => a.slot < b.slot)
}
