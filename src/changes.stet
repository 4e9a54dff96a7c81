// Finds what a release changes for each configuration, which is matched by its name.
import ./deliveries { File }
import ./releases { Release }

pub type Standing = unlisted | blocked | ready

pub type Change =
  | standing(before: Standing, after: Standing)
  | added(File)
  | removed(File)
  | replaced(before: File, after: File)

pub data Comparison {
  affected: Map<Change, List<Text>> = Map(),
  ready_in_both: List<Text> = [],  // only these have files to compare
  changed_count: Int = 0,
  unchanged_count: Int = 0,
}

type Placement = unlisted | blocked | in_group(Size)

table standing_of(placement: Placement) -> Standing {
  :unlisted    => :unlisted
  :blocked     => :blocked
  :in_group(_) => :ready
}

pub spec fn standing_in(release: Release, name: Text) -> Standing {
  if release.groups.any(group => group.configurations.has(name)) { return :ready }
  if release.blocked.has(name) { :blocked } else { :unlisted }
}

pub spec fn is_file_change(change: Change, before: [File], after: [File]) -> Bool {
  match change {
    :standing(_, _) => false
    :added(file) => after.has(file) and every other in before { other.slot != file.slot }
    :removed(file) => before.has(file) and every other in after { other.slot != file.slot }
    :replaced(was, now) =>
      before.has(was) and after.has(now) and was.slot == now.slot and was != now
  }
}

// The change really happens to the configuration with this name.
pub spec fn is_difference(change: Change, name: Text, last: Release, next: Release) -> Bool {
  if change is :standing(was, now) {
    return was == standing_in(last, name) and now == standing_in(next, name) and was != now
  }

  any before in last.groups {
    before.configurations.has(name) and any after in next.groups {
      after.configurations.has(name) and is_file_change(change, before.files, after.files)
    }
  }
}

pub spec fn lists(affected: Map<Change, List<Text>>, change: Change, name: Text) -> Bool {
  affected.get(change) is some(names) and names.has(name)
}

// No difference is left out, and none is made up.
pub spec fn are_the_differences(
  affected: Map<Change, List<Text>>,
  last: Release,
  next: Release,
) -> Bool {
  every change: Change {
    every name: Text {
      lists(affected, change, name) == is_difference(change, name, last, next)
    }
  }
}

spec fn is_placed(name: Text, placement: Placement, release: Release) -> Bool {
  match placement {
    :unlisted => standing_in(release, name) is :unlisted
    :blocked => standing_in(release, name) is :blocked
    :in_group(at) => at < release.groups.size and release.groups[at].configurations.has(name)
  }
}

pub fn compare(last: Release, next: Release) -> Comparison {
  proved require last.is_unambiguous() and next.is_unambiguous()
  claim are_the_differences(result.affected, last, next)

  var comparison = Comparison {}
  moved = moves(last, next)
  for (before, after), names in moved {
    invariant every change: Change {
      every name: Text {
        if lists(comparison.affected, change, name) { is_difference(change, name, last, next) }
      }
    }

    invariant every move, done in moved {
      _rest.has(move) or every name in done {
        every change: Change {
          if is_difference(change, name, last, next) { lists(comparison.affected, change, name) }
        }
      }
    }

    comparison.add(changes_between(last, before, next, after), names)
    if before is :in_group(_) and after is :in_group(_) { comparison.ready_in_both.extend(names) }
  }

  comparison
}

fn Comparison.add(edit self, found: [Change], names: [Text]) {
  claim every change: Change {
    every name: Text {
      lists(@affected, change, name)
        == (lists(old @affected, change, name) or (found.has(change) and names.has(name)))
    }
  }

  for change in found { @affected.get_or_insert(change, []).extend(names) }
  if found.is_empty() { @unchanged_count += names.size } else { @changed_count += names.size }
}

fn changes_between(
  last: Release,
  before: Placement,
  next: Release,
  after: Placement,
) -> List<Change> {
  proved require last.is_unambiguous() and next.is_unambiguous()
  claim every name: Text {
    if is_placed(name, before, last) and is_placed(name, after, next) {
      every change: Change {
        result.has(change) == is_difference(change, name, last, next)
      }
    }
  }

  if before is :in_group(from) and after is :in_group(to) {
    return file_changes(last.groups[from].files, next.groups[to].files)
  }

  if before == after { [] } else { [:standing(standing_of(before), standing_of(after))] }
}

// Groups the configurations by where they were and where they are, so that each pair of file sets
// is compared just once.
fn moves(last: Release, next: Release) -> Map<(Placement, Placement), List<Text>> {
  proved require last.is_unambiguous() and next.is_unambiguous()
  claim every move, names in result {
    every name in names {
      is_placed(name, move.0, last) and is_placed(name, move.1, next)
    }
  }

  claim every name: Text {
    (is_placed(name, :unlisted, last) and is_placed(name, :unlisted, next))
      or any _, names in result { names.has(name) }
  }

  before = placements(last)
  after = placements(next)
  names = after.keys() + before.keys().filter(name => not after.has(name))
  prove every name: Text {
    if before.has(name) or after.has(name) { names.has(name) }
  }

  names.group_by(
    name => (before.get(name) else Placement.unlisted, after.get(name) else Placement.unlisted)
  )
}

fn placements(release: Release) -> Map<Text, Placement> {
  proved require release.is_unambiguous()
  claim every name: Text {
    is_placed(name, result.get(name) else Placement.unlisted, release)
  }

  var placed = Map<Text, Placement>()
  for at, group in release.groups {
    invariant every name, placement in placed { is_placed(name, placement, release) }

    for name in group.configurations { placed[name] = :in_group(at) }
  }

  for name in release.blocked {
    invariant every other, placement in placed { is_placed(other, placement, release) }

    placed[name] = :blocked
  }

  prove every group in release.groups {
    every name in group.configurations { placed.has(name) }
  }

  placed
}

fn file_changes(before: [File], after: [File]) -> List<Change> {
  proved require before.all_distinct(file => file.slot) and after.all_distinct(file => file.slot)
  claim every change: Change { result.has(change) == is_file_change(change, before, after) }

  var unmatched = Map.of(before, file => (file.slot, file)), found = List<Change>()
  for at, file in after {
    invariant every slot, left in unmatched { before.has(left) and left.slot == slot }
    invariant every was in before {
      unmatched.has(was.slot) == every now in after[..at] { now.slot != was.slot }
    }

    invariant every change in found { is_file_change(change, before, after) }
    invariant every change: Change {
      if change is not :removed(_) and is_file_change(change, before, after[..at]) {
        found.has(change)
      }
    }

    match unmatched.swap_remove(file.slot) {
      none => found.push(:added(file))
      some(earlier) => if earlier != file { found.push(:replaced(earlier, file)) }
    }
  }

  found + before.filter(file => unmatched.has(file.slot)).map(file => Change.removed(file))
}

// A vehicle never gains or loses a file without a change being listed for it.
pub proof fn no_file_changes_unseen(
  affected: Map<Change, List<Text>>,
  last: Release,
  next: Release,
  name: Text,
  file: File,
) {
  require last.is_unambiguous(), next.is_unambiguous()
  require are_the_differences(affected, last, next)
  require gets(name, file, last) != gets(name, file, next)
  claim any _, names in affected { names.has(name) }

  if last.groups.first_where(group => group.configurations.has(name)) is some(before)
      and next.groups.first_where(group => group.configurations.has(name)) is some(after) {
    spec was = before.files.first_where(other => other.slot == file.slot)
    spec now = after.files.first_where(other => other.slot == file.slot)
    if was is some(earlier) and now is some(later) {
      prove lists(affected, :replaced(earlier, later), name)
    } else {
      prove lists(affected, :added(file), name) or lists(affected, :removed(file), name)
    }
  } else {
    prove lists(affected, :standing(standing_in(last, name), standing_in(next, name)), name)
  }
}

pub spec fn gets(name: Text, file: File, release: Release) -> Bool {
  any group in release.groups { group.configurations.has(name) and group.files.has(file) }
}
