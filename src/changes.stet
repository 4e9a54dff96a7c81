// Finds what a release changes for each configuration, which is matched by its name.
import ./deliveries { File }
import ./releases { Release }

pub type Standing = unlisted | blocked | ready

pub type Change =
  | standing(before: Standing, after: Standing)
  | added(File)
  | removed(File)
  | replaced(before: File, after: File)

pub data Comparison {
  affected: Map<Change, List<Text>> = Map(),
  ready_in_both: List<Text> = [],  // only these have files to compare
  changed_count: Int = 0,
  unchanged_count: Int = 0,
}

type Placement = unlisted | blocked | in_group(Size)

table standing_of(placement: Placement) -> Standing {
  :unlisted    => :unlisted
  :blocked     => :blocked
  :in_group(_) => :ready
}

pub fn compare(last: Release, next: Release) -> Comparison {
  var comparison = Comparison {}
  for (before, after), names in moves(last, next) {
    var found = List<Change>()
    if before is :in_group(from) and after is :in_group(to) {
      found = file_changes(last.groups[from].files, next.groups[to].files)
      comparison.ready_in_both.extend(names)
    } else if before != after {
      found.push(:standing(standing_of(before), standing_of(after)))
    }

    for change in found { comparison.affected.get_or_insert(change, []).extend(names) }
    if found.is_empty() {
      comparison.unchanged_count += names.size
    } else {
      comparison.changed_count += names.size
    }
  }

  comparison
}

// Groups the configurations by where they were and where they are, so that each pair of file sets
// is compared just once.
fn moves(last: Release, next: Release) -> Map<(Placement, Placement), List<Text>> {
  before = placements(last)
  after = placements(next)
  names = after.keys() + before.keys().filter(name => not after.has(name))
  names.group_by(
    name => (before.get(name) else Placement.unlisted, after.get(name) else Placement.unlisted)
  )
}

fn placements(release: Release) -> Map<Text, Placement> {
  var placed = Map<Text, Placement>()
  for at, group in release.groups {
    for name in group.configurations { placed[name] = :in_group(at) }
  }

  for name in release.blocked { placed[name] = :blocked }
  placed
}

fn file_changes(before: [File], after: [File]) -> List<Change> {
  var unmatched = Map.of(before, file => (file.slot, file)), found = List<Change>()
  for file in after {
    match unmatched.swap_remove(file.slot) {
      none => found.push(:added(file))
      some(earlier) => if earlier != file { found.push(:replaced(earlier, file)) }
    }
  }

  found + before.filter(file => unmatched.has(file.slot)).map(file => Change.removed(file))
}
