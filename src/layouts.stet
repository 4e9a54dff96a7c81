// Where a set's files lie inside its folder.
import unicode
import ./deliveries { File }
import ./releases { Release }

pub type Layout = by_slot | flat

// Both the preview and the staging take a file's path from here.
pub fn Layout.path_of(self, file: File) -> Text {
  claim if self is :by_slot { result == "{file.slot}/{file.name}" }
  claim if self is :flat { result == file.name }

  match self {
    :by_slot => "{file.slot}/{file.name}"
    :flat => file.name
  }
}

// A station's disk may ignore case, and how an accent was typed. This is the key of Unicode's
// "canonical caseless match". `unicode.name_key` won't do, since a name's spaces count.
fn disk_key(name: Str) -> Text { unicode.nfd(unicode.fold_full(unicode.nfd(name))) }

pub spec fn repeats_a_name(release: Release) -> Bool {
  any group in release.groups { not group.files.all_distinct(file => disk_key(file.name)) }
}

// Two slots of one set have files of this name, and a flat folder could only hold one of them.
pub data Clash { name: Text, slot: Text, other_slot: Text }

// Returns each clash, with the first configuration that has it.
pub fn flat_clashes(release: Release) -> Map<Clash, Text> {
  claim result.is_empty() == not repeats_a_name(release)

  var found = Map<Clash, Text>()
  for at, group in release.groups {
    invariant found.is_empty()
      == every done in release.groups[..at] { done.files.all_distinct(file => file.name) }

    for clash in clashes_in(group.files) { _ = found.get_or_insert(clash, group.configurations[0]) }
  }

  found
}

fn clashes_in(files: [File]) -> List<Clash> {
  claim result.is_empty() == files.all_distinct(file => file.name)

  var found = List<Clash>(), slots_by_name = Map<Text, Text>()
  for at, file in files {
    invariant every name: Text {
      slots_by_name.has(name) == files[..at].any(each => each.name == name)
    }

    if slots_by_name.get(file.name) is some(slot) {
      found.push(Clash { name: file.name, slot, other_slot: file.slot })
    } else {
      slots_by_name[file.name] = file.slot
    }
  }

  found
}
