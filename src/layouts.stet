// Where a set's files lie inside its folder.
import unicode
import ./deliveries { File }
import ./refusals { Refused }
import ./releases { Release }

pub type Layout = by_slot | flat

// Both the preview and the staging take a file's path from here.
pub fn Layout.path_of(self, file: File) -> Text {
  claim if self is :by_slot { result == "{file.slot}/{file.name}" }
  claim if self is :flat { result == file.name }

  match self {
    :by_slot => "{file.slot}/{file.name}"
    :flat => file.name
  }
}

// A station's disk may ignore case, and how an accent was typed. This is the key of Unicode's
// "canonical caseless match". `unicode.name_key` won't do, since a name's spaces count.
fn disk_key(name: Str) -> Text { unicode.nfd(unicode.fold_full(unicode.nfd(name))) }

pub spec fn repeats_a_name(release: Release) -> Bool {
  any group in release.groups { not group.files.all_distinct(file => disk_key(file.name)) }
}

// Refuses a release in which two files of a set could have one path.
pub fn Layout.check(self, release: Release) {
  claim fails == (self is :flat and repeats_a_name(release))

  if self is :by_slot { return }
  clashes = flat_clashes(release)
  if not clashes.is_empty() {
    fail Refused { messages: clashes.map((clash, configuration) => clash.message(configuration)) }
  }
}

// Two slots of one set have files whose names a disk may take for one, and so keep just one file.
data Clash { slot: Text, name: Text, other_slot: Text, other_name: Text }

fn Clash.message(self, configuration: Str) -> Text {
  files = if @name == @other_name {
    "{@slot} and {@other_slot} both get {@name}"
  } else {
    "{@slot} gets {@name} and {@other_slot} gets {@other_name}"
  }

  "--flat needs different file names, but {files} in {configuration}"
}

// Returns each clash, with the first configuration that has it.
fn flat_clashes(release: Release) -> Map<Clash, Text> {
  claim result.is_empty() == not repeats_a_name(release)

  var found = Map<Clash, Text>()
  for at, group in release.groups {
    invariant found.is_empty()
      == every done in release.groups[..at] { done.files.all_distinct(file => disk_key(file.name)) }

    for clash in clashes_in(group.files) { _ = found.get_or_insert(clash, group.configurations[0]) }
  }

  found
}

fn clashes_in(files: [File]) -> List<Clash> {
  claim result.is_empty() == files.all_distinct(file => disk_key(file.name))

  var found = List<Clash>(), firsts = Map<Text, Size>()
  for at, file in files {
    invariant every key: Text {
      firsts.has(key) == files[..at].any(each => disk_key(each.name) == key)
    }

    key = disk_key(file.name)
    if firsts.get(key) is some(earlier) {
      first = files[earlier]
      found.push(Clash {
        slot: first.slot,
        name: first.name,
        other_slot: file.slot,
        other_name: file.name,
      })
    } else {
      firsts[key] = at
    }
  }

  found
}
