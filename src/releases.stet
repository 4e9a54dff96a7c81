// The record of a release: its folders, what each holds, and which configurations each is for.
import codec
import json { Json }
import sha256
import ./deliveries { File }
import ./fleet { Configuration }
import ./plans { Plan }

pub const record_file = "release.json"

pub data Group { folder: Text, configurations: List<Text>, files: List<File> }

pub data Release { groups: List<Group>, blocked: List<Text> }

pub Release is Json { is_saved = true }

// A saved record that can't be a true one.
pub data Damaged { message: Text }

// No configuration is in two groups, or in one and also blocked, and no slot has two files.
pub spec fn Release.is_unambiguous(self) -> Bool {
  every at, group in @groups {
    group.files.all_distinct(file => file.slot) and every name in group.configurations {
      not @blocked.has(name)
        and every earlier in 0..at { not @groups[earlier].configurations.has(name) }
    }
  }
}

// A folder's name depends on nothing but its files.
pub spec fn Release.is_named_by_files(self) -> Bool {
  every group in @groups {
    folder_for(group.files) returns _ and group.folder == folder_for(group.files)
  }
}

pub fn Release.new(plan: Plan, configurations: [Configuration]) -> Release {
  // The release has the plan's groups, and no two of them share a folder.
  claim result.groups.size == plan.groups.size
  claim every at, planned in plan.groups.entry_list() {
    result.groups[at].files == planned.key
      and are_names_of(result.groups[at].configurations, planned.value, configurations)
  }

  claim every at, group in result.groups {
    every earlier in 0..at { result.groups[earlier].folder != group.folder }
  }

  claim result.is_named_by_files()
  claim are_names_of(result.blocked, plan.blocked.keys(), configurations)

  groups = plan.groups.map((files, members) => Group {
    folder: folder_for(files),
    configurations: names_of(members, configurations),
    files,
  })

  if repeated(groups.map(group => group.folder)) is not none {
    panic("two file sets have the same 64-bit hash")
  }

  Release { groups, blocked: names_of(plan.blocked.keys(), configurations) }
}

pub spec fn are_names_of(names: [Text], members: [Size], configurations: [Configuration]) -> Bool {
  names.size == members.size and every at, member in members {
    member < configurations.size and names[at] == configurations[member].name
  }
}

fn names_of(members: [Size], configurations: [Configuration]) -> List<Text> {
  claim are_names_of(result, members, configurations)

  members.map(member => configurations[member].name)
}

// The name comes from the contents, so a set keeps it from one release to the next.
fn folder_for(files: [File]) -> Text {
  var hash = sha256.Sha256()
  for file in files { hash.add("{file.sha256}  {file.slot}/{file.name}\n") }
  "set-{codec.hex(hash.digest()[..8])}"
}

pub fn Release.encode(self) -> Text { json.pretty(json.encode(self)) + "\n" }

pub fn Release.decode(saved: [u8]) -> Release {
  claim if succeeds { result.is_unambiguous() }

  release = json.decode_strict<Release>(saved) catch e { fail Damaged { message: "{e}" } }
  if repeated(release.groups.flat_map(group => group.configurations) + release.blocked)
      is some(name) {
    fail Damaged { message: "{name} is listed twice" }
  }

  proof groups_are_disjoint(release.groups)
  for group in release.groups {
    if repeated(group.files.map(file => file.slot)) is some(slot) {
      fail Damaged { message: "{group.folder} has two files for {slot}" }
    }
  }

  release
}

proof fn groups_are_disjoint(groups: [Group]) {
  require groups.flat_map(group => group.configurations).all_distinct(name => name)
  claim every at, group in groups {
    every name in group.configurations {
      every earlier in 0..at { not groups[earlier].configurations.has(name) }
    }
  }

  if groups.last() is some(last) {
    spec others = groups[..groups.size - 1]
    groups_are_disjoint(others)
  }
}

fn repeated(names: [Text]) -> Text? {
  claim if result is none {
    every at, name in names {
      every earlier in 0..at { names[earlier] != name }
    }
  }

  var seen = Set<Text>()
  for name in names {
    if not seen.add(name) { return name }
  }

  none
}
