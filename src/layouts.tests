import ./helpers { digest }
import ./releases { Group }

// Each letter's spellings differ only by case, or by how an accent was typed. No two letters do.
table Letter     | spellings: Str {
  e              | "e,E"
  e_acute        | "\u{e9},\u{c9},e\u{301},E\u{301}"
  e_grave        | "\u{e8},E\u{300}"
  two_accents    | "\u{1ead},a\u{323}\u{302},A\u{302}\u{323},\u{e2}\u{323}"
  iota_subscript | "\u{1fb4},\u{3b1}\u{345}\u{301},\u{386}\u{399}"
  sharp_s        | "\u{df},\u{1e9e},ss,SS"
  sigma          | "\u{3c3},\u{3c2},\u{3a3}"
  hangul         | "\u{ac00},\u{1100}\u{1161}"
  i              | "i,I"
  dotless_i      | "\u{131}"
  dotted_i       | "\u{130},I\u{307}"
  full_width_e   | "\u{ff45},\u{ff25}"
  space          | " "
  zero_width     | "\u{200b}"
}

fn spelled(letters: [Letter], picks: [u8; 4]) -> Text {
  var name = ""
  for at, letter in letters {
    spellings = letter.spellings.split(',').list()
    name.add(spellings[Int(picks[at % 4]) % spellings.size])
  }

  name
}

fn have_clash(name: Str, other_name: Str) -> Bool {
  files: List<File> = [
    File { slot: "x", name, sha256: digest("one") },
    File { slot: "y", name: other_name, sha256: digest("two") },
  ]

  group = Group { folder: "set", configurations: ["car"], files }
  not flat_clashes(Release { groups: [group], blocked: [] }).is_empty()
}

test "two names clash just when they have the same letters, however those are spelled" (
  letters: List<Letter>,
  picks: [u8; 4],
  other_picks: [u8; 4],
) {
  endings: List<List<Letter>> = [[]] + Letter.all.map(letter => [letter])
  for ending in endings {
    for other_ending in endings {
      name = spelled(letters + ending, picks)
      expect have_clash(name, spelled(letters + other_ending, other_picks))
        == (ending == other_ending)
    }
  }
}
