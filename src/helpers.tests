import codec
import sha256
import ./deliveries { Digest }
import ./sheets

pub const deliveries_header = "delivery,supplier,slot,file,condition,replaces\n"
pub const works_with_header = "delivery,supplier,slot,file,condition,replaces,works_with\n"

// Returns the mistakes that `action` fails with, as they're printed.
pub fn mistakes_of(action: fn() fails sheets.Invalid) -> List<Text> {
  action() catch e { return e.mistakes.map(mistake => "{mistake}") }
  []
}

pub fn digest(contents: Str) -> Digest { codec.hex(sha256.sha256(contents)) }
