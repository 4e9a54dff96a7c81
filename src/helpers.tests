import ./sheets

// Returns the mistakes that `action` fails with, as they're printed.
pub fn mistakes_of(action: fn() fails sheets.Invalid) -> List<Text> {
  action() catch e { return e.mistakes.map(mistake => "{mistake}") }
  []
}
