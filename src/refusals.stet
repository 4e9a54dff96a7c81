// The failure of a run that breaks one of the program's rules. Each rule words its own messages,
// and main prints them.
pub data Refused { messages: List<Text> }

pub fn refused(take message: Text) -> Refused { Refused { messages: [message] } }
