// Reads the repeat sign 々 as another copy of the character before it. Only lookups do that.

import ./characters { Character }

// With a mark, it's a different character, and repeats nothing.
pub const repeat_sign = Character.unmarked('々')

// A character in its place in a name or a pattern. The two differ only for a 々 that repeats.
pub data Letter { written: Character, meant: Character }

// `before` is what the letter before this one meant, or none if there's nothing to repeat.
pub fn Letter.new(written: Character, before: Character?) -> Letter {
  Letter { written, meant: if written == repeat_sign { before else written } else { written } }
}

pub fn Letter.is_copy(self) -> Bool { @meant != @written }

// With repeats, a 々 counts as the character that it repeats, as well as for itself.
pub type Reading = as_written | with_repeats
