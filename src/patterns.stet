// Reads a lookup's pattern.

import ./characters { Character, characters }
import ./fitting { merged, tokens_from, tokens_of, without_spaces }
import ./letters { Letter }

// With a mark, each of these is a different character, and so an ordinary one.
pub const space = Character.unmarked(' ')
pub const wide_space = Character.unmarked('\u{3000}')
const backslash = Character.unmarked('\\')

pub type Token = any_one | any_run | ordinary(Letter)

// The pattern ends in a backslash, with no character for it to make ordinary.
pub data TrailingBackslash {}

pub TrailingBackslash is Shown {
  fn text(self) -> Text {
    "the pattern ends in a backslash, so put a character after it, or write two to find a backslash"
  }
}

pub fn is_space(character: Character) -> Bool { character == space or character == wide_space }

// What a character stands for when no backslash comes before it.
fn meaning(character: Character, before: Character?) -> Token {
  match character.code {
    0x3f | 0xff1f => :any_one  // ? and ？
    0x2a | 0xff0a => :any_run  // * and ＊
    else => :ordinary(Letter(character, before))
  }
}

pub fn parse(pattern: Str) -> List<Token> fails TrailingBackslash {
  claim succeeds == (tokens_of(pattern) is not none)
  claim if succeeds { tokens_of(pattern) is some(all) and result == all }

  var tokens = List<Token>(), is_escaped = false
  var before: Character? = none
  for character in characters(pattern) {
    spec unread = without_spaces(_rest.remaining())
    spec rest = tokens_from(if is_escaped { [backslash] + unread } else { unread }, before)

    invariant match rest {
      some(more) => tokens_of(pattern) is some(all) and all == tokens + more
      none => tokens_of(pattern) is none
    }

    if is_space(character) { continue }
    if character == backslash and not is_escaped {
      is_escaped = true
      continue
    }

    token = if is_escaped {
      Token.ordinary(Letter(character, none))
    } else {
      meaning(character, before)
    }

    tokens.push(token)
    before = if token is :ordinary(letter) { letter.meant } else { none }
    is_escaped = false
  }

  if is_escaped { fail TrailingBackslash {} }
  tokens
}

// Several runs in a row fit the same names as one does, and would each be tried on every name.
pub fn merge_runs(tokens: [Token]) -> List<Token> {
  claim result == merged(tokens)

  var kept = List<Token>()
  for at, token in tokens {
    if not (token is :any_run and tokens.get(at + 1) is some(:any_run)) { kept.push(token) }
  }

  kept
}
