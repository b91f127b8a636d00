// The laws, which are the rules that take more than one call's claims to state. Each subject has a
// file in src/laws.

part src/laws/searches, src/laws/changes, src/laws/lookups, src/laws/repeats, src/laws/paging
part src/lemmas/paging, src/lemmas/repeats

import ./itaiji {
  Change, Character, Match, NameIndex, Page, Pairs, Place, RecordId, is_listed_before,
}
import ./src/characters { characters_of }
import ./src/fitting { kept_characters }
import ./src/letters { Letter, Reading }
import ./src/pairs
import ./src/patterns { Token }
