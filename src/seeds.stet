// How observers' sealed pieces make a seed. Everyone seals a piece before anyone reveals one, so
// the seed can't be foreseen as long as one observer keeps a random piece secret until then.
import codec
import sha256

// The SHA-256 of a piece.
pub type Seal = Text
  where it.size == 64 and it.bytes.all(byte => byte is '0'..='9' | 'a'..='f'),
    "must be 64 lower-case hex digits"

pub fn hash(text: Str) -> Text { codec.hex(sha256.sha256(text)) }

// `piece` is none until it's revealed.
pub data Contribution { seal: Seal, piece: Text? = none }
  where if piece is some(text) { hash(text) == seal } else { true }

// Returns none until every piece is revealed. They're sorted, so that the last observer gains
// nothing by choosing when to reveal.
pub fn seed_from(contributions: [Contribution]) -> Text? uses nothing {
  claim (result is not none)
    == (contributions.size > 0 and every given in contributions { given.piece is not none })

  if contributions.is_empty() or contributions.any(given => given.piece is none) { return none }
  hash(contributions.filter_map(given => given.piece).sorted().join("\n"))
}
