// The names of audits, contests, candidates and boxes.
import unicode

pub type Name = Text
  where is_name(it), "must be 1 to 100 printable characters, with no space at either end"

fn is_name(text: Str) -> Bool {
  1 <= text.char_count() <= 100
    and unicode.trim(text) == text
    and not text.chars.any(char => char.is_unsafe_to_print())
}

// Names that differ only in case count as the same, since a board could mix them up.
pub fn are_distinct(names: [Name]) -> Bool {
  Set.of(names.map(name => unicode.name_key(name))).size == names.size
}
