// The names and numbers that a parts list is made of.

pub type PartName = Text where is_part_name(it)

// A product is finished, and is sold. Either kind can contain other parts, and be contained in
// them.
pub type Kind = product | part

fn is_part_name(text: Str) -> Bool {
  1 <= text.size <= 40
    and text.bytes.all(c => c is 'a'..='z' | 'A'..='Z' | '0'..='9' | '-' | '_' | '.' | '/')
}
