// The names and numbers that a parts list is made of.

pub type PartName = Text where is_part_name(it)
pub type ChangeName = Text where is_part_name(it)
pub type Position = Int where 1 <= it <= 9_999
pub type Quantity = Int where 1 <= it <= 1_000_000_000

// One position in one assembly.
pub type Slot = (PartName, Position)

// What a position holds.
pub data Usage { part: PartName, quantity: Quantity }

// A product is finished, and is sold. Either kind can contain other parts, and be contained in
// them.
pub type Kind = product | part

fn is_part_name(text: Str) -> Bool {
  1 <= text.size <= 40
    and text.bytes.all(c => c is 'a'..='z' | 'A'..='Z' | '0'..='9' | '-' | '_' | '.' | '/')
}
