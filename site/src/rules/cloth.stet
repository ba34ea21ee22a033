// One square of cloth, which is the smallest thing that the tailor can cut.
import json { Json }

// Cloth that's this worn won't hold a new seam.
pub const threadbare_wear = 70

pub type Percent = Int where 0 <= it <= 100

pub table Dye | label: Str {
  madder      | "madder red"
  weld        | "weld yellow"
  moss        | "moss green"
  woad        | "woad blue"
  elder       | "elder purple"
}

pub Dye is Json

pub type Place = garment(id: Int, slot: Int) | scrap_bag | waste_pile
pub type Condition = sound | rubbed | thin | threadbare | holed

pub data Square { wear: Percent = 0, fade: Percent = 0, dye: Dye, place: Place }

pub fn Square.can_be_sewn(self) -> Bool { @wear < threadbare_wear }

// The square's slot in this garment, or none if it's somewhere else.
pub fn Square.slot_in(self, garment: Int) -> Int? {
  if @place is :garment(id, slot) and id == garment { slot } else { none }
}

pub table condition_of(wear: Percent) -> Condition {
  0..=24  => :sound
  25..=49 => :rubbed
  50..=69 => :thin
  70..=99 => :threadbare
  else    => :holed
}

// The page draws as unusable exactly the squares that the rules won't sew.
claim every square: Square {
  square.can_be_sewn() == (condition_of(square.wear) is :sound | :rubbed | :thin)
}
