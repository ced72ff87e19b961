import json { Json }

// There's one hen of each breed, and one basket for her eggs.
pub table Breed | hen: Str {
  red           | "Poppy"
  yellow        | "Saffron"
  green         | "Clover"
  blue          | "Bluebell"
  violet        | "Damson"
}

pub Breed is Json

pub const breed_count = 5
