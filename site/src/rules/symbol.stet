import json { Json }

// The signs that can be printed on a sheet.
pub table Symbol | title: Str {
  heart          | "Heart"
  key            | "Key"
  ship           | "Ship"
  coin           | "Coin"
  letter         | "Letter"
  house          | "House"
  crown          | "Crown"
  cup            | "Cup"
  acorn          | "Acorn"
  eye            | "Eye"
  serpent        | "Serpent"
  dagger         | "Dagger"
  storm          | "Storm"
  hourglass      | "Hourglass"
}

pub Symbol is Json
