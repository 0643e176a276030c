// The places that give off a scent. Each has a scent of its own, so a Source names both.

pub table Source | letter: u8 | title: Str   | place: Str       | smell: Str    | color: Literal {
  bakery         | 'K'        | "Bakery"     | "the bakery"     | "warm bread"  | "#ffab3d"
  fish_stall     | 'S'        | "Fish stall" | "the fish stall" | "herring"     | "#3fd2f0"
  butcher        | 'U'        | "Butcher"    | "the butcher’s"  | "sausages"    | "#ff5f52"
  dairy          | 'Y'        | "Dairy"      | "the dairy"      | "ripe cheese" | "#ffe95e"
  ada            | 'A'        | "Ada"        | "Ada’s door"     | "lavender"    | "#b388ff"
  bram           | 'B'        | "Bram"       | "Bram’s door"    | "woodsmoke"   | "#c4cad8"
  cora           | 'C'        | "Cora"       | "Cora’s door"    | "roses"       | "#ff86c2"
  dev            | 'D'        | "Dev"        | "Dev’s door"     | "mint tea"    | "#45e3ad"
  elsie          | 'E'        | "Elsie"      | "Elsie’s door"   | "wet ink"     | "#5f8bff"
  finn           | 'F'        | "Finn"       | "Finn’s door"    | "apples"      | "#a5e044"
}

pub const homes: List<Source> = [:ada, :bram, :cora, :dev, :elsie, :finn]

pub fn Source.is_home(self) -> Bool { homes.has(self) }
