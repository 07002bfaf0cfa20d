// What the catalog knows about a flower.
import fields
import json { Json }
import ./harvest { Plants }

part proofs/flowers

pub table Habit | label: Str {
  single_cut    | "Single-cut annual"
  repeat        | "Repeat bloomer"
  perennial     | "Perennial"
}

// A plant can go out `grace_days` before the last frost, and lives that long after the first.
pub table Hardiness | label: Str   | grace_days: Int {
  tender            | "Tender"     | 0
  half_hardy        | "Half-hardy" | 14
  hardy             | "Hardy"      | 28
}

// What the grower buys to start a flower from.
pub table Stock | singular: Str {
  seeds         | "seed"
  tubers        | "tuber"
  corms         | "corm"
  plants        | "plant"
}

pub fn Stock.counting(self, count: Int) -> Text { count.with_noun(@singular, @name) }

// The shape only decides how a flower is drawn.
pub type Shape = daisy | pompon | cup | spike | umbel | leaf

pub table Color | paint: Literal {
  white         | "#fffdf6"
  cream         | "#f6e7b9"
  yellow        | "#eebb2f"
  apricot       | "#f3b183"
  orange        | "#e5802f"
  red           | "#c43b33"
  burgundy      | "#7f2843"
  pink          | "#e0759b"
  blush         | "#f3c5c4"
  lavender      | "#b9a3d6"
  purple        | "#7a52a1"
  blue          | "#6d92cf"
  green         | "#9db67c"
}

// The pairs that a florist would let stand in for one another.
table are_neighbors(first: Color, second: Color) -> Bool {
  :white    | :cream or :blush or :green    => true
  :cream    | :yellow or :apricot or :blush => true
  :yellow   | :apricot or :orange           => true
  :apricot  | :orange or :blush             => true
  :red      | :orange or :burgundy          => true
  :burgundy | :purple                       => true
  :pink     | :blush or :lavender           => true
  :lavender | :purple or :blue              => true
  :purple   | :blue                         => true
  _         | _                             => false
}

pub fn Color.is_like(self, other: Color) -> Bool {
  self == other or are_neighbors(self, other) or are_neighbors(other, self)
}

pub type FlowerId = Text
pub type Name = Text where not it.is_blank(), "Give it a name."
pub type GrowingDays = Int where 1 <= it <= 365, "Give 1 to 365 days."
pub type IndoorDays = Int where 0 <= it <= 180, "Give 0 to 180 days."
pub type KeepingDays = Int where 2 <= it <= 30, "Give 2 to 30 days."
pub type StemsPerPlant = Int where 1 <= it <= 100, "Give 1 to 100 stems."
pub type Spacing = Int where 2 <= it <= 72, "Give 2 to 72 inches."
pub type Germination = Int where 1 <= it <= 100, "Give 1 to 100 percent."
pub type CuttingYear = Int where 1 <= it <= 8, "Give a year from 1 to 8."

pub data Flower {
  key id: FlowerId,
  name: Name,
  habit: Habit,
  color: Color,
  shape: Shape,
  hardiness: Hardiness,
  stock: Stock,
  // An annual counts these from its sowing, and a perennial from the last frost.
  days_to_bloom: GrowingDays,
  days_in_bloom: GrowingDays,
  // This is 0 for a flower that's sown straight into its bed.
  days_indoors: IndoorDays,
  days_in_cooler: KeepingDays,
  stems_per_plant: StemsPerPlant,
  spacing: Spacing,
  germination: Germination,
  // A perennial gives no stems before this year of its life.
  first_cutting_year: CuttingYear,
}
  where habit == :perennial or days_indoors < days_to_bloom,
    "It has to go outdoors before it blooms."

pub Flower is Json
pub Flower is fields.Fields

// With no cooler, stems can be cut this many days before they're needed.
pub const days_in_a_bucket = 2

pub fn Flower.gains_from_cooler(self) -> Bool { @days_in_cooler > days_in_a_bucket }

fn Flower.rows_across(self, bed_width: Int) -> Int { max(1, bed_width / @spacing) }

// Such a tuber, corm or plant takes its place whether or not it comes up. Seed is thinned instead,
// and only living plants go out from indoors, where a perennial never is.
fn Flower.is_planted_direct(self) -> Bool {
  @stock != :seeds and (@habit == :perennial or @days_indoors == 0)
}

// The seeds, tubers, corms or plants to start with, allowing for those that don't come up.
pub inline fn Flower.stock_for(self, plants: Int) -> Int { (plants * 100).ceil_div(@germination) }

// How many living plants a length of bed gives. A step is one place in each row, so that no place
// is split between two beds. A bed's width is in inches, as spacings are.
pub inline fn Flower.plants_in(self, steps: Int, bed_width: Int) -> Int {
  places = steps * @rows_across(bed_width)
  if @is_planted_direct() { places * @germination / 100 } else { places }
}

// The fewest steps of bed that give this many living plants.
pub inline fn Flower.steps_for(self, plants: Int, bed_width: Int) -> Int {
  places = if @is_planted_direct() { @stock_for(plants) } else { plants }
  places.ceil_div(@rows_across(bed_width))
}
