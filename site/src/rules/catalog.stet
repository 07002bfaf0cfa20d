// The flowers that the catalog starts with. Their growing times are made up.
import ./flowers { Color, Flower, Habit, Hardiness, Shape, Stock }

// `grows`, `blooms`, `indoors` and `keeps` are days, `apart` is inches, `sprouts` is a percentage,
// and `year` is the first in which a perennial is cut.
table Entry | title: Str | habit: Habit | color: Color | shape: Shape | hardiness: Hardiness
    | stock: Stock | grows: Int | blooms: Int | indoors: Int | keeps: Int | stems: Int | apart: Int
    | sprouts: Int | year: Int {
  sunflower       | "Sunflower"         | :single_cut | :yellow   | :daisy  | :tender     | :seeds  | 60  | 10  | 0  | 5  | 1  | 6  | 90  | 1
  white_sunflower | "Ivory sunflower"   | :single_cut | :cream    | :daisy  | :tender     | :seeds  | 58  | 10  | 0  | 5  | 1  | 6  | 85  | 1
  plum_sunflower  | "Plum sunflower"    | :single_cut | :burgundy | :daisy  | :tender     | :seeds  | 58  | 9   | 0  | 4  | 1  | 6  | 85  | 1
  apricot_stock   | "Stock"             | :single_cut | :apricot  | :spike  | :half_hardy | :seeds  | 90  | 12  | 28 | 4  | 1  | 6  | 80  | 1
  white_stock     | "White stock"       | :single_cut | :white    | :spike  | :half_hardy | :seeds  | 88  | 12  | 28 | 4  | 1  | 6  | 80  | 1
  celosia         | "Crested celosia"   | :single_cut | :red      | :umbel  | :tender     | :seeds  | 95  | 18  | 28 | 4  | 1  | 6  | 80  | 1
  larkspur        | "Larkspur"          | :single_cut | :blue     | :spike  | :hardy      | :seeds  | 95  | 16  | 0  | 4  | 1  | 4  | 60  | 1
  gladiolus       | "Gladiolus"         | :single_cut | :pink     | :spike  | :tender     | :corms  | 85  | 12  | 0  | 6  | 1  | 6  | 95  | 1
  tuberose        | "Tuberose"          | :single_cut | :white    | :spike  | :tender     | :tubers | 120 | 18  | 28 | 4  | 1  | 6  | 85  | 1
  nigella         | "Love-in-a-mist"    | :single_cut | :blue     | :daisy  | :hardy      | :seeds  | 75  | 12  | 0  | 4  | 1  | 4  | 70  | 1
  lace_flower     | "Queen Anne’s lace" | :single_cut | :white    | :umbel  | :hardy      | :seeds  | 80  | 16  | 0  | 5  | 1  | 6  | 65  | 1
  bupleurum       | "Bupleurum"         | :single_cut | :green    | :umbel  | :hardy      | :seeds  | 85  | 14  | 0  | 7  | 1  | 4  | 65  | 1
  bells           | "Bells of Ireland"  | :single_cut | :green    | :spike  | :half_hardy | :seeds  | 100 | 16  | 35 | 6  | 1  | 8  | 55  | 1
  amaranth        | "Amaranth"          | :single_cut | :burgundy | :spike  | :tender     | :seeds  | 75  | 20  | 21 | 5  | 1  | 6  | 85  | 1
  lisianthus      | "Lisianthus"        | :single_cut | :blush    | :cup    | :half_hardy | :seeds  | 160 | 20  | 77 | 10 | 1  | 4  | 70  | 1
  china_aster     | "China aster"       | :single_cut | :lavender | :pompon | :tender     | :seeds  | 110 | 15  | 35 | 6  | 1  | 6  | 75  | 1
  safflower       | "Safflower"         | :single_cut | :orange   | :pompon | :half_hardy | :seeds  | 85  | 12  | 0  | 6  | 1  | 6  | 80  | 1
  dahlia          | "Café dahlia"       | :repeat     | :blush    | :pompon | :tender     | :tubers | 95  | 63  | 0  | 4  | 14 | 18 | 95  | 1
  burgundy_dahlia | "Ball dahlia"       | :repeat     | :burgundy | :pompon | :tender     | :tubers | 90  | 70  | 0  | 4  | 18 | 12 | 95  | 1
  white_dahlia    | "White dahlia"      | :repeat     | :white    | :pompon | :tender     | :tubers | 90  | 70  | 0  | 4  | 16 | 12 | 95  | 1
  zinnia          | "Zinnia"            | :repeat     | :apricot  | :pompon | :tender     | :seeds  | 70  | 56  | 21 | 2  | 10 | 9  | 85  | 1
  scarlet_zinnia  | "Scarlet zinnia"    | :repeat     | :red      | :pompon | :tender     | :seeds  | 70  | 56  | 21 | 2  | 10 | 9  | 85  | 1
  cosmos          | "Cosmos"            | :repeat     | :white    | :daisy  | :tender     | :seeds  | 75  | 56  | 21 | 3  | 16 | 12 | 80  | 1
  pink_cosmos     | "Rose cosmos"       | :repeat     | :pink     | :daisy  | :tender     | :seeds  | 75  | 56  | 21 | 3  | 16 | 12 | 80  | 1
  snapdragon      | "Snapdragon"        | :repeat     | :pink     | :spike  | :half_hardy | :seeds  | 110 | 42  | 56 | 6  | 5  | 6  | 75  | 1
  scabiosa        | "Scabiosa"          | :repeat     | :burgundy | :pompon | :half_hardy | :seeds  | 95  | 56  | 35 | 4  | 14 | 9  | 70  | 1
  strawflower     | "Strawflower"       | :repeat     | :apricot  | :daisy  | :tender     | :seeds  | 85  | 63  | 28 | 10 | 10 | 9  | 70  | 1
  gomphrena       | "Globe amaranth"    | :repeat     | :purple   | :pompon | :tender     | :seeds  | 90  | 63  | 35 | 7  | 16 | 9  | 70  | 1
  marigold        | "Marigold"          | :repeat     | :orange   | :pompon | :tender     | :seeds  | 80  | 63  | 28 | 6  | 12 | 12 | 85  | 1
  rudbeckia       | "Black-eyed Susan"  | :repeat     | :yellow   | :daisy  | :hardy      | :seeds  | 110 | 49  | 42 | 7  | 9  | 12 | 75  | 1
  cornflower      | "Cornflower"        | :repeat     | :blue     | :daisy  | :hardy      | :seeds  | 70  | 35  | 0  | 3  | 12 | 9  | 80  | 1
  ageratum        | "Floss flower"      | :repeat     | :lavender | :umbel  | :tender     | :seeds  | 85  | 63  | 35 | 4  | 12 | 9  | 80  | 1
  phlox           | "Annual phlox"      | :repeat     | :blush    | :umbel  | :half_hardy | :seeds  | 75  | 49  | 28 | 4  | 8  | 9  | 65  | 1
  statice         | "Statice"           | :repeat     | :purple   | :umbel  | :half_hardy | :seeds  | 115 | 56  | 49 | 14 | 10 | 12 | 70  | 1
  calendula       | "Calendula"         | :repeat     | :cream    | :daisy  | :hardy      | :seeds  | 60  | 42  | 0  | 4  | 10 | 9  | 80  | 1
  basil           | "Lemon basil"       | :repeat     | :green    | :leaf   | :tender     | :seeds  | 70  | 49  | 28 | 2  | 8  | 9  | 85  | 1
  eucalyptus      | "Eucalyptus"        | :repeat     | :green    | :leaf   | :half_hardy | :seeds  | 170 | 63  | 77 | 14 | 8  | 12 | 60  | 1
  peony           | "Peony"             | :perennial  | :blush    | :cup    | :hardy      | :plants | 25  | 14  | 0  | 28 | 9  | 36 | 100 | 3
  garden_rose     | "Garden rose"       | :perennial  | :pink     | :cup    | :half_hardy | :plants | 45  | 120 | 0  | 4  | 36 | 36 | 100 | 2
  hydrangea       | "Hydrangea"         | :perennial  | :cream    | :umbel  | :half_hardy | :plants | 100 | 63  | 0  | 7  | 24 | 48 | 100 | 2
  anemone         | "Japanese anemone"  | :perennial  | :white    | :cup    | :half_hardy | :plants | 115 | 49  | 0  | 4  | 14 | 18 | 100 | 2
  sedum           | "Autumn sedum"      | :perennial  | :pink     | :umbel  | :hardy      | :plants | 115 | 42  | 0  | 10 | 12 | 18 | 100 | 1
  yarrow          | "Yarrow"            | :perennial  | :apricot  | :umbel  | :hardy      | :plants | 55  | 70  | 0  | 6  | 18 | 12 | 100 | 1
  lavender        | "Lavender"          | :perennial  | :lavender | :spike  | :hardy      | :plants | 55  | 28  | 0  | 7  | 60 | 24 | 100 | 2
  coneflower      | "Coneflower"        | :perennial  | :purple   | :daisy  | :hardy      | :plants | 70  | 56  | 0  | 6  | 14 | 18 | 100 | 2
  aster           | "Michaelmas daisy"  | :perennial  | :lavender | :daisy  | :hardy      | :plants | 120 | 42  | 0  | 6  | 18 | 18 | 100 | 1
  goldenrod       | "Goldenrod"         | :perennial  | :yellow   | :spike  | :hardy      | :plants | 105 | 49  | 0  | 6  | 15 | 18 | 100 | 1
  delphinium      | "Delphinium"        | :perennial  | :blue     | :spike  | :hardy      | :plants | 45  | 28  | 0  | 4  | 6  | 18 | 100 | 2
  sea_holly       | "Sea holly"         | :perennial  | :blue     | :pompon | :hardy      | :plants | 70  | 42  | 0  | 10 | 8  | 18 | 100 | 2
  astilbe         | "Astilbe"           | :perennial  | :blush    | :spike  | :hardy      | :plants | 50  | 24  | 0  | 4  | 8  | 18 | 100 | 2
  mum             | "Heirloom mum"      | :perennial  | :orange   | :pompon | :half_hardy | :plants | 140 | 42  | 0  | 12 | 15 | 18 | 100 | 1
  mint            | "Mountain mint"     | :perennial  | :green    | :leaf   | :hardy      | :plants | 60  | 98  | 0  | 6  | 30 | 18 | 100 | 1
}

fn Entry.flower(self) -> Flower {
  Flower {
    id: @name,
    name: @title,
    habit: @habit,
    color: @color,
    shape: @shape,
    hardiness: @hardiness,
    stock: @stock,
    days_to_bloom: @grows,
    days_in_bloom: @blooms,
    days_indoors: @indoors,
    days_in_cooler: @keeps,
    stems_per_plant: @stems,
    spacing: @apart,
    germination: @sprouts,
    first_cutting_year: @year,
  }
}

pub const original: List<Flower> = Entry.all.map(entry => entry.flower())

pub fn flower_in(catalog: [Flower], id: Str) -> Flower? {
  catalog.first_where(flower => flower.id == id)
}

pub fn original_flower(id: Str) -> Flower {
  flower_in(original, id) else panic("no flower has this id")
}

// Adds a flower, or replaces the one that has its id.
pub fn put_flower(edit catalog: List<Flower>, flower: Flower) {
  match catalog.find_where(other => other.id == flower.id) {
    some(at) => catalog[at] = flower
    none => catalog.push(flower)
  }
}
