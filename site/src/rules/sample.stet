// A sample wedding, with every question answered. Its peonies already have a substitute, and its
// sunflowers still have a gap for the reader to close.
import ./catalog { original_flower }
import ./days { Yearly, date_of, day_of }
import ./notebook { Notebook }
import ./questions { Answer, FreeBed, Question, Topic, about }

const flower_answers: List<(Text, Topic, Answer)> = [
  ("lisianthus", :stems, :number(60)),
  ("lisianthus", :staggers, :no),
  ("lisianthus", :in_tunnel, :yes),
  ("lisianthus", :in_cooler, :yes),
  ("white_sunflower", :stems, :number(40)),
  ("white_sunflower", :staggers, :no),
  ("white_sunflower", :in_tunnel, :no),
  ("white_sunflower", :in_cooler, :no),
  ("zinnia", :stems, :number(80)),
  ("zinnia", :pinches, :yes),
  ("zinnia", :picking, :picking(:often)),
  ("zinnia", :in_tunnel, :no),
  ("china_aster", :stems, :number(50)),
  ("china_aster", :staggers, :yes),
  ("china_aster", :sowings, :number(2)),
  ("china_aster", :sowing_gap, :number(7)),
  ("china_aster", :in_tunnel, :no),
  ("china_aster", :in_cooler, :yes),
  ("peony", :stems, :number(30)),
  ("peony", :is_established, :yes),
  ("peony", :plant_age, :number(5)),
  ("peony", :plant_count, :number(24)),
  ("peony", :in_cooler, :yes),
  ("peony", :substitute, :flower("dahlia")),
  ("dahlia", :pinches, :yes),
  ("dahlia", :picking, :picking(:often)),
  ("dahlia", :in_tunnel, :no),
  ("dahlia", :in_cooler, :yes),
  ("mint", :stems, :number(45)),
  ("mint", :is_established, :yes),
  ("mint", :plant_age, :number(3)),
  ("mint", :plant_count, :number(40)),
  ("mint", :in_cooler, :yes),
]

fn farm_answers(year: Int) -> List<(Topic, Answer)> {
  mid_september = day_of(year, 9, 15)
  third_saturday = mid_september + (6 - date_of(mid_september).weekday()).floor_mod(7)
  beds: List<FreeBed> = [
    FreeBed { name: "Long bed", feet: 60 },
    FreeBed { name: "Orchard bed", feet: 40 },
    FreeBed { name: "Garlic bed", feet: 50, free_from: date_of(day_of(year, 7, 5)) },
  ]

  [
    (:couple, :words("Nora and Theo")),
    (:wedding_date, :date(date_of(third_saturday))),
    (:start_date, :date(date_of(day_of(year, 2, 1)))),
    (:grower, :words("Hazel, at Larkfield Farm")),
    (:last_frost, :yearly(Yearly { month: 5, day: 5 })),
    (:first_frost, :yearly(Yearly { month: 10, day: 10 })),
    (:swing, :number(7)),
    (:losses, :number(20)),
    (:beds, :beds(beds)),
    (:bed_width, :number(36)),
    (:has_cooler, :yes),
    (:cooler_days, :number(5)),
    (:has_tunnel, :yes),
    (:tunnel_feet, :number(30)),
    (:tunnel_shelter, :number(21)),
    (:tunnel_lead, :number(7)),
    (:order, :flowers(["lisianthus", "white_sunflower", "zinnia", "china_aster", "peony", "mint"])),
  ]
}

pub fn wedding(year: Int) -> Notebook {
  var filled = Notebook()
  for (topic, answer) in farm_answers(year) { filled.write(Question { topic }, answer) }
  for (id, topic, answer) in flower_answers {
    filled.write(about(original_flower(id), topic), answer)
  }

  filled
}
