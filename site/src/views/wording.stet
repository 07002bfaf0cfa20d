// The words of each question, and of each answer once it's given.
import ../book
import ../rules/days
import ../rules/flowers { days_in_a_bucket }
import ../rules/growing { pinching_delay }
import ../rules/phrases { Unit }
import ../rules/questions { Answer, Question }

// `label` stands beside the answer while the question is closed.
pub data Wording { label: Text, prompt: Text, hint: Text }

fn ask(label: Str, prompt: Str, hint: Str) -> Wording { Wording { label, prompt, hint } }

pub fn wording_of(question: Question) -> Wording {
  match question.topic {
    :couple =>
      ask("The couple", "Who is getting married?", "The letter will begin “Dear” and then this.")
    :wedding_date =>
      ask("Wedding day", "When is the wedding?", "Every sowing is counted back from this day.")
    :start_date => ask(
      "Sowing can start",
      "How soon could you start sowing for them?",
      "Allow time for your seeds to arrive.",
    )
    :grower => ask("Signed", "How do you sign your letters?", "Your name, your farm’s, or both.")
    :last_frost => ask(
      "Last spring frost",
      "When is your last spring frost, in an ordinary year?",
      "Tender plants wait for it, and perennials count from it.",
    )
    :first_frost => ask(
      "First fall frost",
      "And when is your first fall frost?",
      "It ends the tender flowers. Hardier ones last two to four weeks more.",
    )
    :swing => ask(
      "Seasons swing by",
      "How far can a season run early or late?",
      "An early season brings every bloom and frost this much sooner, and a late one this much later.",
    )
    :losses => ask(
      "Losses",
      "How many stems in a hundred are lost?",
      "Count those that are eaten, rained on, too short or just not good enough for a wedding.",
    )
    :beds => ask(
      "Free beds",
      "Which beds can you give to your weddings?",
      "Leave out your tunnel and your perennials. If a bed has another crop first, say when that comes out.",
    )
    :bed_width =>
      ask("Bed width", "How wide are your beds?", "This decides how many rows go across.")
    :has_cooler => ask(
      "A cooler",
      "Do you have a cooler?",
      "Without one, stems are cut on the {days_in_a_bucket} days before the wedding.",
    )
    :cooler_days => ask(
      "Longest hold",
      "How long would you hold a wedding stem in it?",
      "No flower is held longer than the catalog says it keeps.",
    )
    :has_tunnel => ask(
      "A tunnel",
      "Do you have a tunnel?",
      "It keeps off the frost, and brings flowers on faster.",
    )
    :tunnel_feet => ask(
      "Room in the tunnel",
      "How much bed is free in the tunnel?",
      "Count only what’s free for the whole season.",
    )
    :tunnel_shelter => ask(
      "Frost kept off for",
      "How long does the tunnel keep off the frost?",
      "This is added at each end of the season.",
    )
    :tunnel_lead => ask(
      "Blooms sooner by",
      "How much sooner do flowers open in there?",
      "Compare it with the same sowing outdoors.",
    )
    :order => ask(
      "Their wishes",
      "Which flowers have they asked for?",
      "The higher a flower is on this list, the sooner it has its pick of the beds.",
    )
    :stems => ask(
      "They would like",
      "How many stems would they like?",
      "Give their number. Losses are allowed for separately.",
    )
    :staggers => ask(
      "Staggered sowings",
      "Will you stagger the sowings?",
      "Each plant is cut once, and a sowing is soon over. Several make a longer run of bloom.",
    )
    :sowings => ask("Sowings", "How many sowings?", "Each takes as much seed and bed as the first.")
    :sowing_gap => ask(
      "Between sowings",
      "How many days apart?",
      "One sowing blooms for {Unit.days.counting(question.flower?.days_in_bloom else 0)}.",
    )
    :pinches => ask(
      "Pinched",
      "Will you pinch the young plants?",
      "They’ll give half as many stems again, and take {pinching_delay} days longer.",
    )
    :picking => ask(
      "Picked",
      "How often will you pick or deadhead them?",
      "Left alone they set seed, give fewer stems and stop sooner.",
    )
    :is_established => ask(
      "Already growing",
      "Do you have these growing already?",
      "If not, new plants go in your free beds, though few give much in their first year.",
    )
    :plant_age => ask(
      "Age of the plants",
      "How old will the plants be?",
      "Count the summer of your weddings. Cutting begins in year {question.flower?.first_cutting_year else 1}, and is at its best two years later.",
    )
    :plant_count => ask(
      "Plants",
      "How many plants can you cut from?",
      "All your weddings share them. They stay where they are, and take none of your free beds.",
    )
    :in_tunnel => ask(
      "In the tunnel",
      "Will you grow these in the tunnel?",
      "They’ll share it with any others that you put there.",
    )
    :in_cooler => ask(
      "Held in the cooler",
      "Will you hold these in the cooler?",
      "They keep for up to {question.flower?.days_in_cooler else 0} days. More days of cutting give more stems from each plant.",
    )
    :pulls => ask(
      "Pulled",
      "Pull them after the wedding",
      "This wedding’s own sowings come out the next day, and free their ground. No other wedding can cut from them after that.",
    )
    :substitute => ask(
      "Substitute",
      "Offer a flower of a like color",
      "It gets a chapter of its own, and makes up what’s missing.",
    )
  }
}

pub fn in_words(question: Question, answer: Answer) -> Text {
  match answer {
    :yes => "Yes"
    :no => "No"
    :number(number) => if question.topic.kind is :number(_, _, _, unit) {
      unit.counting(number)
    } else {
      "{number}"
    }
    :words(words) | :flower(words) => words
    :date(date) => days.long(date.day_number())
    :yearly(date) => date.in_words()
    :beds(beds) =>
      "{beds.size.with_noun("bed", "beds")}, {Unit.feet.counting(beds.sum(bed => bed.feet))}"
    :flowers(ids) => book.catalog.count(flower => ids.has(flower.id)).with_noun("flower", "flowers")
    :picking(picking) => picking.label
  }
}
