// What the claims in growing.stet mean, and what else is proved of it. Its spec functions call none
// of that file's code, so that a slip there can't change them too.
part of growing

spec fn days_of_shelter(farm: Farm, flower: Flower, method: Method) -> Int {
  if method.is_in_tunnel {
    flower.hardiness.grace_days + farm.tunnel_shelter
  } else {
    flower.hardiness.grace_days
  }
}

// A harvest blooms and yields as her answers and the catalog say, and has her losses.
pub spec fn is_harvest_of(harvest: Harvest, farm: Farm, flower: Flower, method: Method) -> Bool {
  is_bloom_of(harvest.bloom, farm, flower, method)
    and can_yield(flower, method, harvest.stems_per_hundred_plants)
    and harvest.loss_percent == farm.loss_percent
}

// A bloom has her swing and her frost, lasts as the catalog says, and is cut no sooner than its
// stems will keep.
spec fn is_bloom_of(bloom: Bloom, farm: Farm, flower: Flower, method: Method) -> Bool {
  days_kept = if method.is_in_cooler { min(farm.cooler_days, flower.days_in_cooler) } else { 2 }
  hundredths_of_days = flower.days_in_bloom * method.picking.percent_of_days
  bloom.swing == farm.swing
    and bloom.frost == farm.frost_free.until + days_of_shelter(farm, flower, method)
    and hundredths_of_days <= bloom.days * 100 < hundredths_of_days + 100
    and bloom.pulled is none
    and bloom.cutting.until == farm.wedding
    and bloom.cutting.from == farm.wedding - days_kept
    and if flower.habit == :perennial {
      bloom.openings.size == 1
        and bloom.openings[0] == farm.frost_free.from + flower.days_to_bloom
        and bloom.days_rooted == farm.swing
    }
}

// A sowing is made once she can start, and goes out after the last frost of a late spring.
pub spec fn is_safe(sowing: Sowing, farm: Farm, flower: Flower, method: Method) -> Bool {
  days_indoors = if flower.habit == :perennial { 0 } else { flower.days_indoors }
  farm.start <= sowing.sown
    and sowing.planted_out == sowing.sown + days_indoors
    and sowing.planted_out + days_of_shelter(farm, flower, method)
      >= farm.frost_free.from + farm.swing
}

// An annual opens its growing time after it's sown, and is never cut until after it has gone out.
pub spec fn leads_to(
  sowing: Sowing,
  bloom: Bloom,
  number: Int,
  farm: Farm,
  flower: Flower,
  method: Method,
) -> Bool {
  delay = if method.is_pinched { pinching_delay } else { 0 }
  lead = if method.is_in_tunnel { farm.tunnel_lead } else { 0 }
  opening = max(sowing.sown + flower.days_to_bloom + delay - lead, sowing.planted_out + 1)
  0 <= number < bloom.openings.size
    and if flower.habit != :perennial {
      bloom.openings[number] == opening and opening - bloom.days_rooted == sowing.planted_out + 1
    }
}

pub spec fn has_settled(sowing: Sowing, farm: Farm, flower: Flower) -> Bool {
  sowing.planted_out + days_to_settle <= farm.frost_free.from + flower.days_to_bloom - farm.swing
}

// Whether a hundred plants give this many stems, by the catalog, her picking and their age.
spec fn can_yield(flower: Flower, method: Method, stems: Int) -> Bool {
  match flower.habit {
    :single_cut => stems <= flower.stems_per_plant * 100
    :repeat => stems * 100
      <= flower.stems_per_plant * method.picking.percent_of_stems
        * (if method.is_pinched { pinched_percent } else { 100 })
    :perennial => {
      age = method.patch?.age else 1
      thirds = if age < flower.first_cutting_year {
        0
      } else {
        min(3, age - flower.first_cutting_year + 1)
      }

      stems * 3 <= flower.stems_per_plant * 100 * thirds
    }
  }
}
