// The flowers that should have been started by now. This only reads a plan, which knows nothing of
// today.
import ./crops { Crop }
import ./days { Day }
import ./flowers { Flower }

part proofs/overdue

// The day of a flower's first sowing or planting, counting those of other weddings that it's cut
// from.
pub data Start { flower: Flower, day: Day }

// The earliest come first, and those of one day keep the order of their crops.
pub fn overdue_starts(crops: [Crop], today: Day) -> List<Start> {
  claim every start in result {
    start.day < today and any crop in crops {
      crop.flower == start.flower and crop.promised() > 0 and is_started_on(crop, start.day)
    }
  }

  // What would hurt most: stems that rest on a day gone by, with no word of it.
  claim every crop in crops {
    every sowing in crop.sowings() {
      if crop.promised() > 0 and sowing.sown < today {
        any start in result { start.flower == crop.flower and start.day <= sowing.sown }
      }
    }
  }

  claim every crop in crops {
    every share in crop.shares {
      if share.hold.stems > 0 and share.sown < today {
        any start in result { start.flower == crop.flower and start.day <= share.sown }
      }
    }
  }

  claim every at in 1..result.size { result[at - 1].day <= result[at].day }

  var starts = List<Start>()
  for crop in crops {
    days = crop.shares.map(share => share.sown) + crop.sowings().map(sowing => Day(sowing.sown))
    day = days.min() else continue
    if day < today and crop.promised() > 0 { starts.push(Start { flower: crop.flower, day }) }
  }

  starts.sorted_by(start => start.day)
}
