// What the claims in overdue.stet mean, and what else is proved of it.
part of overdue

spec fn is_started_on(crop: Crop, day: Day) -> Bool {
  is_own = any sowing in crop.sowings() { sowing.sown == day }
  is_shared = any share in crop.shares { share.sown == day }
  (is_own or is_shared)
    and (every sowing in crop.sowings() { day <= sowing.sown })
    and every share in crop.shares { day <= share.sown }
}
