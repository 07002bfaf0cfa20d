// What the claims in plans.stet mean, and what else is proved of it.
part of plans

spec fn Request.is_booked_as(self, tenant: Tenant) -> Bool {
  @crop.is_booked_as(tenant) or (@substitute is some(other) and other.is_booked_as(tenant))
}

spec fn Request.crops_of(self, id: Str) -> Int {
  (if @crop.flower.id == id { 1 } else { 0 }) + (if @substitute?.flower.id == id { 1 } else { 0 })
}

// Whether it has a request for each of these flowers, and grows every crop as her answers say.
spec fn Plan.follows(self, notebook: Notebook, requested: [Flower]) -> Bool {
  @requests.size == requested.size and every at, request in @requests {
    request.crop.flower == requested[at] and request.follows(notebook)
  }
}

pub spec fn Request.follows(self, notebook: Notebook) -> Bool {
  notebook.requested().has(@crop.flower.id)
    and @crop.wanted == notebook.number(about(@crop.flower, :stems))
    and @crop.method == Method.of(notebook, @crop.flower)
    and if @substitute is some(other) {
      notebook.counted(about(@crop.flower, :substitute)) == Answer.flower(other.flower.id)
        and other.method == Method.of(notebook, other.flower)
    }
}

// Whether it keeps clear of the earlier weddings' ground, and of the plants that they hold.
pub spec fn Plan.comes_after(self, earlier: [Plan?]) -> Bool {
  has_the_ground_of(earlier, @layout.taken) and every request in @requests {
    takes_its_turn(request.crop, earlier)
      and if request.substitute is some(other) { takes_its_turn(other, earlier) }
  }
}

spec fn has_the_ground_of(earlier: [Plan?], taken: [Stretch]) -> Bool {
  every other in earlier {
    if other is some(plan) {
      every stretch in plan.layout.stretches { taken.has(stretch) }
    }
  }
}

spec fn takes_its_turn(crop: Crop, earlier: [Plan?]) -> Bool {
  opaque

  is_fair_to(crop, crops_in(earlier, crop.flower.id))
}

pub proof fn every_crop_is_found(plan: Plan, crop: Crop) {
  require plan.crops().has(crop)
  claim plan.crop_of(crop.flower.id) == crop

  if plan.crop_of(crop.flower.id) is some(found) {
    prove any request in plan.requests { request.crops().has(found) }
    is_the_only_one(plan.crops(), crop, found)
  }
}

// Whether the calendar has put this crop in a stretch by this day, and it's neither pulled nor over
// in a year that runs `shift` days late. It doesn't look at the days that are booked.
spec fn is_standing(crop: Crop, stretch: Stretch, shift: Int, day: Day) -> Bool {
  planting = crop.planting else return false
  (bloom, number) = (planting.harvest.bloom, stretch.tenant.sowing)
  stretch.tenant.flower == crop.flower.id
    and 0 <= number < planting.sowings.size
    and planting.sowings[number].planted_out <= day
    and (crop.flower.habit == :perennial
      or (day < min(bloom.openings[number] + bloom.days, bloom.frost) + shift
        and not planting.is_pulled_by(planting.sowings[number], day)))
}

// What would hurt the grower most: coming to plant a stretch, and finding a crop still in it.
pub proof fn nothing_is_dug_up_for_another(
  plan: Plan,
  first: Size,
  second: Size,
  one: Crop,
  other: Crop,
  shift: Int,
  day: Day,
) {
  spec stretches = plan.layout.stretches

  require first < second < stretches.size and plan.crops().has(one) and plan.crops().has(other)
  require -plan.farm.swing <= shift <= plan.farm.swing
  require is_standing(one, stretches[first], shift, day)
  require is_standing(other, stretches[second], shift, day)

  claim stretches[first].bed != stretches[second].bed
    or stretches[first].end <= stretches[second].start
    or stretches[second].end <= stretches[first].start

  is_its_booking(plan.crops(), one, stretches[first].tenant)
  is_its_booking(plan.crops(), other, stretches[second].tenant)
}

// Nor is anything dug up for a later wedding.
pub proof fn nothing_is_dug_up_for_a_later_wedding(
  earlier: [Plan?],
  first: Plan,
  second: Plan,
  hers: Stretch,
  theirs: Stretch,
  one: Crop,
  other: Crop,
  shift: Int,
  day: Day,
) {
  require earlier.has(first) and second.comes_after(earlier)
  require first.layout.stretches.has(hers) and first.crops().has(one)
  require second.layout.stretches.has(theirs) and second.crops().has(other)
  require shift <= first.farm.swing and shift <= second.farm.swing
  require is_standing(one, hers, shift, day) and is_standing(other, theirs, shift, day)

  claim hers.bed != theirs.bed or hers.end <= theirs.start or theirs.end <= hers.start

  prove second.layout.taken.has(hers)

  is_its_booking(first.crops(), one, hers.tenant)
  is_its_booking(second.crops(), other, theirs.tenant)
}

spec fn agree_about(flower: Flower, notebook: Notebook, other: Notebook) -> Bool {
  every topic: Topic {
    topic == :substitute
      or other.counted(about(flower, topic)) == notebook.counted(about(flower, topic))
  }
}

pub spec fn Request.is_answered_alike(self, notebook: Notebook, other: Notebook) -> Bool {
  choice = about(@crop.flower, :substitute)
  agree_about(@crop.flower, notebook, other)
    and (@crop.shortfall() == 0 or other.counted(choice) == notebook.counted(choice))
    and if @substitute is some(chosen) { agree_about(chosen.flower, notebook, other) }
}

// A plan depends only on the answers that count about the farm, about the flowers that it grows,
// and about substitutes for those that are short.
pub proof fn only_these_answers_matter(
  notebook: Notebook,
  other: Notebook,
  catalog: [Flower],
  earlier: [Plan?],
  plan: Plan,
) {
  require Plan.of(notebook, catalog, earlier: earlier) == plan
  require every topic: Topic {
    other.counted(Question { topic }) == notebook.counted(Question { topic })
  }

  require every request in plan.requests { request.is_answered_alike(notebook, other) }
  claim Plan.of(other, catalog, earlier: earlier) == plan

  farms_agree(notebook, other)
  requested = requested_flowers(notebook, catalog)
  if bare_plan(plan.farm, earlier) is some(bare) {
    requests_agree(bare, earlier, notebook, other, requested, requested.size)
    if with_requests(bare, earlier, notebook, requested, requested.size) is some(as_requested) {
      substitutes_agree(as_requested, earlier, notebook, other, catalog, requested.size, plan)
    }
  }
}

// The rest are lemmas, which only help the proofs.

proof fn is_its_booking(crops: [Crop], crop: Crop, tenant: Tenant) {
  require crops.has(crop) and crop.flower.id == tenant.flower
  require crops.count(other => other.flower.id == tenant.flower) <= 1
  require any other in crops { other.is_booked_as(tenant) }
  claim crop.is_booked_as(tenant)
}

proof fn is_the_only_one(crops: [Crop], crop: Crop, other: Crop) {
  require crops.has(crop) and crops.has(other) and crop.flower.id == other.flower.id
  require crops.count(it => it.flower.id == crop.flower.id) <= 1
  claim crop == other
}

proof fn farms_agree(notebook: Notebook, other: Notebook) {
  require every topic: Topic {
    other.counted(Question { topic }) == notebook.counted(Question { topic })
  }

  claim Farm.of(other) == Farm.of(notebook)
  claim other.requested() == notebook.requested()

  prove other.counted(Question { topic: :order }) == notebook.counted(Question { topic: :order })
}

proof fn methods_agree(flower: Flower, notebook: Notebook, other: Notebook) {
  require agree_about(flower, notebook, other)
  claim Method.of(other, flower) == Method.of(notebook, flower)
  claim other.number(about(flower, :stems)) == notebook.number(about(flower, :stems))
}

// `Plan.of`, with its two loops written as recursions so that two runs can be compared step by
// step.
spec fn replayed(notebook: Notebook, catalog: [Flower], earlier: [Plan?]) -> Plan? {
  bare = try bare_plan(try Farm.of(notebook), earlier)
  requested = requested_flowers(notebook, catalog)
  as_requested = try with_requests(bare, earlier, notebook, requested, requested.size)
  with_substitutes(as_requested, earlier, notebook, catalog, requested.size)
}

// To a proof, this is none if memory runs out.
fn bare_plan(farm: Farm, earlier: [Plan?]) -> Plan? { Plan(farm, earlier) }

spec fn with_requests(
  bare: Plan,
  earlier: [Plan?],
  notebook: Notebook,
  requested: [Flower],
  count: Int,
) -> Plan? {
  decreases max(count, 0)

  if count <= 0 { return bare }

  plan = try with_requests(bare, earlier, notebook, requested, count - 1)
  flower = try requested.get(count - 1)
  with_request(
    plan,
    earlier,
    flower,
    Method.of(notebook, flower),
    notebook.number(about(flower, :stems)),
  )
}

fn with_request(
  plan: Plan,
  earlier: [Plan?],
  flower: Flower,
  method: Method,
  wanted: Amount,
) -> Plan? {
  if method.patch is not none and flower.habit != :perennial { return none }
  if plan.request_with(flower.id) is not none { return none }

  var after = copy plan
  after.add_request(flower, method, wanted, earlier)
  after
}

spec fn with_substitutes(
  as_requested: Plan,
  earlier: [Plan?],
  notebook: Notebook,
  catalog: [Flower],
  count: Int,
) -> Plan? {
  decreases max(count, 0)

  if count <= 0 { return as_requested }

  plan = try with_substitutes(as_requested, earlier, notebook, catalog, count - 1)
  if count > plan.requests.size { return none }
  flower = plan.substitute_for(count - 1, notebook, catalog) else return plan
  with_substitute(plan, earlier, count - 1, flower, Method.of(notebook, flower))
}

fn with_substitute(
  plan: Plan,
  earlier: [Plan?],
  at: Size,
  flower: Flower,
  method: Method,
) -> Plan? {
  request = try plan.requests.get(at)
  if method.patch is not none and flower.habit != :perennial { return none }
  if request.substitute is not none or request.crop.shortfall() == 0 { return none }
  if not plan.can_stand_in(flower, request.crop.flower) { return none }

  var after = copy plan
  after.add_substitute(at, flower, method, earlier)
  after
}

proof fn requests_agree(
  bare: Plan,
  earlier: [Plan?],
  notebook: Notebook,
  other: Notebook,
  requested: [Flower],
  count: Size,
) {
  require count <= requested.size
  require every flower in requested { agree_about(flower, notebook, other) }
  claim with_requests(bare, earlier, other, requested, count)
    == with_requests(bare, earlier, notebook, requested, count)

  if count > 0 {
    requests_agree(bare, earlier, notebook, other, requested, count - 1)
    methods_agree(requested[count - 1], notebook, other)
  }
}

proof fn substitutes_agree(
  as_requested: Plan,
  earlier: [Plan?],
  notebook: Notebook,
  other: Notebook,
  catalog: [Flower],
  count: Size,
  plan: Plan,
) {
  require with_substitutes(as_requested, earlier, notebook, catalog, count) == plan
  require every request in plan.requests { request.is_answered_alike(notebook, other) }
  claim with_substitutes(as_requested, earlier, other, catalog, count) == plan

  if count > 0
      and with_substitutes(as_requested, earlier, notebook, catalog, count - 1) is some(before) {
    substitutes_agree(as_requested, earlier, notebook, other, catalog, count - 1, before)
    if before.substitute_for(count - 1, notebook, catalog) is some(flower) {
      methods_agree(flower, notebook, other)
    }
  }
}
