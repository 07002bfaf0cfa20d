// The plan for the whole wedding: a crop for each flower requested, and a substitute where one
// falls short.
import ./beds { Layout, Stretch, Tenant }
import ./catalog { flower_in }
import ./crops { Crop, keeps_its_ground, supply }
import ./days { Day }
import ./farm { Farm, Method }
import ./flowers { Flower, FlowerId }
import ./notebook { Notebook }
import ./plantings { Planting }
import ./questions { Amount, Answer, Question, Topic, about }
import ./sharing { is_fair_to }

part proofs/plans

pub type Request { pub readonly crop: Crop, pub readonly substitute: Crop? }
  // A substitute is of a like color, and only makes up what's missing.
  claim if @substitute is some(other) {
    other.flower.color.is_like(@crop.flower.color)
      and other.wanted == @crop.shortfall()
      and other.wanted > 0
  }

pub fn Request.promised(self) -> Int { @crop.promised() + (@substitute?.promised() else 0) }

pub fn Request.shortfall(self) -> Int { @crop.wanted - @promised() }

pub fn Request.crops(self) -> List<Crop> {
  claim every id: FlowerId { result.count(crop => crop.flower.id == id) == @crops_of(id) }

  if @substitute is some(other) { [@crop, other] } else { [@crop] }
}

pub type Plan {
  pub readonly farm: Farm,
  pub readonly requests: List<Request>,
  pub readonly layout: Layout,
}
  claim @layout.beds == @farm.beds
  // Every crop's bloom follows from its sowings, and they have their ground.
  claim every request in @requests {
    request.crop.is_grown_on(@farm, @layout)
      and if request.substitute is some(other) { other.is_grown_on(@farm, @layout) }
  }
  // Every booking is for a sowing, and lasts for as long as that may stand.
  claim every stretch in @layout.stretches {
    any request in @requests { request.is_booked_as(stretch.tenant) }
  }
  // No flower has two crops, which could count on the same plants or the same ground.
  claim every id: FlowerId { @requests.sum(request => request.crops_of(id)) <= 1 }

spec fn Request.is_booked_as(self, tenant: Tenant) -> Bool {
  @crop.is_booked_as(tenant) or (@substitute is some(other) and other.is_booked_as(tenant))
}

spec fn Request.crops_of(self, id: Str) -> Int {
  (if @crop.flower.id == id { 1 } else { 0 }) + (if @substitute?.flower.id == id { 1 } else { 0 })
}

// Every page waits on the plan, so no answers and no catalog may stop it. `earlier` has the plans
// of the weddings that were booked before this one.
pub fn Plan.of(notebook: Notebook, catalog: [Flower], earlier: [Plan?] = []) -> Plan? {
  claim never panics
  claim terminates
  claim Farm.of(notebook) returns _ and result?.farm == Farm.of(notebook)
  claim if result is some(plan) { plan.follows(notebook, requested_flowers(notebook, catalog)) }
  claim if result is some(plan) { plan.comes_after(earlier) }
  claim result == replayed(notebook, catalog, earlier)

  var plan = Plan(try Farm.of(notebook), earlier)
  requested = requested_flowers(notebook, catalog)
  spec bare = plan
  for at, flower in requested {
    invariant plan.farm == bare.farm and plan.follows(notebook, requested[..at])
    invariant every request in plan.requests { request.substitute is none }
    invariant plan.comes_after(earlier)
    invariant with_requests(bare, earlier, notebook, requested, at) == plan

    wanted = notebook.number(about(flower, :stems))
    plan.add_request(flower, Method.of(notebook, flower), wanted, earlier)
  }

  // Substitutes come last, so that none takes ground from a flower that the couple asked for.
  spec as_requested = plan
  for at in 0..requested.size {
    invariant plan.farm == bare.farm and plan.follows(notebook, requested)
    invariant every left in at..requested.size { plan.requests[left].substitute is none }
    invariant plan.comes_after(earlier)
    invariant with_substitutes(as_requested, earlier, notebook, catalog, at) == plan

    if plan.substitute_for(at, notebook, catalog) is some(flower) {
      plan.add_substitute(at, flower, Method.of(notebook, flower), earlier)
    }
  }

  plan
}

// Whether it has a request for each of these flowers, and grows every crop as her answers say.
spec fn Plan.follows(self, notebook: Notebook, requested: [Flower]) -> Bool {
  @requests.size == requested.size and every at, request in @requests {
    request.crop.flower == requested[at] and request.follows(notebook)
  }
}

pub spec fn Request.follows(self, notebook: Notebook) -> Bool {
  notebook.requested().has(@crop.flower.id)
    and @crop.wanted == notebook.number(about(@crop.flower, :stems))
    and @crop.method == Method.of(notebook, @crop.flower)
    and if @substitute is some(other) {
      notebook.counted(about(@crop.flower, :substitute)) == Answer.flower(other.flower.id)
        and other.method == Method.of(notebook, other.flower)
    }
}

// Whether it keeps clear of the earlier weddings' ground, and of the plants that they hold.
pub spec fn Plan.comes_after(self, earlier: [Plan?]) -> Bool {
  has_the_ground_of(earlier, @layout.taken) and every request in @requests {
    takes_its_turn(request.crop, earlier)
      and if request.substitute is some(other) { takes_its_turn(other, earlier) }
  }
}

spec fn has_the_ground_of(earlier: [Plan?], taken: [Stretch]) -> Bool {
  every other in earlier {
    if other is some(plan) {
      every stretch in plan.layout.stretches { taken.has(stretch) }
    }
  }
}

spec fn takes_its_turn(crop: Crop, earlier: [Plan?]) -> Bool {
  opaque

  is_fair_to(crop, crops_in(earlier, crop.flower.id))
}

fn Plan.new(farm: Farm, earlier: [Plan?]) -> Plan {
  claim never panics
  claim result.farm == farm and result.requests.is_empty()
  claim has_the_ground_of(earlier, result.layout.taken)

  var layout = Layout(farm.beds)
  for other in earlier {
    if other is some(plan) { layout.keep_clear_of(plan.layout) }
  }

  Plan { farm, requests: [], layout }
}

fn Plan.add_request(edit self, flower: Flower, method: Method, wanted: Amount, earlier: [Plan?]) {
  proved require method.patch is none or flower.habit == :perennial
  proved require every request in @requests { request.crops_of(flower.id) == 0 }
  claim never panics
  claim @farm == old @farm and @requests.size == old @requests.size + 1
  claim @layout.taken == old @layout.taken
  claim every at, request in old @requests { @requests[at] == request }
  claim if @requests.last() is some(added) {
    added.crop.flower == flower
      and added.crop.method == method
      and added.crop.wanted == wanted
      and added.substitute is none
      and takes_its_turn(added.crop, earlier)
  }

  crop = supply(edit @layout, @farm, flower, method, wanted, crops_in(earlier, flower.id))
  proof keeps_its_ground(@farm, old @layout, @layout)
  @requests.push(Request { crop, substitute: none })
}

// The substitute that she chose for a request, if it's still needed and can still stand in.
fn Plan.substitute_for(self, at: Size, notebook: Notebook, catalog: [Flower]) -> Flower? {
  require at < @requests.size
  claim never panics

  crop = @requests[at].crop
  some(:flower(id)) = notebook.counted(about(crop.flower, :substitute)) else return none
  flower = try flower_in(catalog, id)
  if crop.shortfall() > 0 and @can_stand_in(flower, crop.flower) { flower } else { none }
}

fn Plan.add_substitute(edit self, at: Size, flower: Flower, method: Method, earlier: [Plan?]) {
  proved require at < @requests.size and @requests[at].substitute is none
  proved require @can_stand_in(flower, @requests[at].crop.flower)
  proved require @requests[at].crop.shortfall() > 0
  proved require method.patch is none or flower.habit == :perennial
  claim never panics
  claim @farm == old @farm and @requests.size == old @requests.size
  claim @layout.taken == old @layout.taken
  claim every other, request in old @requests {
    @requests[other].crop == request.crop and (other == at or @requests[other] == request)
  }

  claim @requests[at].substitute is some(added)
    and added.flower == flower
    and added.method == method
    and takes_its_turn(added, earlier)

  crop = copy @requests[at].crop
  substitute =
    supply(edit @layout, @farm, flower, method, crop.shortfall(), crops_in(earlier, flower.id))
  proof keeps_its_ground(@farm, old @layout, @layout)
  @requests[at] = Request { crop, substitute }
}

// A flower has only one crop, or the same plants could be promised twice.
pub fn Plan.can_stand_in(self, flower: Flower, wanted: Flower) -> Bool {
  flower.color.is_like(wanted.color) and @request_with(flower.id) is none
}

// A flower that has been removed from the catalog drops out of the order until it's put back.
pub fn requested_flowers(notebook: Notebook, catalog: [Flower]) -> List<Flower> {
  flowers_with(notebook.requested(), catalog)
}

fn flowers_with(ids: [FlowerId], catalog: [Flower]) -> List<Flower> {
  claim never panics
  claim every id in ids {
    if flower_in(catalog, id) is some(flower) {
      any found in result { found.id == flower.id }
    }
  }

  claim every flower in result { ids.has(flower.id) and catalog.has(flower) }
  claim every later in 0..result.size {
    every earlier in 0..later { result[earlier].id != result[later].id }
  }

  var found = List<Flower>()
  for id in ids {
    if found.any(flower => flower.id == id) { continue }
    if flower_in(catalog, id) is some(flower) { found.push(flower) }
  }

  found
}

// The request that a flower is grown for, whether as itself or as a substitute.
pub fn Plan.request_with(self, id: Str) -> read Request? {
  @requests.first_where(
    request => request.crop.flower.id == id or request.substitute?.flower.id == id
  )
}

pub fn Plan.crops(self) -> List<Crop> {
  claim every stretch in @layout.stretches {
    any crop in result { crop.is_booked_as(stretch.tenant) }
  }

  claim every crop in result { crop.is_grown_on(@farm, @layout) }
  claim every id: FlowerId { result.count(crop => crop.flower.id == id) <= 1 }

  prove every id: FlowerId {
    every done in 0..=@requests.size {
      @requests[..done].flat_map(request => request.crops()).count(crop => crop.flower.id == id)
        == @requests[..done].sum(request => request.crops_of(id))
    }
  }

  @requests.flat_map(request => request.crops())
}

pub fn Plan.crop_of(self, id: Str) -> Crop? {
  claim never panics
  claim if result is some(crop) { crop.flower.id == id }

  request = try @request_with(id)
  if request.crop.flower.id == id { request.crop } else { request.substitute }
}

pub proof fn every_crop_is_found(plan: Plan, crop: Crop) {
  require plan.crops().has(crop)
  claim plan.crop_of(crop.flower.id) == crop

  if plan.crop_of(crop.flower.id) is some(found) {
    prove any request in plan.requests { request.crops().has(found) }
    is_the_only_one(plan.crops(), crop, found)
  }
}

// A flower's crop in each of these weddings.
pub fn crops_in(plans: [Plan?], id: Str) -> List<Crop?> {
  claim never panics
  claim result.size == plans.size
  claim every turn, plan in plans { result[turn] == plan?.crop_of(id) }

  plans.map(plan => plan?.crop_of(id))
}

pub fn Plan.plantings(self) -> List<Planting> { @crops().filter_map(crop => crop.planting) }

pub fn Plan.wanted(self) -> Int { @requests.sum(request => request.crop.wanted) }

pub fn Plan.promised(self) -> Int { @requests.sum(request => request.promised()) }

// Whether the calendar has put this crop in a stretch by this day, and it's neither pulled nor over
// in a year that runs `shift` days late. It doesn't look at the days that are booked.
spec fn is_standing(crop: Crop, stretch: Stretch, shift: Int, day: Day) -> Bool {
  planting = crop.planting else return false
  (bloom, number) = (planting.harvest.bloom, stretch.tenant.sowing)
  stretch.tenant.flower == crop.flower.id
    and 0 <= number < planting.sowings.size
    and planting.sowings[number].planted_out <= day
    and (crop.flower.habit == :perennial
      or (day < min(bloom.openings[number] + bloom.days, bloom.frost) + shift
        and not planting.is_pulled_by(planting.sowings[number], day)))
}

// What would hurt the grower most: coming to plant a stretch, and finding a crop still in it.
pub proof fn nothing_is_dug_up_for_another(
  plan: Plan,
  first: Size,
  second: Size,
  one: Crop,
  other: Crop,
  shift: Int,
  day: Day,
) {
  spec stretches = plan.layout.stretches

  require first < second < stretches.size and plan.crops().has(one) and plan.crops().has(other)
  require -plan.farm.swing <= shift <= plan.farm.swing
  require is_standing(one, stretches[first], shift, day)
  require is_standing(other, stretches[second], shift, day)

  claim stretches[first].bed != stretches[second].bed
    or stretches[first].end <= stretches[second].start
    or stretches[second].end <= stretches[first].start

  is_its_booking(plan.crops(), one, stretches[first].tenant)
  is_its_booking(plan.crops(), other, stretches[second].tenant)
}

// Nor is anything dug up for a later wedding.
pub proof fn nothing_is_dug_up_for_a_later_wedding(
  earlier: [Plan?],
  first: Plan,
  second: Plan,
  hers: Stretch,
  theirs: Stretch,
  one: Crop,
  other: Crop,
  shift: Int,
  day: Day,
) {
  require earlier.has(first) and second.comes_after(earlier)
  require first.layout.stretches.has(hers) and first.crops().has(one)
  require second.layout.stretches.has(theirs) and second.crops().has(other)
  require shift <= first.farm.swing and shift <= second.farm.swing
  require is_standing(one, hers, shift, day) and is_standing(other, theirs, shift, day)

  claim hers.bed != theirs.bed or hers.end <= theirs.start or theirs.end <= hers.start

  prove second.layout.taken.has(hers)

  is_its_booking(first.crops(), one, hers.tenant)
  is_its_booking(second.crops(), other, theirs.tenant)
}

spec fn agree_about(flower: Flower, notebook: Notebook, other: Notebook) -> Bool {
  every topic: Topic {
    topic == :substitute
      or other.counted(about(flower, topic)) == notebook.counted(about(flower, topic))
  }
}

pub spec fn Request.is_answered_alike(self, notebook: Notebook, other: Notebook) -> Bool {
  choice = about(@crop.flower, :substitute)
  agree_about(@crop.flower, notebook, other)
    and (@crop.shortfall() == 0 or other.counted(choice) == notebook.counted(choice))
    and if @substitute is some(chosen) { agree_about(chosen.flower, notebook, other) }
}

// A plan depends only on the answers that count about the farm, about the flowers that it grows,
// and about substitutes for those that are short.
pub proof fn only_these_answers_matter(
  notebook: Notebook,
  other: Notebook,
  catalog: [Flower],
  earlier: [Plan?],
  plan: Plan,
) {
  require Plan.of(notebook, catalog, earlier: earlier) == plan
  require every topic: Topic {
    other.counted(Question { topic }) == notebook.counted(Question { topic })
  }

  require every request in plan.requests { request.is_answered_alike(notebook, other) }
  claim Plan.of(other, catalog, earlier: earlier) == plan

  farms_agree(notebook, other)
  requested = requested_flowers(notebook, catalog)
  if bare_plan(plan.farm, earlier) is some(bare) {
    requests_agree(bare, earlier, notebook, other, requested, requested.size)
    if with_requests(bare, earlier, notebook, requested, requested.size) is some(as_requested) {
      substitutes_agree(as_requested, earlier, notebook, other, catalog, requested.size, plan)
    }
  }
}
