// The plan for the whole wedding: a crop for each flower requested, and a substitute where one
// falls short.
import ./beds { Layout, Stretch, Tenant }
import ./catalog { flower_in }
import ./crops { Crop, keeps_its_ground, supply }
import ./days { Day }
import ./farm { Farm, Method }
import ./flowers { Flower, FlowerId }
import ./notebook { Notebook }
import ./plantings { Planting }
import ./questions { Amount, Answer, Question, Topic, about }
import ./sharing { is_fair_to }

part proofs/plans

pub type Request { pub readonly crop: Crop, pub readonly substitute: Crop? }
  // A substitute is of a like color, and only makes up what's missing.
  claim if @substitute is some(other) {
    other.flower.color.is_like(@crop.flower.color)
      and other.wanted == @crop.shortfall()
      and other.wanted > 0
  }

pub fn Request.promised(self) -> Int { @crop.promised() + (@substitute?.promised() else 0) }

pub fn Request.shortfall(self) -> Int { @crop.wanted - @promised() }

pub fn Request.crops(self) -> List<Crop> {
  claim every id: FlowerId { result.count(crop => crop.flower.id == id) == @crops_of(id) }

  if @substitute is some(other) { [@crop, other] } else { [@crop] }
}

pub type Plan {
  pub readonly farm: Farm,
  pub readonly requests: List<Request>,
  pub readonly layout: Layout,
}
  claim @layout.beds == @farm.beds
  // Every crop's bloom follows from its sowings, and they have their ground.
  claim every request in @requests {
    request.crop.is_grown_on(@farm, @layout)
      and if request.substitute is some(other) { other.is_grown_on(@farm, @layout) }
  }
  // Every booking is for a sowing, and lasts for as long as that may stand.
  claim every stretch in @layout.stretches {
    any request in @requests { request.is_booked_as(stretch.tenant) }
  }
  // No flower has two crops, which could count on the same plants or the same ground.
  claim every id: FlowerId { @requests.sum(request => request.crops_of(id)) <= 1 }

// Every page waits on the plan, so no answers and no catalog may stop it. `earlier` has the plans
// of the weddings that were booked before this one.
pub fn Plan.of(notebook: Notebook, catalog: [Flower], earlier: [Plan?] = []) -> Plan? {
  claim never panics
  claim terminates
  claim Farm.of(notebook) returns _ and result?.farm == Farm.of(notebook)
  claim if result is some(plan) { plan.follows(notebook, requested_flowers(notebook, catalog)) }
  claim if result is some(plan) { plan.comes_after(earlier) }
  claim result == replayed(notebook, catalog, earlier)

  var plan = Plan(try Farm.of(notebook), earlier)
  requested = requested_flowers(notebook, catalog)
  spec bare = plan
  for at, flower in requested {
    invariant plan.farm == bare.farm and plan.follows(notebook, requested[..at])
    invariant every request in plan.requests { request.substitute is none }
    invariant plan.comes_after(earlier)
    invariant with_requests(bare, earlier, notebook, requested, at) == plan

    wanted = notebook.number(about(flower, :stems))
    plan.add_request(flower, Method.of(notebook, flower), wanted, earlier)
  }

  // Substitutes come last, so that none takes ground from a flower that the couple asked for.
  spec as_requested = plan
  for at in 0..requested.size {
    invariant plan.farm == bare.farm and plan.follows(notebook, requested)
    invariant every left in at..requested.size { plan.requests[left].substitute is none }
    invariant plan.comes_after(earlier)
    invariant with_substitutes(as_requested, earlier, notebook, catalog, at) == plan

    if plan.substitute_for(at, notebook, catalog) is some(flower) {
      plan.add_substitute(at, flower, Method.of(notebook, flower), earlier)
    }
  }

  plan
}

fn Plan.new(farm: Farm, earlier: [Plan?]) -> Plan {
  claim never panics
  claim result.farm == farm and result.requests.is_empty()
  claim has_the_ground_of(earlier, result.layout.taken)

  var layout = Layout(farm.beds)
  for other in earlier {
    if other is some(plan) { layout.keep_clear_of(plan.layout) }
  }

  Plan { farm, requests: [], layout }
}

fn Plan.add_request(edit self, flower: Flower, method: Method, wanted: Amount, earlier: [Plan?]) {
  proved require method.patch is none or flower.habit == :perennial
  proved require every request in @requests { request.crops_of(flower.id) == 0 }
  claim never panics
  claim @farm == old @farm and @requests.size == old @requests.size + 1
  claim @layout.taken == old @layout.taken
  claim every at, request in old @requests { @requests[at] == request }
  claim if @requests.last() is some(added) {
    added.crop.flower == flower
      and added.crop.method == method
      and added.crop.wanted == wanted
      and added.substitute is none
      and takes_its_turn(added.crop, earlier)
  }

  crop = supply(edit @layout, @farm, flower, method, wanted, crops_in(earlier, flower.id))
  proof keeps_its_ground(@farm, old @layout, @layout)
  @requests.push(Request { crop, substitute: none })
}

// The substitute that she chose for a request, if it's still needed and can still stand in.
fn Plan.substitute_for(self, at: Size, notebook: Notebook, catalog: [Flower]) -> Flower? {
  require at < @requests.size
  claim never panics

  crop = @requests[at].crop
  some(:flower(id)) = notebook.counted(about(crop.flower, :substitute)) else return none
  flower = try flower_in(catalog, id)
  if crop.shortfall() > 0 and @can_stand_in(flower, crop.flower) { flower } else { none }
}

fn Plan.add_substitute(edit self, at: Size, flower: Flower, method: Method, earlier: [Plan?]) {
  proved require at < @requests.size and @requests[at].substitute is none
  proved require @can_stand_in(flower, @requests[at].crop.flower)
  proved require @requests[at].crop.shortfall() > 0
  proved require method.patch is none or flower.habit == :perennial
  claim never panics
  claim @farm == old @farm and @requests.size == old @requests.size
  claim @layout.taken == old @layout.taken
  claim every other, request in old @requests {
    @requests[other].crop == request.crop and (other == at or @requests[other] == request)
  }

  claim @requests[at].substitute is some(added)
    and added.flower == flower
    and added.method == method
    and takes_its_turn(added, earlier)

  crop = copy @requests[at].crop
  substitute =
    supply(edit @layout, @farm, flower, method, crop.shortfall(), crops_in(earlier, flower.id))
  proof keeps_its_ground(@farm, old @layout, @layout)
  @requests[at] = Request { crop, substitute }
}

// A flower has only one crop, or the same plants could be promised twice.
pub fn Plan.can_stand_in(self, flower: Flower, wanted: Flower) -> Bool {
  flower.color.is_like(wanted.color) and @request_with(flower.id) is none
}

// A flower that has been removed from the catalog drops out of the order until it's put back.
pub fn requested_flowers(notebook: Notebook, catalog: [Flower]) -> List<Flower> {
  flowers_with(notebook.requested(), catalog)
}

fn flowers_with(ids: [FlowerId], catalog: [Flower]) -> List<Flower> {
  claim never panics
  claim every id in ids {
    if flower_in(catalog, id) is some(flower) {
      any found in result { found.id == flower.id }
    }
  }

  claim every flower in result { ids.has(flower.id) and catalog.has(flower) }
  claim every later in 0..result.size {
    every earlier in 0..later { result[earlier].id != result[later].id }
  }

  var found = List<Flower>()
  for id in ids {
    if found.any(flower => flower.id == id) { continue }
    if flower_in(catalog, id) is some(flower) { found.push(flower) }
  }

  found
}

// The request that a flower is grown for, whether as itself or as a substitute.
pub fn Plan.request_with(self, id: Str) -> read Request? {
  @requests.first_where(
    request => request.crop.flower.id == id or request.substitute?.flower.id == id
  )
}

pub fn Plan.crops(self) -> List<Crop> {
  claim every stretch in @layout.stretches {
    any crop in result { crop.is_booked_as(stretch.tenant) }
  }

  claim every crop in result { crop.is_grown_on(@farm, @layout) }
  claim every id: FlowerId { result.count(crop => crop.flower.id == id) <= 1 }

  prove every id: FlowerId {
    every done in 0..=@requests.size {
      @requests[..done].flat_map(request => request.crops()).count(crop => crop.flower.id == id)
        == @requests[..done].sum(request => request.crops_of(id))
    }
  }

  @requests.flat_map(request => request.crops())
}

pub fn Plan.crop_of(self, id: Str) -> Crop? {
  claim never panics
  claim if result is some(crop) { crop.flower.id == id }

  request = try @request_with(id)
  if request.crop.flower.id == id { request.crop } else { request.substitute }
}

// A flower's crop in each of these weddings.
pub fn crops_in(plans: [Plan?], id: Str) -> List<Crop?> {
  claim never panics
  claim result.size == plans.size
  claim every turn, plan in plans { result[turn] == plan?.crop_of(id) }

  plans.map(plan => plan?.crop_of(id))
}

pub fn Plan.plantings(self) -> List<Planting> { @crops().filter_map(crop => crop.planting) }

pub fn Plan.wanted(self) -> Int { @requests.sum(request => request.crop.wanted) }

pub fn Plan.promised(self) -> Int { @requests.sum(request => request.promised()) }
