// The plan for the whole wedding: a crop for each flower requested, and a substitute where one
// falls short.
import ./beds { Layout }
import ./catalog
import ./crops { Crop, grow }
import ./farm { Farm, Method }
import ./flowers { Flower }
import ./notebook { Notebook }
import ./questions { about }

pub type Request { pub readonly crop: Crop, pub readonly substitute: Crop? }
  // A substitute is of a like color, and only makes up what's missing.
  claim if @substitute is some(other) {
    other.flower.color.is_like(@crop.flower.color) and other.wanted == @crop.shortfall()
  }

pub fn Request.promised(self) -> Int { @crop.promised() + (@substitute?.promised() else 0) }

pub fn Request.shortfall(self) -> Int { @crop.wanted - @promised() }

pub fn Request.crops(self) -> List<Crop> {
  if @substitute is some(other) { [@crop, other] } else { [@crop] }
}

pub type Plan {
  pub readonly farm: Farm,
  pub readonly requests: List<Request>,
  pub readonly layout: Layout,
}

// Every page waits on the plan, so no answers and no catalog may stop it.
pub fn Plan.of(notebook: Notebook, flowers: [Flower]) -> Plan? {
  claim never panics
  claim terminates

  farm = try Farm.of(notebook)
  var plan = Plan { farm, requests: [], layout: Layout(farm.beds) }
  for flower in requested_flowers(notebook, flowers) {
    wanted = notebook.number(about(flower, :stems))
    crop = grow(edit plan.layout, farm, flower, Method.of(notebook, flower), wanted)
    plan.requests.push(Request { crop, substitute: none })
  }

  // Substitutes come last, so that none takes ground from a flower that the couple asked for.
  for at in 0..plan.requests.size { plan.add_substitute(at, notebook, flowers) }
  plan
}

fn Plan.add_substitute(edit self, at: Size, notebook: Notebook, flowers: [Flower]) {
  claim @requests.size == old @requests.size

  crop = copy @requests[at].crop
  some(:flower(id)) = notebook.counted(about(crop.flower, :substitute)) else return
  flower = catalog.find(flowers, id) else return
  if crop.shortfall() == 0 or not @can_stand_in(flower, crop.flower) { return }

  substitute = grow(edit @layout, @farm, flower, Method.of(notebook, flower), crop.shortfall())
  @requests[at] = Request { crop, substitute }
}

// A flower has only one crop, or the same plants could be promised twice.
pub fn Plan.can_stand_in(self, flower: Flower, wanted: Flower) -> Bool {
  flower.color.is_like(wanted.color) and @request_with(flower.id) is none
}

// A flower that has been removed from the catalog drops out of the order until it's put back.
pub fn requested_flowers(notebook: Notebook, flowers: [Flower]) -> List<Flower> {
  var found = List<Flower>()
  for id in Set.of(notebook.requested()) {
    if catalog.find(flowers, id) is some(flower) { found.push(flower) }
  }

  found
}

// The request that a flower is grown for, whether as itself or as a substitute.
pub fn Plan.request_with(self, id: Str) -> read Request? {
  @requests.first_where(
    request => request.crop.flower.id == id or request.substitute?.flower.id == id
  )
}

pub fn Plan.crops(self) -> List<Crop> { @requests.flat_map(request => request.crops()) }

pub fn Plan.crop_of(self, id: Str) -> Crop? { @crops().first_where(crop => crop.flower.id == id) }

pub fn Plan.wanted(self) -> Int { @requests.sum(request => request.crop.wanted) }

pub fn Plan.promised(self) -> Int { @requests.sum(request => request.promised()) }
