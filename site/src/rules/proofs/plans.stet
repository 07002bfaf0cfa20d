// Lemmas about a plan's bookings, and about planning from two notebooks.
part of plans

proof fn is_its_booking(crops: [Crop], crop: Crop, tenant: Tenant) {
  require crops.has(crop) and crop.flower.id == tenant.flower
  require crops.count(other => other.flower.id == tenant.flower) <= 1
  require any other in crops { other.is_booked_as(tenant) }
  claim crop.is_booked_as(tenant)
}

proof fn is_the_only_one(crops: [Crop], crop: Crop, other: Crop) {
  require crops.has(crop) and crops.has(other) and crop.flower.id == other.flower.id
  require crops.count(it => it.flower.id == crop.flower.id) <= 1
  claim crop == other
}

proof fn farms_agree(notebook: Notebook, other: Notebook) {
  require every topic: Topic {
    other.counted(Question { topic }) == notebook.counted(Question { topic })
  }

  claim Farm.of(other) == Farm.of(notebook)
  claim other.requested() == notebook.requested()

  prove other.counted(Question { topic: :order }) == notebook.counted(Question { topic: :order })
}

proof fn methods_agree(flower: Flower, notebook: Notebook, other: Notebook) {
  require agree_about(flower, notebook, other)
  claim Method.of(other, flower) == Method.of(notebook, flower)
  claim other.number(about(flower, :stems)) == notebook.number(about(flower, :stems))
}

// `Plan.of`, with its two loops written as recursions so that two runs can be compared step by
// step.
spec fn replayed(notebook: Notebook, catalog: [Flower], earlier: [Plan?]) -> Plan? {
  bare = try bare_plan(try Farm.of(notebook), earlier)
  requested = requested_flowers(notebook, catalog)
  as_requested = try with_requests(bare, earlier, notebook, requested, requested.size)
  with_substitutes(as_requested, earlier, notebook, catalog, requested.size)
}

// To a proof, this is none if memory runs out.
fn bare_plan(farm: Farm, earlier: [Plan?]) -> Plan? { Plan(farm, earlier) }

spec fn with_requests(
  bare: Plan,
  earlier: [Plan?],
  notebook: Notebook,
  requested: [Flower],
  count: Int,
) -> Plan? {
  decreases max(count, 0)

  if count <= 0 { return bare }

  plan = try with_requests(bare, earlier, notebook, requested, count - 1)
  flower = try requested.get(count - 1)
  with_request(
    plan,
    earlier,
    flower,
    Method.of(notebook, flower),
    notebook.number(about(flower, :stems)),
  )
}

fn with_request(
  plan: Plan,
  earlier: [Plan?],
  flower: Flower,
  method: Method,
  wanted: Amount,
) -> Plan? {
  if method.patch is not none and flower.habit != :perennial { return none }
  if plan.request_with(flower.id) is not none { return none }

  var after = copy plan
  after.add_request(flower, method, wanted, earlier)
  after
}

spec fn with_substitutes(
  as_requested: Plan,
  earlier: [Plan?],
  notebook: Notebook,
  catalog: [Flower],
  count: Int,
) -> Plan? {
  decreases max(count, 0)

  if count <= 0 { return as_requested }

  plan = try with_substitutes(as_requested, earlier, notebook, catalog, count - 1)
  if count > plan.requests.size { return none }
  flower = plan.substitute_for(count - 1, notebook, catalog) else return plan
  with_substitute(plan, earlier, count - 1, flower, Method.of(notebook, flower))
}

fn with_substitute(
  plan: Plan,
  earlier: [Plan?],
  at: Size,
  flower: Flower,
  method: Method,
) -> Plan? {
  request = try plan.requests.get(at)
  if method.patch is not none and flower.habit != :perennial { return none }
  if request.substitute is not none or request.crop.shortfall() == 0 { return none }
  if not plan.can_stand_in(flower, request.crop.flower) { return none }

  var after = copy plan
  after.add_substitute(at, flower, method, earlier)
  after
}

proof fn requests_agree(
  bare: Plan,
  earlier: [Plan?],
  notebook: Notebook,
  other: Notebook,
  requested: [Flower],
  count: Size,
) {
  require count <= requested.size
  require every flower in requested { agree_about(flower, notebook, other) }
  claim with_requests(bare, earlier, other, requested, count)
    == with_requests(bare, earlier, notebook, requested, count)

  if count > 0 {
    requests_agree(bare, earlier, notebook, other, requested, count - 1)
    methods_agree(requested[count - 1], notebook, other)
  }
}

proof fn substitutes_agree(
  as_requested: Plan,
  earlier: [Plan?],
  notebook: Notebook,
  other: Notebook,
  catalog: [Flower],
  count: Size,
  plan: Plan,
) {
  require with_substitutes(as_requested, earlier, notebook, catalog, count) == plan
  require every request in plan.requests { request.is_answered_alike(notebook, other) }
  claim with_substitutes(as_requested, earlier, other, catalog, count) == plan

  if count > 0
      and with_substitutes(as_requested, earlier, notebook, catalog, count - 1) is some(before) {
    substitutes_agree(as_requested, earlier, notebook, other, catalog, count - 1, before)
    if before.substitute_for(count - 1, notebook, catalog) is some(flower) {
      methods_agree(flower, notebook, other)
    }
  }
}
