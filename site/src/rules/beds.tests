fn small_farm() -> Layout {
  Layout([
    Bed { name: "Near", feet: 10, free_from: 0 },
    Bed { name: "Garlic", feet: 20, free_from: 50 },
    Bed { name: "Tunnel", feet: 5, free_from: 0, is_tunnel: true },
  ])
}

fn staying(from: Day, until: Day, is_in_tunnel: Bool = false) -> Tenant {
  Tenant { flower: "zinnia", sowing: 0, days: Stay { from, until }, is_in_tunnel, step: 12 }
}

fn places(layout: Layout) -> List<Text> {
  layout.stretches.map(it => "{layout.beds[it.bed].name} {it.start}-{it.end}")
}

test "a sowing starts in the last bed to have come free, and runs on into the next" {
  var layout = small_farm()
  expect layout.room_for([staying(49, 90)], 14) == 10
  expect layout.place(staying(50, 90), 24) == 24
  expect places(layout) == ["Garlic 0-20", "Near 0-4"]
}

test "ground is used again once it's cleared, and not a day before" {
  var layout = small_farm()
  _ = layout.place(staying(0, 20), 4)
  _ = layout.place(staying(20, 40), 3)
  _ = layout.place(staying(19, 40), 3)
  expect places(layout) == ["Near 0-4", "Near 0-3", "Near 4-7"]
  expect layout.feet_used(0) == 7 and layout.feet_used(1) == 0
}

test "the tunnel is only for the crops that are meant for it" {
  expect small_farm().room_for([staying(60, 90, is_in_tunnel: true)], 99) == 5
  expect small_farm().room_for([staying(60, 90)], 99) == 30
}

test "sowings share what room there is equally" {
  sowings = [staying(60, 90), staying(65, 95), staying(70, 99), staying(75, 99)]
  expect small_farm().room_for(sowings, 99) == 7
  expect small_farm().room_for(sowings, 6) == 6
}
