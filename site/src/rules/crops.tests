import ./beds { Bed }
import ./catalog { original_flower }
import ./farm { Patch }
import ./sample

// Ten plants give 300 stems over 98 days, so two days give 6.1, and losses leave 4.9.
test "established perennials take no bed, and give only what they have" {
  farm = Farm.of(sample.wedding(2027)) else panic("the sample has a farm")
  var layout = Layout([Bed { name: "Bed", feet: 100, free_from: always }])
  patch = Method { patch: Patch { age: 3, plants: 10 } }
  crop = supply(edit layout, farm, original_flower("mint"), patch, 40, [])
  expect crop.promised() == 4 and crop.planting is none and layout.stretches.is_empty()
}
