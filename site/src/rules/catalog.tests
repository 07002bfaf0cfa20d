expect original.size == 52
expect Set.of(original.map(flower => flower.name)).size == original.size

test "every flower has an annual of a like color to stand in for it" {
  for flower in original {
    expect original.any(other => {
      other.id != flower.id and other.habit != :perennial and other.color.is_like(flower.color)
    })
  }
}
