test "the offsets are those of the set bits, however many there are" (found: List<u64>) {
  var offsets = Offsets(), expected = List<Size>()
  for index, mask in found + [0, 1 << 63, u64.max_value()] {
    offsets.add<2>(index * lanes, mask)
    for bit in 0..lanes {
      if ((mask >> bit) & 1) == 1 { expected.push(index * lanes + bit) }
    }
  }

  expect offsets.into_list() == expected
}
