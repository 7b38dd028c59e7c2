import ./span { bytes }

fn Census.samples(self) -> List<Span> {
  var samples = List<Span>()
  @each_sample(sample => {
    samples.push(sample)
    true
  })

  samples
}

// The first gap's most aligned offset is 1,056, which is a multiple of 32 and not of 64.
test "a shape is a gap moved down by multiples of the least power of two that it misses" {
  expect least_power_missed(bytes(1040, 1064)) == 64
    and shape_of(bytes(1040, 1064)) == bytes(16, 40)
  expect least_power_missed(bytes(1024, 1048)) == 2048
  expect shape_of(bytes(3072, 3096)) == bytes(1024, 1048)
}

test "a gap's shape has room for just the blocks that the gap has" (start: u32, last: u8) {
  gap = bytes(Int(start), Int(start) + Int(last) + 1)
  for size in 1..=gap.size() {
    for order in 0..40 {
      expect shape_of(gap).has_room(size, 1 << order) == gap.has_room(size, 1 << order)
    }
  }
}

test "many gaps have a few samples, each of which lasts as long as a gap of its shape does" {
  var census = Census.new()
  for index in reverse 0..1024 { census.add(bytes(128 * index + 64, 128 * index + 128)) }
  census.add(bytes(4096, 4160))
  expect census.size == 1025 and census.samples() == [bytes(64, 128), bytes(4096, 4160)]

  census.remove(bytes(64, 128))
  census.remove(bytes(4096, 4160))
  expect census.size == 1023 and census.samples() == [bytes(64, 128)]
}
