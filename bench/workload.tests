// The rules would all hold of an allocator that placed blocks badly, so this guards the pricing.
test "each workload fills much of the heap before its first refusal" {
  floors = [85.0, 88.0, 68.0, 35.0, 70.0, 17.0, 48.0]
  for index, workload in workloads {
    var total = 0.0
    for seed in 0..5 {
      var run = Run.new(workload, seed)
      run.fill()
      total += run.percent_full()
    }

    expect total / 5.0 >= floors[index]
  }
}
