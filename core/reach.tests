import ./window { Sketch, draw, first_fault }

test "a reach has just the bytes that the controller allows" (ours: [Sketch], theirs: [Sketch]) {
  (our_windows, their_windows) = (ours.map(draw), theirs.map(draw))
  reach = Reach.of(our_windows)
  var beyond = [false; 256], count = 0
  for span in reach.beyond(Reach.of(their_windows)) { beyond[span.start..span.end].fill(true) }

  for at in 0..256 {
    is_ours = our_windows.any(window => window.reaches(at))
    count += Int(is_ours)
    expect reach.run_at(at)?.end
      == if is_ours { first_fault(our_windows, at, 999, :read) } else { none }
    expect beyond[at] == (is_ours and not their_windows.any(window => window.reaches(at)))
  }

  expect reach.size() == count and reach.missing_size(Span { start: 0, end: 256 }) == 256 - count
}
