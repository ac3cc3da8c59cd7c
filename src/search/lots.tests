import sim
import ./stations { Count, Span }

fn any_span() -> Span {
  start = Count(Sim.below(30))
  Span { start, end: start + Count(1 + Sim.below(30)) }
}

test "lots hold each region once, and are no larger than asked" (_run: u8) {
  var regions = List<Region>()
  for square in squares_of([Region { blockers: any_span(), xs: any_span(), ys: any_span() }], 2) {
    if regions.is_empty() or Sim.below(3) > 0 {
      regions.push(Region { ..square, blockers: any_span() })
    }
  }

  lots = of(regions, 2, 64)
  expect lots.all(lot => 1 <= defender_count(lot) <= 64)
  expect lots.flatten().sorted_by(region => (region.ys.start, region.xs.start)) == regions
}
