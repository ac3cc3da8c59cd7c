// Groups regions whose players are neighbors, since they have the same few shots to look at.
import ../vectors/lanes { lane_count }
import ./candidates { Pick, Region, covers, defender_count, hull, squares_of }

pub type Lot = List<Region>

// Cuts the regions into squares first. A lot has room for a vector of those.
pub fn of(regions: [Region], side: Size, max_defenders: Size) -> List<Lot> {
  require max_defenders >= lane_count * side * side

  claim every pick: Pick {
    if covers(regions, pick) {
      any lot in result { covers(lot, pick) }
    }
  }

  group(squares_of(regions, side), max_defenders)
}

fn group(take regions: Lot, max_defenders: Size) -> List<Lot> {
  claim every pick: Pick {
    if covers(regions, pick) {
      any lot in result { covers(lot, pick) }
    }
  }

  (whole, defenders) = (hull(regions), defender_count(regions))
  is_compact = defenders <= max_defenders
    and whole.defender_count() <= 2 * defenders
    and regions.any(region => whole.blockers.size() <= 2 * region.blockers.size() + 2)
  if is_compact or regions.size <= lane_count { return [regions] }

  (first, second) = halves(regions, whole)
  group(first, max_defenders) + group(second, max_defenders)
}

fn halves(take regions: Lot, whole: Region) -> (Lot, Lot) {
  claim every pick: Pick {
    if covers(regions, pick) { covers(result.0, pick) or covers(result.1, pick) }
  }

  is_wide = whole.xs.size() > whole.ys.size()
  var first: Lot = [], second: Lot = []
  for region in regions {
    (part, span) = if is_wide { (region.xs, whole.xs) } else { (region.ys, whole.ys) }
    edit half = if part.start + part.end < span.start + span.end { first } else { second }
    half.push(region)
  }

  (first, second)
}
