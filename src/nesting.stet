// Takes placements out of whatever holds them, without changing where they stand or what hides
// them.
import ./geometry { Pose }
import ./layout { Search, found_among, found_at, is_visible, origin }
import ./plan { Name, Placement, Symbol }

pub data TooFar {}

pub TooFar is Shown {
  fn text(self) -> Text { "a part's position wouldn't fit in a 64-bit number" }
}

// `parts` are inside something that has this pose and is on these layers. Returns them as they'd be
// placed directly on the floor.
pub fn lift(parts: [Placement], pose: Pose, layers: [Name]) -> List<Placement> {
  claim if succeeds { are_lifted(parts, pose, layers, result) }
  claim fails == any_out_of_range(parts, pose)

  var lifted = List<Placement>()
  for at, part in parts {
    invariant are_lifted(parts[..at], pose, layers, lifted)

    lifted.push(Placement {
      symbol: part.symbol,
      pose: pose.around(part.pose) else fail TooFar {},
      layers: plan.layers_of(part.layers + layers),
    })
  }

  lifted
}

pub spec fn any_out_of_range(parts: [Placement], pose: Pose) -> Bool {
  any part in parts { not pose.frame().around(part.pose.frame()).is_in_range() }
}

pub spec fn are_lifted(
  parts: [Placement],
  pose: Pose,
  layers: [Name],
  lifted: [Placement],
) -> Bool {
  lifted.size == parts.size
    and every i in 0..parts.size { is_lifted(parts[i], pose, layers, lifted[i]) }
}

pub spec fn is_lifted(part: Placement, pose: Pose, layers: [Name], lifted: Placement) -> Bool {
  lifted.symbol == part.symbol
    and lifted.pose.frame() == pose.frame().around(part.pose.frame())
    and every layer: Name {
      lifted.layers.has(layer) == (part.layers.has(layer) or layers.has(layer))
    }
}

pub proof fn lifted_stay_put(
  symbols: [Symbol],
  parts: [Placement],
  pose: Pose,
  layers: [Name],
  lifted: [Placement],
  search: Search,
) {
  require are_lifted(parts, pose, layers, lifted)
  claim found_among(symbols, lifted, origin(), search)
    == if is_visible(layers, search.layers) {
      found_among(symbols, parts, pose.frame(), search)
    } else {
      0
    }

  if parts.size > 0 {
    last = parts.size - 1
    lifted_stay_put(symbols, parts[..last], pose, layers, lifted[..last], search)
    prove is_visible(lifted[last].layers, search.layers)
      == (is_visible(layers, search.layers) and is_visible(parts[last].layers, search.layers))
  }
}
