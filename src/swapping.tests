import ./count
import ./listing
import ./model
import ./plan { NoSuchSymbol }
import ./plan_file
import ./source

const hall = """
  layer rain hidden
  layer late
  furniture chair 450x450 Chair
  furniture twin 450x450 Chair
  symbol pair
    place chair at -900,0 turn 270 on late
    place twin at 900,0 mirror
  end
  symbol spare
    place pair on rain
  end
  furniture leg round 40
  symbol stool
    place leg at 5,5
  end
  place pair at 1000,2000 turn 90
  place chair at 0,5000 mirror turn 180 on rain on late
  place twin
  """

test "a symbol that's defined later is swapped in, hidden or not, and a twin is left alone" {
  expect swap_symbol(source.parse(hall), "chair", "stool")
    == source.parse(hall.replace("place chair", "place stool"))
}

test "a symbol that's only defined is changed too" {
  expect swap_symbol(source.parse(hall), "leg", "chair")
    == source.parse(hall.replace("place leg", "place chair"))
}

test "a group can be swapped for one of its own parts" {
  expect swap_symbol(source.parse(hall), "pair", "chair")
    == source.parse(hall.replace("place pair", "place chair"))
}

test "no symbol comes to contain itself, even by a hidden part of one that's never placed" {
  new_name = each("pair", "spare")
  expect swap_symbol(source.parse(hall), "chair", new_name) fails WouldContainItself {
    old_name: "chair",
    ..,
  }
}

test "with nothing to swap, the plan is as it was" {
  (old_name, new_name) = each(("pair", "pair"), ("spare", "chair"), ("stool", "spare"))
  expect swap_symbol(source.parse(hall), old_name, new_name) == source.parse(hall)
}

test "a missing name is refused, even if there would be nothing to swap" {
  floor = source.parse(hall)
  expect swap_symbol(floor, "Chair", "stool") fails NoSuchSymbol { name: "Chair" }
  expect swap_symbol(floor, "spare", "Chair") fails NoSuchSymbol { name: "Chair" }
  expect swap_symbol(floor, "sofa", each("sofa", "bench")) fails NoSuchSymbol { name: "sofa" }
}

test "any swap is the model's, and is what editing the listing would build" (recipe: model.Recipe) {
  before = recipe.plan()
  for old_id, old_symbol in before.symbols {
    for new_id, new_symbol in before.symbols {
      (old_name, new_name) = (old_symbol.name, new_symbol.name)
      if model.contains(before.symbols, new_id, old_id) {
        expect swap_symbol(before, old_name, new_name) fails WouldContainItself { .. }
        continue
      }

      after = swap_symbol(before, old_name, new_name)
      edited = listing.text(before).replace("place {old_name} ", "place {new_name} ")
      expect after == source.parse(edited)
      expect model.all_pieces(after) == model.pieces_after_swap(before, old_id, new_id)
      expect count.furniture(after) == model.counts(after)
      expect plan_file.decode(plan_file.encode(after)) == after
    }
  }
}
