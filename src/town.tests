fn are_adjacent(a: Cell, b: Cell) -> Bool { (a.x - b.x).abs() + (a.y - b.y).abs() == 1 }

test "both ways round are one unbroken lap" {
  expect outer_street.size == lap and inner_street.size == lap
  for way in Way.all {
    for pace in 0..lap {
      expect are_adjacent(street_cell(pace, way), street_cell((pace + 1) % lap, way))
    }
  }
}

// The parade's proofs speak of paces and ways. This carries them over to cells on the map.
test "two spots share a cell only at the same pace, and in a fork only on the same street" {
  way = each(Way.all)
  other_way = each(Way.all)
  for pace in 0..lap {
    for other_pace in 0..lap {
      is_same_spot = pace == other_pace and (way == other_way or fork_at(pace) is none)
      expect (street_cell(pace, way) == street_cell(other_pace, other_way)) == is_same_spot
    }
  }
}

test "a crossing joins two curbs, and names its street if it's in a fork" {
  crossing = each(Crossing.all)
  expect (crossing.way is none) == (fork_at(crossing.pace) is none)

  (near, far) = crossing.curbs()
  for curb in [near, far] {
    expect are_adjacent(curb, crossing.cell())
    expect not outer_street.has(curb) and not inner_street.has(curb)
  }
}
