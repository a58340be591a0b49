import ./hamlet { down, hamlet, up }

fn way(roads: Roads, from: Curb, to: Curb) -> List<Curb> {
  var path: List<Curb> = [from]
  roads.drive(edit path, to)
  path
}

test "the truck takes the shortest way" {
  roads = Roads(hamlet())
  expect way(roads, down(0), down(5)) == [down(0), down(1), down(5)]
  expect roads.distance(down(0), down(5)) == 120.0
}

test "a closed block is driven round" {
  roads = Roads(hamlet(), closed: [1])
  expect way(roads, down(0), down(5)) == [down(0), up(3), down(2), down(4), down(5)]
  expect roads.distance(down(0), down(5)) == 360.0
}

test "there's no way onto a closed block, or past it" {
  roads = Roads(hamlet(), closed: [1, 2])
  expect not roads.can_reach(down(0), down(1)) and not roads.can_reach(down(0), down(5))
  expect roads.can_reach(down(0), down(3))
}

test "a U-turn counts as extra distance" {
  expect Roads(hamlet()).distance(down(5), up(5)) == 150.0
}

test "the way from a curb to itself goes round the block" {
  expect way(Roads(hamlet()), down(2), down(2)) == [down(2), down(4), up(1), up(3), down(2)]
}
