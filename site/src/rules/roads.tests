import ./hamlet { down, hamlet, up }

fn way(roads: Roads, from: Curb, to: Curb) -> List<Curb> {
  var path: List<Curb> = [from]
  roads.drive(edit path, to)
  path
}

test "the truck takes the shortest way" {
  roads = Roads(hamlet())
  expect way(roads, down(0), down(5)) == [down(0), down(1), down(5)]
  expect roads.distance(down(0), down(5)) == 120.0
}

test "a closed block is driven round" {
  roads = Roads(hamlet(), closed: [1])
  expect way(roads, down(0), down(5)) == [down(0), up(3), down(2), down(4), down(5)]
  expect roads.distance(down(0), down(5)) == 360.0
}

test "there's no way onto a closed block, or past it" {
  roads = Roads(hamlet(), closed: [1, 2])
  expect not roads.can_reach(down(0), down(1)) and not roads.can_reach(down(0), down(5))
  expect roads.can_reach(down(0), down(3))
}

test "a U-turn counts as extra distance" {
  expect Roads(hamlet()).distance(down(5), up(5)) == 150.0
}

test "the way from a curb to itself goes round the block" {
  expect way(Roads(hamlet()), down(2), down(2)) == [down(2), down(4), up(1), up(3), down(2)]
}

// Floyd and Warshall's algorithm, from the end of each curb to the start of each other.
fn plain_distances(town: Town, closed: [Size]) -> List<List<F64>> {
  curbs = town.curbs()
  var meters = curbs.map(from => curbs.map(to => {
    is_turn = town.side(from).to == town.side(to).from and not closed.has(to.block)
    if not is_turn { F64.infinity() } else if from.block == to.block { 150.0 } else { 0.0 }
  }))

  for via, curb in curbs {
    for from in 0..curbs.size {
      for to in 0..curbs.size {
        meters[from][to] =
          min(meters[from][to], meters[from][via] + town.length(curb) + meters[via][to])
      }
    }
  }

  meters
}

test "the distances and what's in reach agree with a plain model, whichever blocks are closed" {
  town = hamlet()
  curbs = town.curbs()
  for choice in 0..64 {
    closed = List.filled_by(6, block => Size(block)).filter(block => ((choice >> block) & 1) == 1)
    (roads, plain) = (Roads(town, closed: closed), plain_distances(town, closed))
    expect curbs.map(from => curbs.map(to => roads.distance(from, to))) == plain
    expect roads.within_reach().sorted_by(curb => curb.index())
      == curbs.filter(curb => plain[0][curb.index()] < F64.infinity())
  }
}
