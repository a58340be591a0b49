import ./hamlet { down, hamlet, up }

test "streets meet where they share a point" {
  town = hamlet()
  expect town.curbs().filter(next => town.leads_to(down(1), next)) == [up(1), up(4), down(5)]
  expect town.curbs().map(curb => curb.index()) == List.filled_by(12, i => i)
}

test "a curb is the side on the driver's right" {
  town = hamlet()
  expect [down(1), up(1), down(3), up(3)].map(curb => town.compass(curb))
    == [:south, :north, :west, :east]
}

test "numbers run on from block to block, odd on one side and even on the other" {
  town = survey([
    Street { name: "Long Road", through: [Point(0, 0), Point(100, 0)], built: :right },
    Street { name: "Long Road", through: [Point(100, 0), Point(200, 0)] },
  ])

  numbers = town.curbs().map(curb => town.side(curb).homes.map(home => home.number))
  expect numbers == [[1, 3, 5], [], [7, 9, 11], [12, 10, 8]]
  expect town.side(up(1)).homes.map(home => home.along) == [34.0, 50.0, 66.0]
}
