import ../rules/hamlet { down, hamlet, up }

test "a curb is drawn on its own side of the street" {
  // North Street runs along y = 0, and going east its right is to the south.
  expect strip(hamlet(), down(2)) == "M17.0 11.0L103.0 11.0"
  expect strip(hamlet(), up(2)) == "M103.0 -11.0L17.0 -11.0"
}

test "a path keeps right, and can begin and end partway along a curb" {
  expect lane(hamlet(), [down(2), down(4)], from: 50.0, to: 30.0)
    == "M50.0 3.5L113.0 3.5L116.5 7.0L116.5 30.0"
}
