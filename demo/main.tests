test "each scene ends as its title suggests" {
  expect scenes().map(each => picture.caption(each.solution))
    == ["reached", "reached, reached", "reached", "0.37 away", "reached, 0.80 away", "reached"]
}

test "the picture marks the joints at their limits, and the missed targets" {
  svg = picture.draw(scenes()).text()
  expect svg.count("orange") == 2 and svg.count("crimson") == 2 and svg.count("seagreen") == 6
}
