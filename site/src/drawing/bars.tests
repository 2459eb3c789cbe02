import ../model/grid { home }
import ../model/measure { Measure }
import ../model/selection { tally }
import ../samples { home_orbits }

test "each bar counts the orbits in its bin" {
  orbits = home_orbits()
  axis = Axis(each(Measure.all), home, orbits)
  for i, bar in bars(axis, orbits) {
    inside = orbits.filter(orbit => axis.measure.read(orbit) is some(v) and axis.bins[i].has(v))
    expect bar == tally(inside)
  }
}

test "classes are stacked in a bar whose height is a square root" {
  counts = [Tally {}, Tally { orbiting: 5, falling: 20 }]
  expect total_outline(counts, 100) == "M1 100h1v-50h-1z"
  expect class_outline(counts, :orbiting, 100) == "M1 100h1v-10h-1z"
  expect class_outline(counts, :falling, 100) == "M1 90h1v-40h-1z"
  expect class_outline(counts, :escaping, 100) == ""
}
