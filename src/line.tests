test "cells that touch have no gap" {
  expect least_costs([99, 99, 99, 0, 99, 99, 99, 99]) == [4, 1, 0, 0, 0, 1, 4, 9]
  expect least_costs([]).is_empty()
}

test "a cheap source wins over a nearer one, until it's too far" {
  expect cheapest_sources([-9, 99, 99, 99, 99, 99, 0]) == [0, 0, 0, 0, 0, 6, 6]
}

test "each cell gets the least that any source costs" (listed: List<i8>) {
  costs = listed.map(cost => Int(cost))
  for at, least in least_costs(costs) {
    offers = List.filled_by(costs.size, source => {
      between = if source < at {
        at - source - 1
      } else if source > at {
        source - at - 1
      } else {
        0
      }

      costs[source] + between * between
    })

    expect least == offers.min()
  }
}
