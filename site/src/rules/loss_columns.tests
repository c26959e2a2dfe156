import ./samples { steady_egg }

test "the columns of final loss take carried eggs, and losses beyond either end" {
  eggs = [steady_egg(35, age: 35), steady_egg(35, age: 34), steady_egg(75), steady_egg(5)]
  expect by_final_loss(eggs).map(tally => tally.set) == [1, 0, 0, 0, 1, 0, 0, 0, 1]
}

test "an end column's words change only when it has taken a loss that's beyond it" {
  within = columns_of([steady_egg(15), steady_egg(60)])
  expect (within[0].label, within[0].range, within[8].range) == ("6%", "6–8%", "22–24%")
  beyond = columns_of([steady_egg(14), steady_egg(61)])
  expect (beyond[0].label, beyond[0].range, beyond[8].range) == ("≤6%", "Under 8%", "22% or more")
}
