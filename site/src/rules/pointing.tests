import ./samples { steady_egg }

test "the nearest line within reach is found, between weighings too, but not past its end" {
  eggs = [steady_egg(30, id: 1), steady_egg(40, id: 2), steady_egg(35, age: 10, id: 3)]
  expect nearest(eggs, Point { day: 9.5, loss: 320.0 }, 50.0) == 3
  expect nearest(eggs, Point { day: 10.5, loss: 370.0 }, 60.0) == 2
  expect nearest(eggs, Point { day: 40.0, loss: 1210.0 }, 50.0) == 1
  expect nearest(eggs, Point { day: 20.0, loss: 700.0 }, 50.0) is none
}
