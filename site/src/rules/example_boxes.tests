import ./selection
import ./samples { corridor_of, steady_egg }

test "the examples find eggs in a season whose weighings stop on day 35" {
  corridor = corridor_of([30, 40].map(pace => steady_egg(pace, age: 35)))
  eggs = [20, 35, 50].map(pace => steady_egg(pace, age: 35, id: pace))
  finds = [
    (Example.lost_too_little, 20),
    (Example.stayed_on_course, 35),
    (Example.lost_too_much, 50),
  ]
  for (example, id) in finds {
    expect selection.inside(eggs, example.boxes(corridor)).map(egg => egg.id) == [id]
  }
}
