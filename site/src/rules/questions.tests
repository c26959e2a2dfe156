import ./selection
import ./samples { corridor_of, steady_egg }

test "the gates for eggs like one are halfway along its curve, and at its end" {
  expect like(steady_egg(50, outcome: :incubating, age: 17)) == [
    Timebox { first_day: 8, last_day: 8, low: 380, high: 420 },
    Timebox { first_day: 17, last_day: 17, low: 800, high: 900 },
  ]
}

test "the examples find eggs in a season whose weighings stop on day 35" {
  corridor = corridor_of([30, 40].map(pace => steady_egg(pace, age: 35)))
  eggs = [20, 35, 50].map(pace => steady_egg(pace, age: 35, id: pace))
  for (question, id) in [(Question.too_wet, 20), (Question.on_course, 35), (Question.too_dry, 50)] {
    expect selection.inside(eggs, question.boxes(corridor)).map(egg => egg.id) == [id]
  }
}
