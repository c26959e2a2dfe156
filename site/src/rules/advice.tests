import ./samples { changed_pace, wedge }

fn need_of(egg: Egg) -> Need? { need(try warning_for(egg, wedge())) }

test "an egg that's on one side now, and would end on the other, needs weighing again" {
  expect need_of(changed_pace(70, 5)) == :weighing and need_of(changed_pace(5, 60)) == :weighing
  expect need_of(changed_pace(50, 30)) == :watching
  expect need_of(changed_pace(35, 45)) == :damper_air
    and need_of(changed_pace(20, 20)) == :drier_air
}
