// Ready-made sets of boxes, which show a newcomer what boxes are for.
import ./corridor { Corridor }
import ./gesture { around, between }
import ./scale { top_loss }
import ./timebox { Timebox }

pub table Example  | label: Str {
  lost_too_much    | "Lost too much"
  lost_too_little  | "Lost too little"
  stayed_on_course | "Stayed on course"
  dried_out_later  | "Dried out later"
}

pub fn Example.boxes(self, corridor: Corridor) -> List<Timebox> {
  // A box that went past the last weighings would hold no egg.
  late = min(38, corridor.weighed_until)
  too_dry = between(35, late, around(corridor, 35, 35).high, top_loss)
  match self {
    :lost_too_much => [too_dry]
    :lost_too_little => [between(35, late, 0, around(corridor, late, late).low)]
    :stayed_on_course => [10, 20, 30, late].map(day => around(corridor, day - 1, day))
    :dried_out_later => [around(corridor, 9, 10), too_dry]
  }
}
