// Plain answers for the page tests to compare with. They use none of the page's rules, so that one
// slip can't change both.
import ./rules/egg { Egg }
import ./rules/season

pub fn all_eggs() -> List<Egg> { season.made_up() }

pub fn stays(egg: Egg, first_day: Int, last_day: Int, low: Int, high: Int) -> Bool {
  egg.curve.size > last_day and egg.curve[first_day..last_day + 1].all(loss => low <= loss <= high)
}

// The numbers that hatched, died late, died early, were infertile and are incubating.
pub fn counts(eggs: [Egg]) -> List<Int> {
  names = ["hatched", "died_late", "died_early", "infertile", "incubating"]
  names.map(name => eggs.count(egg => egg.outcome.name == name))
}

pub fn share(part: Int, whole: Int) -> Text {
  if whole == 0 { "–" } else { "{(100.0 * F64(part) / F64(whole)).round().to_fixed(0)}%" }
}

pub fn hatch_rate(eggs: [Egg]) -> Text {
  each_outcome = counts(eggs)
  share(each_outcome[0], each_outcome[..3].sum())
}

pub fn fertility(eggs: [Egg]) -> Text {
  each_outcome = counts(eggs)
  share(each_outcome[..3].sum(), each_outcome[..4].sum())
}

pub fn chicks(eggs: [Egg]) -> Int { counts(eggs)[0] }

pub fn fertile(eggs: [Egg]) -> Int { counts(eggs)[..3].sum() }

pub fn finished(eggs: [Egg]) -> Int { counts(eggs)[..4].sum() }

// What the tip on a pen, a storage time, an incubator or a tray says.
pub fn outcomes_tip(eggs: [Egg]) -> Text {
  if eggs.is_empty() { return "No eggs" }
  names = ["hatched", "died late", "died early", "infertile", "incubating"]
  var parts = List<Text>()
  for i, count in counts(eggs) {
    if count > 0 { parts.push("{count} {names[i]}") }
  }

  "{eggs.size.with_noun("egg", "eggs")} set: {parts.join(", ")}"
}

// The corridor's floor and ceiling on each day. The season has 515 chicks, so it leaves out 25 on
// each side.
pub fn corridor_edges() -> List<(Int, Int)> {
  hatched = all_eggs().filter(egg => egg.outcome == :hatched)
  expect hatched.size == 515
  List.filled_by(41, day => {
    losses = hatched.map(egg => egg.curve[day]).sorted()
    (losses[25], losses[489])
  })
}

pub fn carried_on(egg: Egg, today: Int, day: Int) -> Int {
  since = max(today - 7, 0)
  egg.curve[today] + (egg.curve[today] - egg.curve[since]) * (day - today) / (today - since)
}

pub fn first_day_outside(today: Int, egg: Egg, edges: [(Int, Int)]) -> Int? {
  for day in today..=40 {
    if not (edges[day].0 <= carried_on(egg, today, day) <= edges[day].1) { return day }
  }

  none
}

pub fn is_listed_on(today: Int, egg: Egg, edges: [(Int, Int)]) -> Bool {
  first_day_outside(today, egg, edges) is not none
}

pub fn parents(egg: Egg) -> Text {
  pairs = [
    "Amara & Bongo", "Bella & Duke", "Cleo & Kito", "Dot & Major", "Elsa & Rafi", "Fern & Otto",
    "Gigi & Tau", "Hazel & Zulu", "Imara & Pip",
  ]
  pairs[egg.pen.number - 1]
}

pub fn tray_name(egg: Egg) -> Text { "{egg.tray.incubator.name.upper_ascii()}{egg.tray.shelf}" }

pub fn percent(loss: Int) -> Text { "{(F64(loss) / 100.0).to_fixed(2)}%" }
