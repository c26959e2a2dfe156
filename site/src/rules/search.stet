// What a search of the selected eggs finds. It finds an egg that has every one of its words:
// - anywhere in the egg's number, its parents' names or its tray,
// - or at the start of a word of its outcome, so that "fertile" doesn't find the infertile eggs.
// Capitals and accents are ignored, and "1,080" finds egg 1080.
import text_search
import ./egg { Egg }

// The text that a search for these folded words looks through. The list's table does the looking,
// and finds a word anywhere in this text, and nowhere else.
pub fn text_of(egg: Egg, words: [Text]) -> Text {
  // The list is redrawn all through a drag, and mostly has no search.
  if words.is_empty() { return "" }
  details = "{egg.id} {egg.pen.parents()} {egg.tray.label()}"
  outcome = egg.outcome.label.lower_ascii()

  // The outcome is there only if each word that would be found in it has a right to find this egg.
  has_outcome = words.filter(word => outcome.contains(word)).all(word => {
    " {outcome}".contains(" {word}") or text_search.contains(details, word)
  })

  if has_outcome { "{details} {outcome}" } else { details }
}
