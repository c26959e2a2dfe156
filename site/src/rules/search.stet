// The list's search finds a word anywhere in a row, but an outcome only counts from the start of
// one of its own words. Otherwise "fertile" would find the infertile eggs.
import text_search
import ./egg { Egg }

// Whether the only place that the egg's row has this word is the middle of its outcome. `word` has
// been folded. It can't be in both an outcome and the egg's number, so the number isn't looked at.
pub fn is_false_match(egg: Egg, word: Str) -> Bool {
  outcome = egg.outcome.label.lower_ascii()
  outcome.contains(word)
    and not outcome.words().list().any(own => own.starts_with(word))
    and not text_search.contains("{egg.pen.parents()} {egg.tray.label()}", word)
}
