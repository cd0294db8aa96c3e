// The universe's age in words, as the clock, the card and the rivers all give it.
import ../physics/expansion { years_at }

pub fn age_at(tick: Int) -> Text {
  years = years_at(F64(tick))
  if years < 1e9 {
    "{(years / 1e6).to_fixed(0)} million years"
  } else {
    "{(years / 1e9).to_fixed(1)} billion years"
  }
}
