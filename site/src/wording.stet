// How figures are put into words, so that every screen says them alike.
import locale
import ../../share/units { Rate }

pub fn rate(needed: Rate) -> Text {
  noun = if needed == 1 { "signup" } else { "signups" }
  "{locale.number(F64(needed))} {noun} a mile"
}
