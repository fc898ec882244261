// In a branch's name, any run of spaces counts as one, since they all look the same on the page.
import text_search
import unicode

// That includes no-break spaces, and none is left at either end.
pub fn single_spaced(text: Str) -> Text { unicode.words(text).join(" ") }

// Whether a search finds this text. A name from an earlier release may have stray spaces too.
pub fn is_found(text: Str, typed: Str) -> Bool {
  text_search.contains(single_spaced(text), single_spaced(typed))
}

expect is_found(
  each("Lower Hutt", "Lower  Hutt", "Lower\u{a0}Hutt"),
  each("er hu", " er \u{a0}hu "),
)

expect not is_found("Lower Hutt", "LowerHutt")
