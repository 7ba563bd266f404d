// How a typed version is spelled, so that the page and the server agree on which are the same.

// In capitals, without stray spaces.
pub fn tidy(typed: Str) -> Text {
  typed.upper_ascii().split(' ').list().filter(word => not word.is_empty()).join(" ")
}
