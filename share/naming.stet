// How someone is named, by the server and by the page.

// Families reuse names, so use this wherever someone might take one person for another.
pub fn with_caption(name: Str, caption: Str) -> Text {
  if caption.is_blank() { name } else { "{name} ({caption})" }
}
