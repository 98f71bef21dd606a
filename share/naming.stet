// When two spellings are the same name, for a person or a cause.
import unicode

// Names have the same key if they differ only in case, in spacing or in what can't be seen.
pub fn name_key(name: Str) -> Text {
  visible = unicode.split_where(name, is_invisible).join("")
  unicode.name_key(unicode.words(visible).join(" "))
}

fn is_invisible(char: Char) -> Bool {
  unicode.is_default_ignorable(char) or (unicode.category(char) is :control and not char.is_space())
}

// These embed, override or isolate a direction, so the letters may not read in their saved order.
pub fn has_direction_control(name: Str) -> Bool {
  for char in name.chars {
    if char is '\u{202a}'..='\u{202e}' | '\u{2066}'..='\u{2069}' { return true }
  }

  false
}
