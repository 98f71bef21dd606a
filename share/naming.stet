// The names of people and causes: which are the same, which can't be given, and how they sort.
import text_search
import unicode

// Names have the same key if they differ only in case, in spacing or in what can't be seen. This
// isn't `unicode.name_key`, which leaves invisible characters and runs of spaces in.
pub fn name_key(name: Str) -> Text {
  visible = unicode.split_where(with_plain_blanks(name), is_invisible).join("")
  unicode.name_key(unicode.words(visible).join(" "))
}

// Unicode calls the empty Braille cell a symbol, but it's drawn as a space.
fn with_plain_blanks(name: Str) -> Text { name.replace("\u{2800}", " ") }

fn is_invisible(char: Char) -> Bool {
  unicode.is_default_ignorable(char) or (unicode.category(char) is :control and not char.is_space())
}

// Returns why nobody may newly get this name, or none. It isn't a `where` on the name's type, since
// a log that already has such a name has to open.
pub fn new_name_refusal(name: Str) -> Str? {
  if has_direction_control(name) {
    return "A name can't have hidden characters that change the direction of text."
  }

  if with_plain_blanks(name).is_blank() { return "Enter a name that isn't blank." }
  none
}

// These embed, override or isolate a direction, so the letters may not read in their saved order.
pub fn has_direction_control(name: Str) -> Bool {
  for char in name.chars {
    if char is '\u{202a}'..='\u{202e}' | '\u{2066}'..='\u{2069}' { return true }
  }

  false
}

// ## The two orders

// The key for a list of causes or of owners to pick from. It ignores case, but "Échec" comes after
// "zone down".
pub fn order_in_choices(name: Str) -> Text { unicode.name_key(name) }

// The key for causes that tie on the front page. It ignores accents too, and all that `name_key`
// does, so "Échec" comes before "zone down".
pub fn order_on_board(name: Str) -> Text { text_search.fold(name_key(name)) }
