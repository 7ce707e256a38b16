// Compares names as a reader of the page would.
import unicode

// It ignores case and invisible characters, and counts any run of spaces as one. It's empty for a
// name that shows nothing.
pub fn key(name: Str) -> Text {
  var visible = ""
  for char in name.chars {
    if char.is_space() or not is_invisible(char) { visible.push_char(char) }
  }

  unicode.name_key(unicode.words(visible).join(" "))
}

fn is_invisible(char: Char) -> Bool {
  unicode.is_default_ignorable(char) or unicode.category(char) is :format | :control
}
