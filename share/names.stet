// Keeps a person's name from changing how the words and amounts beside it read.

// Leaves out the marks that set the direction of text, and has a space for each control character
// or line break. The server does this to every name that it shows, whenever that was saved.
pub fn plain(typed: Str) -> Text {
  var shown = ""
  for letter in typed.chars {
    match letter {
      '\u{61c}' | '\u{200e}' | '\u{200f}' | '\u{202a}'..='\u{202e}' | '\u{2066}'..='\u{2069}' => {}
      '\u{0}'..='\u{1f}' | '\u{7f}'..='\u{9f}' | '\u{2028}' | '\u{2029}' => shown.push(' ')
      else => shown.push_char(letter)
    }
  }

  shown
}

// Use this for a plain name that's followed by a number or another name, with no word between. One
// in Hebrew or Arabic would otherwise take those into its own right-to-left run.
pub fn isolated(name: Str) -> Text {
  for letter in name.chars {
    if is_right_to_left(letter) { return "\u{2066}{name}\u{2069}" }
  }

  name
}

// Unicode keeps these blocks for such scripts.
table is_right_to_left(letter: Char) -> Bool {
  '\u{590}'..='\u{8ff}'     => true
  '\u{fb1d}'..='\u{fdff}'   => true
  '\u{fe70}'..='\u{fefe}'   => true
  '\u{10800}'..='\u{10fff}' => true
  '\u{1e800}'..='\u{1efff}' => true
  else                      => false
}
