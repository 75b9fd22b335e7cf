// How a person's name is shown, and how two people whose names read the same are told apart.
import unicode

// ## Showing a name
// These keep it from changing how the words and amounts beside it read.

// Leaves out the marks that set the direction of text, and has a space for each control character
// or line break. The server does this to every name that it shows, whenever that was saved.
pub fn plain(typed: Str) -> Text {
  var shown = ""
  for letter in typed.chars {
    match letter {
      '\u{61c}' | '\u{200e}' | '\u{200f}' | '\u{202a}'..='\u{202e}' | '\u{2066}'..='\u{2069}' => {}
      '\u{0}'..='\u{1f}' | '\u{7f}'..='\u{9f}' | '\u{2028}' | '\u{2029}' => shown.push(' ')
      else => shown.push_char(letter)
    }
  }

  shown
}

// Use this for a plain name that's followed by a number or another name, with no word between. One
// in Hebrew or Arabic would otherwise take those into its own right-to-left run.
pub fn isolated(name: Str) -> Text {
  for letter in name.chars {
    if is_right_to_left(letter) { return "\u{2066}{name}\u{2069}" }
  }

  name
}

// Unicode keeps these blocks for such scripts.
table is_right_to_left(letter: Char) -> Bool {
  '\u{590}'..='\u{8ff}'     => true
  '\u{fb1d}'..='\u{fdff}'   => true
  '\u{fe70}'..='\u{fefe}'   => true
  '\u{10800}'..='\u{10fff}' => true
  '\u{1e800}'..='\u{1efff}' => true
  else                      => false
}

// ## Telling namesakes apart
// A name in a reply is plain. A coordinator's screen also gets `Names`, which add an email address
// to each name that's unclear, and it shows each name through `Names.shown`.

// Whose names are compared. Shares and sales are only about `makers`, which here includes the
// coordinators, since they can have shares too. Payments are about `everyone`, buyers included.
pub type Among = makers | everyone

// A maker's screen has an empty one, since she isn't shown addresses.
pub data Names { by_id: Map<Text, Text> = Map() }

// `otherwise` is for someone who wasn't compared, and is usually the plain name from a reply.
pub fn Names.shown(self, id: Str, otherwise: Str) -> Text { @by_id.get(id) else otherwise }

pub data Contact { id: Text, name: Text, email: Text }

pub fn told_apart(people: [Contact]) -> Names {
  var counts = Map<Text, Int>()
  for person in people { counts.get_or_insert(as_read(person.name), 0) += 1 }

  by_id = Map.of(people, person => {
    // A name that has an address in it could pass for someone else's name and address.
    letters = as_read(person.name)
    is_unclear = counts.get(letters) != 1 or letters.is_empty() or letters.has('@')
    (person.id, if is_unclear { "{person.name} ({person.email})" } else { person.name })
  })

  Names { by_id }
}

// Someone who reads a name takes no notice of its case, its spacing or what doesn't show.
fn as_read(name: Str) -> Text {
  var letters = ""
  for letter in name.chars {
    if leaves_a_mark(letter) { letters.push_char(letter) }
  }

  unicode.name_key(letters)
}

fn leaves_a_mark(letter: Char) -> Bool {
  // A blank in Braille, the stand-in for an object, and a note with no head.
  if letter is '\u{2800}' | '\u{fffc}' | '\u{1d159}' { return false }
  unicode.category(letter) is not :control | :format
    and not letter.is_space()
    and not unicode.is_default_ignorable(letter)
}
