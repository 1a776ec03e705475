// Puts what people have typed among the app's own words. An Arabic or a Hebrew name would otherwise
// draw the figures next to it into its own direction. A name that's alone in its element needs only
// a <bdi>, which adds nothing to the text.

// Gives the text its own direction, between two invisible marks. Other text is left as it is.
pub fn isolated(text: Str) -> Text {
  var inside = "", needs_marks = false
  for character in text.chars {
    if is_right_to_left(character) or is_control(character) { needs_marks = true }
    if not could_end_isolation(character) { inside.push_char(character) }
  }

  if needs_marks { "\u{2068}{inside}\u{2069}" } else { text }
}

pub fn quoted(text: Str) -> Text { "“{isolated(text)}”" }

// These are the blocks that Unicode sets aside for such scripts.
fn is_right_to_left(character: Char) -> Bool {
  character is '\u{590}'..='\u{8ff}' | '\u{fb1d}'..='\u{fdff}' | '\u{fe70}'..='\u{feff}'
    | '\u{10800}'..='\u{10fff}' | '\u{1e800}'..='\u{1efff}'
}

// These set the direction of what follows, and can come along with pasted text.
fn is_control(character: Char) -> Bool {
  character is '\u{200f}' | '\u{202a}'..='\u{202e}' | '\u{2066}'..='\u{2069}'
}

// These are the marks themselves, and the ends of paragraphs that a page doesn't take for spaces.
fn could_end_isolation(character: Char) -> Bool {
  character is '\u{2066}'..='\u{2069}' | '\u{1c}'..='\u{1e}' | '\u{85}' | '\u{2029}'
}

test isolated {
  ""                            => ""
  "Bride’s café, 婚礼 🎉"       => "Bride’s café, 婚礼 🎉"
  "DJ الفرقة"                   => "\u{2068}DJ الفرقة\u{2069}"
  "a\u{202e}b"                  => "\u{2068}a\u{202e}b\u{2069}"
  "א\u{2069}ב\u{2029}ג\u{2067}" => "\u{2068}אבג\u{2069}"
}
