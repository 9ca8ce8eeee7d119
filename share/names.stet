// How the name of a person or a class is shown. It's saved just as it was typed.

// The name, in a form that can't reverse or reorder the text beside it. This uses Unicode's isolate
// characters, since a title, an <option> or a dialog's question can't hold a <bdi>, and a name
// could break out of one.
pub fn shown(name: Str) -> Text {
  var text = ""
  for c in name.chars {
    match c {
      // These set the direction of whatever follows them, or end an isolate.
      '\u{202a}'..='\u{202e}' | '\u{2066}'..='\u{2069}' => {}

      // The end of a paragraph ends an isolate too.
      '\n' | '\r' | '\u{1c}'..='\u{1e}' | '\u{85}' | '\u{2029}' => text.push(' ')
      else => text.push_char(c)
    }
  }

  if text.chars.all(c => c < first_right_to_left) { text } else { "\u{2068}{text}\u{2069}" }
}

// Hebrew begins here. Isolating a later script that runs from left to right does no harm.
const first_right_to_left: Char = '\u{590}'
