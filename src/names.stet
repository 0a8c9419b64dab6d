// The names that staff type.
import unicode

// The name of a recording or an output. A job finds each input under its name, so it has to be a
// file name that Linux accepts.
pub type Name = Text where is_name(it), "must be a file name, with no slash or control character"

fn is_name(text: Str) -> Bool {
  is_one_line(text) and text.size <= 255 and not text.has('/') and text != "." and text != ".."
}

// A speaker, a use, a recipient or a note.
pub type Label = Text where is_one_line(it), "can't be blank or have a control character"

fn is_one_line(text: Str) -> Bool {
  not unicode.trim(text).is_empty() and not text.char_list().any(c => c.is_unsafe_to_print())
}

pub fn is_visible(text: Str) -> Bool {
  not text.char_list().any(c => unicode.is_default_ignorable(c))
}

// Speakers and uses are compared by this. Otherwise a withdrawal could miss a recording whose
// speaker was typed in another case, or on a keyboard that encodes macrons the other way.
pub fn key(label: Str) -> Text { unicode.words(unicode.name_key(label)).join(" ") }

pub fn keys(labels: [Label]) -> List<Text> { Set.of(labels.map(label => key(label))).keys() }

// Two keys are alike if this is the same for both. It's their letters and digits, without accents.
pub fn likeness(key: Str) -> Text {
  var kept = ""
  for c in unicode.nfd(key).chars {
    if unicode.is_digit(c) or (unicode.is_letter(c) and not is_spacing_mark(c)) {
      kept.push_char(without_stroke(c))
    }
  }

  kept
}

// Unicode counts these apostrophes and lone accents as letters, though ʼ looks just like ’.
fn is_spacing_mark(c: Char) -> Bool { c is '\u{2b9}'..='\u{2df}' | '\u{2ec}' | '\u{2ee}' }

// NFD doesn't take a stroke off its letter.
table without_stroke(c: Char) -> Char {
  'đ'  => 'd'
  'ħ'  => 'h'
  'ł'  => 'l'
  'ø'  => 'o'
  'ŧ'  => 't'
  else => c
}

expect key(" He\u{304}mi  PARATA") == key("Hēmi Parata")
expect key("Hemi") != key("Hēmi")

expect likeness(key(each("Hēmi 2", "HE\u{304}MI-2", "Hêmi (2)", "heˉmi2", "ʻHemi\u{200b}2")))
  == "hemi2"

expect likeness(key("Søren Łuka Ŋata, Αθήνα 王")) == "sorenlukaŋataαθηνα王"
expect is_name("kōrero 1.wav")
expect not is_name(each("", "..", "a/b", "a\nb", "a".repeat(256)))
