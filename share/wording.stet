// The words of a question, and when two questions or two choices count as the same.
import unicode

// More or longer choices wouldn't fit on her two buttons, and she can't scroll.
pub const max_choices = 12

// A form shows the message that follows each `where`.
pub type Prompt = Text where has_words(it, 100), "Enter a question of up to 100 characters."
pub type Label = Text where has_words(it, 40), "Give each choice 1 to 40 characters."

pub type Choices = List<Label> where 2 <= it.size <= max_choices, "Give from 2 to 12 choices."

pub data Wording { prompt: Prompt, choices: Choices }

pub const none_of_these = "None of these"

pub fn Wording.offers(self, reply: Str) -> Bool {
  reply == none_of_these or @choices.any(choice => choice == reply)
}

// What she can reply, in the asker's order.
pub fn replies_to(choices: Choices) -> List<Label> {
  claim result.size == choices.size + 1
  claim result[..choices.size] == choices and result[choices.size] == none_of_these

  var replies: List<Label> = choices
  replies.push(none_of_these)
  replies
}

pub fn has_words(text: Str, max_characters: Int) -> Bool {
  not unicode.trim(text).is_empty() and text.char_count() <= max_characters
}

// The same words with plain spaces and apostrophes, which are the ones that `key_of` knows, and
// nothing invisible. Rows are saved under its keys, so it can't learn others without an upgrade.
pub fn tidy(text: Str) -> Text {
  var plain = unicode.words(without_invisibles(text)).join(" ")
  for mark in ["‘", "’", "ʼ", "`", "´"] { plain = plain.replace(mark, "'") }
  plain
}

test "tidying never lengthens a text, and just once is enough" (text: Text) {
  expect tidy(text).char_count() <= text.char_count() and tidy(tidy(text)) == tidy(text)
}

pub fn without_invisibles(text: Str) -> Text {
  var visible = ""
  for c in text.chars {
    if not is_invisible(c) { visible.push_char(c) }
  }

  visible
}

// This leaves out the joiners, selectors and tags that emoji, flags and some scripts are made with.
table is_invisible(c: Char) -> Bool {
  '\u{ad}'                 => true  // a soft hyphen
  '\u{200b}'               => true  // a zero-width space
  '\u{2060}' or '\u{feff}' => true  // word joiners
  '\u{200e}'..='\u{200f}'  => true  // These three set the direction of text.
  '\u{202a}'..='\u{202e}'  => true
  '\u{2066}'..='\u{2069}'  => true
  else                     => false
}

// Texts have the same key if they differ only in case, spacing, apostrophes or closing punctuation.
// So what she told "What's for dinner?" also counts when someone types "whats for dinner".
pub fn key_of(text: Str) -> Text {
  plain = unicode.name_key(text).replace("’", "").replace("'", "")
  last_kept = plain.bytes.find_last_where(byte => byte is not '?' | '!' | '.' | ' ')
    else return unicode.name_key(text)
  plain[..last_kept + 1].words().list().join(" ")
}

expect key_of("  What’s for   DINNER ?! ") == key_of("whats for dinner")
expect key_of("1.5 hours") != key_of("15 hours")
expect key_of("?") != key_of("!")
expect key_of("🍕") != key_of("🍝")
