// Splits text into the words that are compared.
//
// Saved cases refer to a submission's words by position, so a change to where words start and end
// needs a migration of those cases.
import unicode

// A word is the bytes `start..end` of its text. Two words match if they have the same `key`.
pub data Word { start: Size, end: Size, key: Text }

type CharKind =
  | letter      // part of a word
  | whole_word  // a word by itself, in a script that's written without spaces
  | joiner      // ignored, and doesn't end a word
  | gap

fn kind_of(c: Char) -> CharKind {
  if c is 'a'..='z' | 'A'..='Z' | '0'..='9' { return :letter }
  if c is '\'' | '\u{2019}' { return :joiner }
  if Int(c) < 128 { return :gap }

  // Otherwise, invisible characters would be an easy way to hide copying.
  if unicode.is_default_ignorable(c) { return :joiner }
  if unicode.is_letter(c) and unicode.script(c) is :han | :hiragana | :katakana {
    return :whole_word
  }

  is_mark = unicode.category(c) is :nonspacing_mark | :spacing_mark
  if unicode.is_letter(c) or unicode.is_digit(c) or is_mark { :letter } else { :gap }
}

fn word_at(text: Str, start: Size, end: Size) -> Word {
  var spelling = ""
  for c in text[start..end].chars {
    if kind_of(c) is not :joiner { spelling.push_char(c) }
  }

  key = if spelling.is_ascii() {
    spelling.lower_ascii()
  } else {
    unicode.fold_full(unicode.nfkc(spelling))
  }

  Word { start, end, key }
}

pub fn split(text: Str) -> List<Word> {
  var found = List<Word>()
  var start: Size? = none, end: Size = 0  // the word that's being read
  for (at, c) in unicode.char_indices(text) {
    kind = kind_of(c)
    if kind is :gap | :whole_word and start.take() is some(from) {
      found.push(word_at(text, from, end))
    }

    match kind {
      :letter => {
        start = start else at
        end = at + c.utf8_size()
      }
      :whole_word => found.push(word_at(text, at, at + c.utf8_size()))
      :joiner | :gap => {}
    }
  }

  if start is some(from) { found.push(word_at(text, from, end)) }
  found
}

pub type WordId = u32

// Numbers each different word, so that runs of words are cheap to compare.
pub type Vocabulary { ids: Map<Text, WordId> = Map() }

pub fn Vocabulary.new() -> Vocabulary { Vocabulary {} }

pub fn Vocabulary.read(edit self, text: Str) -> List<WordId> {
  var ids = List<WordId>()
  for word in split(text) { ids.push(@ids.get_or_insert(word.key, WordId(@ids.size))) }
  ids
}
