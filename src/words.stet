// Splits text into the words that are compared.
import unicode

// A version of the rules for where words start and end, and which are the same. Saved cases refer
// to words by position, so an assignment keeps the version that it was scanned with. To change the
// rules, add a version. Each has the changes of those before it.
pub type Splitting =
  // Ignores case, punctuation and invisible characters. A Chinese or Japanese character is a word.
  | first
  // Splits a text the same however it's encoded. A mark belongs to the word before it, a radical is
  // a Chinese character, a subscript is a digit, and three more apostrophes are ignored.
  | second
  // Reads eleven Cyrillic and Greek look-alikes as Latin letters.
  | third
  // Reads I, i, İ and ı as one letter.
  | fourth

pub const latest = Splitting.fourth

// A word is the bytes `start..end` of its text. Two words match if they have the same `key`.
pub data Word { start: Size, end: Size, key: Text }

pub type CharKind =
  | letter      // part of a word
  | whole_word  // a word by itself, in a script that's written without spaces
  | mark        // part of the word before it, if there is one
  | joiner      // ignored, and doesn't end a word
  | gap

pub fn Splitting.kind_of(self, c: Char) -> CharKind {
  match self {
    :first => first_kind_of(c)
    :second | :third | :fourth => second_kind_of(c)
  }
}

fn first_kind_of(c: Char) -> CharKind {
  if c is 'a'..='z' | 'A'..='Z' | '0'..='9' { return :letter }
  if c is '\'' | '\u{2019}' { return :joiner }
  if Int(c) < 128 { return :gap }

  // Otherwise, invisible characters would be an easy way to hide copying.
  if unicode.is_default_ignorable(c) { return :joiner }
  if unicode.is_letter(c) and unicode.script(c) is :han | :hiragana | :katakana {
    return :whole_word
  }

  is_mark = unicode.category(c) is :nonspacing_mark | :spacing_mark
  if unicode.is_letter(c) or unicode.is_digit(c) or is_mark { :letter } else { :gap }
}

// A character has the same kind as its other encodings, which pasting may put in its place.
fn second_kind_of(c: Char) -> CharKind {
  if Int(c) < 128 { return first_kind_of(c) }
  if c is '\u{2018}' | '\u{2bc}' | '\u{ff07}' or unicode.is_default_ignorable(c) { return :joiner }
  if unicode.category(c) is :nonspacing_mark | :spacing_mark { return :mark }
  if c is '\u{ff9e}' | '\u{ff9f}' { return :mark }     // the narrow kana's voicing marks
  if unicode.script(c) is :han { return :whole_word }  // including the radicals
  if c is '₀'..='₉' { :letter } else { first_kind_of(c) }
}

fn Splitting.word_at(self, text: Str, start: Size, end: Size) -> Word {
  claim result.start == start and result.end == end

  var spelling = ""
  for c in text[start..end].chars {
    if @kind_of(c) is not :joiner { spelling.push_char(c) }
  }

  key = if spelling.is_ascii() {
    spelling.lower_ascii()
  } else {
    folded = unicode.fold_full(unicode.nfkc(spelling))
    match self {
      :first | :second => folded
      :third => without_look_alikes(folded)
      :fourth => with_one_i(without_look_alikes(folded))
    }
  }

  Word { start, end, key }
}

// Accents are taken off and put back, so that a look-alike reads the same with one.
fn without_look_alikes(folded: Str) -> Text {
  // Without this, Korean takes over twice as long to read.
  if not folded.chars.any(c => is_greek_or_cyrillic(c)) { return unicode.nfc(folded) }

  var plain = ""
  for c in unicode.nfd(folded).chars { plain.push_char(latin_twin(c) else c) }
  unicode.nfc(plain)
}

fn is_greek_or_cyrillic(c: Char) -> Bool { c is '\u{370}'..='\u{4ff}' | '\u{1f00}'..='\u{1fff}' }

// The last is Greek, and the others are Cyrillic.
table latin_twin(lowercase: Char) -> Char? {
  '\u{430}' => 'a'
  '\u{435}' => 'e'
  '\u{43e}' => 'o'
  '\u{440}' => 'p'
  '\u{441}' => 'c'
  '\u{443}' => 'y'
  '\u{445}' => 'x'
  '\u{456}' => 'i'
  '\u{458}' => 'j'
  '\u{455}' => 's'
  '\u{3bf}' => 'o'
  else      => none
}

// Turkish pairs İ with i and I with ı, and other languages pair I with i, so all four are read as
// i. `key` has to be folded and composed, which leaves İ as an i, its other accents and a dot.
pub fn with_one_i(take key: Text) -> Text {
  if not key.chars.any(c => c == dotless_i or c == dot_above) { return key }

  var plain = "", is_on_i = false
  for c in unicode.nfd(key).chars {
    if second_kind_of(c) is not :mark { is_on_i = c == 'i' or c == dotless_i }
    if not (is_on_i and c == dot_above) {
      plain.push_char(if c == dotless_i { 'i' } else { c })
    }
  }

  unicode.nfc(plain)
}

const dotless_i: Char = '\u{131}'
const dot_above: Char = '\u{307}'

// Whether each word is some of the text's bytes, and comes after those before it.
pub spec fn are_in_order(found: [Word], size: Int) -> Bool {
  every j in 0..found.size {
    found[j].start < found[j].end <= size and every i in 0..j { found[i].end <= found[j].start }
  }
}

pub fn Splitting.split(self, text: Str) -> List<Word> {
  claim are_in_order(result, text.size)

  var found = List<Word>()
  var start: Size? = none, end: Size = 0  // the word that's being read
  var is_whole = false                    // whether it takes no more letters
  var done: Size = 0
  for c in text.chars {
    invariant done + _rest.size == text.size and are_in_order(found, start else done)
    invariant if start is some(from) { from < end <= done }

    at = done
    done += c.utf8_size()
    kind = @kind_of(c)
    ends_word = kind is :gap | :whole_word or (kind is :letter and is_whole)
    if ends_word and start.take() is some(from) { found.push(@word_at(text, from, end)) }

    match kind {
      :letter | :whole_word => {
        start = start else at
        end = done
        is_whole = kind is :whole_word
      }
      :mark => end = done
      :joiner | :gap => {}
    }
  }

  if start is some(from) { found.push(@word_at(text, from, end)) }
  found
}

// What's compared of a text, which is the key of each of its words.
pub fn Splitting.keys(self, text: Str) -> List<Text> {
  claim result == @split(text).map(word => word.key)

  // A scan reads millions of words, so this moves each key where `map` would copy it.
  var found = List<Text>()
  for word in take @split(text) { found.push(take word.key) }
  found
}

// The same, for claims. It's `keys(text)` for any text on which that call returns.
pub spec fn Splitting.keys_of(self, text: Str) -> [Text] {
  if text.size <= Size.max_items() and @known_keys(text) is some(found) { found } else { [] }
}

fn Splitting.known_keys(self, text: Str) -> List<Text>? { @keys(text) }

pub type WordId = u32

// Numbers each different word, so that runs of words are cheap to compare.
pub type Vocabulary { pub readonly splitting: Splitting, ids: Map<Text, WordId> = Map() }
  // No two words have the same number.
  claim every at, entry in @ids.entry_list() { entry.value == at }

pub fn Vocabulary.new(splitting: Splitting) -> Vocabulary { Vocabulary { splitting } }

pub fn Vocabulary.read(edit self, text: Str) -> List<WordId> {
  claim @spells(result, @splitting.keys_of(text)) and @has(result)
  claim @extends(old self)

  var ids = List<WordId>()
  for key in @splitting.keys(text) { ids.push(@ids.get_or_insert(key, WordId(@ids.size))) }
  ids
}

// Whether `ids` are the numbers of the words that have these keys.
pub spec fn Vocabulary.spells(self, ids: [WordId], spelling: [Text]) -> Bool {
  ids.size == spelling.size and every at in 0..ids.size { @ids.get(spelling[at]) == ids[at] }
}

// Whether each of these numbers is a word's.
pub spec fn Vocabulary.has(self, ids: [WordId]) -> Bool {
  every id in ids { id < @ids.size }
}

// Whether every word has kept the number that it had.
pub spec fn Vocabulary.extends(self, earlier: Vocabulary) -> Bool {
  @splitting == earlier.splitting and earlier.ids.entry_list().is_prefix_of(@ids.entry_list())
}

// So comparing numbers is as good as comparing words.
pub proof fn same_ids_are_same_words(
  vocabulary: Vocabulary,
  ids: [WordId],
  spelling: [Text],
  other_ids: [WordId],
  other_spelling: [Text],
) {
  require vocabulary.spells(ids, spelling) and vocabulary.spells(other_ids, other_spelling)
  claim (ids == other_ids) == (spelling == other_spelling)
}
