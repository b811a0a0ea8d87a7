// Notices when something that's written to a student names another.
import unicode
import ./words { Splitting }

// Later versions take look-alike letters for Latin ones, which would confuse two accounts' names.
const splitting = Splitting.second

// Returns one of these account names that's in the text, whole. So "bo.diaz" is found in "Bo Diaz's
// essay", but not in "Bo's essay" or in "Jimbo Diaz".
pub fn find_any(text: Str, names: [Text]) -> Text? {
  var by_spelling = Map<Text, Text>()
  for name in names {
    spelling = spelling_of(pieces_of(name))
    if not spelling.is_empty() {
      by_spelling[spelling] = name
    } else if text.contains(name) {
      return name
    }
  }

  (spellings, pieces) = (by_spelling.keys().sorted(), pieces_of(text))
  for start in 0..pieces.size {
    if completion(spellings, "", pieces[start..]) is some(found) {
      return by_spelling.get(found) else panic("each spelling is a name's")
    }
  }

  none
}

// Returns one of these sorted spellings that's `begun` and then one or more of the first pieces. A
// group may have thousands of names, so they're all searched at once.
fn completion(spellings: [Text], begun: Str, pieces: [Piece]) -> Text? {
  spelled = begun + pieces[0].key
  nearest = try spellings.get(spellings.partition_point(each => each < spelled))
  if nearest == spelled { return spelled }
  if not nearest.starts_with(spelled) or pieces.size == 1 { return none }

  // allow(may-not-terminate): each call spells more of an account's name, which is short
  if completion(spellings, "{spelled} ", pieces[1..]) is some(found) { return found }
  if pieces[1].is_attached { completion(spellings, spelled, pieces[1..]) } else { none }
}

// A word, or a part of one at which a name may begin or end. "O'Brien's" has three, and the last
// two are attached to the piece before.
data Piece { key: Text, is_attached: Bool }

fn spelling_of(pieces: [Piece]) -> Text {
  pieces.map(piece => if piece.is_attached { piece.key } else { " {piece.key}" }).join("").trim()
}

// This is put between a word's pieces, so that they're split as words are.
const seam = "\u{1f}"

fn pieces_of(text: Str) -> List<Piece> {
  marked = with_seams(text)
  var pieces = List<Piece>(), done = 0
  for word in splitting.split(marked) {
    is_attached = marked[done..word.start] == seam
    done = word.end
    pieces.push(Piece { key: words.with_one_i(unicode.nfc(word.key)), is_attached })
  }

  pieces
}

fn with_seams(text: Str) -> Text {
  var marked = "", has_ended = false
  for c in unicode.nfc(text).chars {
    kind = splitting.kind_of(c)
    if kind is :joiner {
      has_ended = true
      continue
    }

    // An accent stays with its letter.
    if kind is not :mark {
      if has_ended or may_touch_a_name(c) { marked.add(seam) }
      has_ended = may_touch_a_name(c)
    }

    marked.push_char(c)
  }

  marked
}

// These scripts put no space between a name and the word beside it. Nor do Chinese and Japanese,
// but their characters are already words, apart from the sign for a long vowel.
fn may_touch_a_name(c: Char) -> Bool {
  c == 'ー' or unicode.script(c) is :hangul | :thai | :lao | :khmer | :myanmar
}
