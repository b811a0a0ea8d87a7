// Notices when something that's written to a student names another.
import unicode
import ./words { Splitting }

// Later versions take look-alike letters for Latin ones, which would confuse two accounts' names.
const splitting = Splitting.second

// Whether one of these account names is in the text, whole. So "bo.diaz" is found in "Bo Diaz's
// essay", but not in "Bo's essay" or in "Jimbo Diaz".
pub fn has_any(text: Str, names: [Text]) -> Bool {
  var spellings = List<Text>()
  for name in names {
    spelling = spelling_of(pieces_of(name))
    if not spelling.is_empty() {
      spellings.push(spelling)
    } else if text.contains(name) {
      return true
    }
  }

  spellings.sort()
  pieces = pieces_of(text)
  any start in 0..pieces.size { completes_any(spellings, "", pieces[start..]) }
}

// Whether `begun` and then one or more of the first pieces make one of these sorted spellings. A
// group may have thousands of names, so they're all searched at once.
fn completes_any(spellings: [Text], begun: Str, pieces: [Piece]) -> Bool {
  spelled = begun + pieces[0].key
  nearest = spellings.get(spellings.partition_point(each => each < spelled)) else return false
  if nearest == spelled { return true }
  if not nearest.starts_with(spelled) or pieces.size == 1 { return false }

  // allow(may-not-terminate): each call spells more of an account's name, which is short
  completes_any(spellings, "{spelled} ", pieces[1..])
    or (pieces[1].is_attached and completes_any(spellings, spelled, pieces[1..]))
}

// A word, or a part of one at which a name may begin or end. "O'Brien's" has three, and the last
// two are attached to the piece before.
data Piece { key: Text, is_attached: Bool }

fn spelling_of(pieces: [Piece]) -> Text {
  pieces.map(piece => if piece.is_attached { piece.key } else { " {piece.key}" }).join("").trim()
}

// This is put between a word's pieces, so that they're split as words are.
const seam = "\u{1f}"

fn pieces_of(text: Str) -> List<Piece> {
  marked = with_seams(text)
  var pieces = List<Piece>(), done = 0
  for word in take splitting.split(marked) {
    is_attached = marked[done..word.start] == seam
    done = word.end
    pieces.push(Piece { key: take word.key, is_attached })
  }

  pieces
}

fn with_seams(text: Str) -> Text {
  var marked = "", has_ended = false
  for c in unicode.nfc(text).chars {
    kind = splitting.kind_of(c)
    if kind is :joiner {
      has_ended = true
      continue
    }

    // An accent stays with its letter.
    if kind is not :mark {
      if has_ended or may_touch_a_name(c) { marked.add(seam) }
      has_ended = may_touch_a_name(c)
    }

    marked.push_char(c)
  }

  marked
}

// These scripts put no space between a name and the word beside it. Nor do Chinese and Japanese,
// but their characters are already words, apart from the sign for a long vowel.
fn may_touch_a_name(c: Char) -> Bool {
  c == 'ー' or unicode.script(c) is :hangul | :thai | :lao | :khmer | :myanmar
}
