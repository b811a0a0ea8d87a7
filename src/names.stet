// Notices when something that's written to a student names another.
import ./words

// Whether one of these account names is in the text, as whole words. So "bo.diaz" is found in
// "Bo Diaz's essay", but not in "Bo's essay".
pub fn has_any(text: Str, names: [Text]) -> Bool {
  // A word keeps its apostrophe in O'Brien, and loses it in Diaz's.
  readings = [spelled(text), spelled(text.replace("'", " ").replace("\u{2019}", " "))]
  names.any(name => {
    wanted = spelled(name)
    not wanted.is_blank() and readings.any(reading => reading.contains(wanted))
  })
}

// The text's words, with a space on both sides of each.
fn spelled(text: Str) -> Text {
  " " + words.split(text).map(word => word.key).join(" ") + " "
}
