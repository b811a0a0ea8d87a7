// Notices when something that's written to a student names another.
import ./words { keys }

// Whether one of these account names is in the text, as whole words. So "bo.diaz" is found in
// "Bo Diaz's essay", but not in "Bo's essay".
pub fn has_any(text: Str, names: [Text]) -> Bool {
  // A word keeps its apostrophe in O'Brien, and loses it in Diaz's.
  readings = [keys(text), keys(text.replace("'", " ").replace("\u{2019}", " "))]
  readings.any(reading => {
    (used, line) = (Set.of(reading), spaced(reading))

    // A group may have thousands of names, and most are ruled out without a search.
    names.any(name => {
      parts = keys(name)
      not parts.is_empty() and parts.all(part => used.has(part)) and line.contains(spaced(parts))
    })
  })
}

fn spaced(parts: [Text]) -> Text { " {parts.join(" ")} " }
