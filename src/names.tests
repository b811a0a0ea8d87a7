test "a name is found however it's punctuated or capitalized" {
  text = each("bo.diaz", "See BO DIAZ.", "Bo Diaz's essay", "Bo\nDiaz\u{2019}s", "as O'Brien says")
  expect has_any(text, ["obrien", "bo.diaz"])
}

test "part of a word or of a name isn't a name" {
  expect not has_any("Both cannot be right, Mr Diaz.", ["bo", "ann", "bo.diaz"])
  expect not has_any("...", ["__"]) and not has_any("Bo", [])
}
