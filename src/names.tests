test "a name is found however it's punctuated or capitalized" {
  text = each("bo.diaz", "See BO DIAZ.", "Bo Diaz's essay", "Bo\nDiaz\u{2019}s", "as O'Brien says")
  expect has_any(text, ["obrien", "bo.diaz"])
}

test "part of a word or of a name isn't a name" {
  expect not has_any("Both cannot be right, Mr Diaz.", ["bo", "ann", "bo.diaz"])
  expect not has_any("...", ["__"]) and not has_any("Bo", [])
}

test "a name is found with an ending stuck to it, and if it has no letters" {
  expect has_any("This is O'Brien's essay.", [each("obrien", "o'brien")])
  expect has_any("김철수가 먼저 냈습니다.", ["김철수"])
  expect has_any("It's what __ wrote.", ["__"])
}
