fn passage(start: Size, end: Size) -> Passage { Passage { start, end, sources: [1], found_in: 2 } }

// Twenty words, of which those at `positions` are supplied.
fn supplied_at(positions: [Int]) -> List<Bool> { List.filled_by(20, at => positions.has(at)) }

fn two_passages() -> Evidence {
  passages: List<Passage> = [passage(0, 7), passage(10, 20)]
  Evidence { shortest_match: 5, is_supplied: supplied_at([3, 8]), passages }
}

test "supplied words don't count, and nor does a repeated id" {
  evidence = two_passages()
  expect evidence.words_in(0) == 6 and evidence.words_in(1) == 10
  expect evidence.words_in_all([1, 0, 1, 7]) == 16 and evidence.words_in_all([]) == 0
}

test "a passage falls once later material leaves too little of it" {
  evidence = two_passages().discounted(supplied_at([0, 3]), two_passages().passages)
  expect evidence.words_in(0) == 5 and evidence.standing() == [0, 1]
  expect evidence.discounted(supplied_at([6]), evidence.passages).standing() == [1]
  expect not evidence.stands(-1) and not evidence.stands(2)
}

test "a match gives its sources to each passage in which it covers a word that counts" {
  across = Passage { start: 5, end: 12, sources: [2], found_in: 3 }
  left = two_passages().discounted(supplied_at([]), [across])
  expect left.words_in(0) == 2 and left.words_in(1) == 2 and left.standing().is_empty()
  expect left.passages.all(each => each.sources == [2] and each.found_in == 3)

  // The words that this one covers have stopped counting.
  again = left.discounted(supplied_at([]), [passage(0, 5)])
  expect again.words_in(0) == 0
  expect again.passages[0] == Passage { start: 0, end: 7, sources: [], found_in: 1 }
}

test "material that makes no difference leaves the evidence as it was" {
  evidence = two_passages()
  expect evidence.discounted(supplied_at([]), evidence.passages) == evidence
}

test "passages may touch, but can't overlap or run past the end" {
  expect fit_without_overlap([passage(0, 5), passage(5, 10)], 10)
  expect not fit_without_overlap([passage(0, 6), passage(5, 10)], 10)
  expect not fit_without_overlap([passage(0, 5), passage(5, 10)], 9)
}
