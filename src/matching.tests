import random

// Scans texts whose shortest match is five words. `teams` is by submission, and may stop short.
fn scan(texts: [Text], materials: [Text] = [], teams: [Int?] = []) -> List<Suspect> {
  var started = Scan(materials, 5, words.latest, WorkNumber(texts.size))
  for at, text in texts {
    started.add(text, Author {
      person: at,
      teams: [if at < teams.size { teams[at] } else { none }],
    })
  }

  started.suspects()
}

fn spans(suspect: Suspect) -> List<(Int, Int)> {
  suspect.evidence.passages.map(passage => (passage.start, passage.end))
}

fn total(suspect: Suspect) -> Int { suspect.evidence.words_in_all(suspect.evidence.standing()) }

test "five words in a row match, and four don't" {
  found = scan(["x a b c d e", "A, b c d e y", "a b c d z"])
  expect found.map(suspect => suspect.work) == [0, 1]
  expect spans(found[0]) == [(1, 6)] and spans(found[1]) == [(0, 5)]
  expect scan([]).is_empty() and scan(["", "", "a b c d e a b c d e"]).is_empty()
}

test "overlapping matches make one passage, whose words count once" {
  found = scan(["a b c d e f g h", "a b c d e f", "c d e f g h"])
  expect found[0].evidence.passages == [Passage { start: 0, end: 8, sources: [1, 2], found_in: 2 }]
  expect total(found[0]) == 8
}

test "supplied text neither makes a match nor hides one" {
  template: List<Text> = ["Our method\nDescribe what you measured and why"]
  quoting = "Describe what you measured and why: we measured leaves"
  expect scan([quoting, quoting], template).is_empty()
  expect scan(["our method a b c d", "our method a b c d"], template).is_empty()

  found = scan(["a b c our method d e", "a b c d e"], template)
  expect spans(found[0]) == [(0, 7)] and total(found[0]) == 5
}

test "teammates may share with each other, but not with outsiders" {
  text = "a b c d e"
  expect scan([text, text], teams: [7, 7]).is_empty()
  found = scan([text, text, text], teams: [2, 2])
  expect found.map(suspect => suspect.evidence.passages[0].sources) == [[2], [2], [0, 1]]
}

test "a chain of matches is one group" {
  found = scan(["a b c d e", "p q r s t", "v w x y z", "v w x y z k a b c d e", "p q r s t"])
  expect found.map(suspect => suspect.group) == [0, 1, 0, 0, 1]
}

test "a passage that a whole class shares lists its ten earliest sources" {
  found = scan(List.filled(30, "a b c d e f"))
  expect found.size == 30 and found.all(suspect => suspect.group == 0)
  expect found[2].evidence.passages
    == [Passage { start: 0, end: 6, sources: [0, 1, 3, 4, 5, 6, 7, 8, 9, 10], found_in: 30 }]
}

test "only the hundred longest passages are kept" {
  pieces =
    List.filled_by(102, n => "a{n} b{n} c{n} d{n} e{n}" + if n == 101 { " more" } else { "" })
  found = scan([pieces.join(" x "), pieces.join(" y ")])[0]
  expect found.evidence.left_out == 2 and total(found) == 501
  expect spans(found).last() == some((606, 612))
}

// ## Late material

fn revised(texts: [Text], late: [Text]) -> List<Suspect> {
  var fair = Scan(late, 5, words.latest, WorkNumber(texts.size))
  for person, text in texts { fair.add(text, Author { person, teams: [none] }) }
  fair.revise(scan(texts))
}

test "work that has no case can keep two cases together, and still gets none" {
  texts: List<Text> = [
    "why is it so green x a b c d e",
    "why is it so green y p q r s t",
    "a b aim c d e p q aim r s t",
  ]
  expect revised(texts, ["Why is it so green?"]).map(suspect => suspect.group) == [0, 1]
  left = revised(texts, ["Why is it so green?", "Aim"])
  expect left.map(suspect => (suspect.work, suspect.group)) == [(0, 0), (1, 0)]
  expect left.all(suspect => spans(suspect) == [(0, 5)] and total(suspect) == 0)
}

test "a word goes on counting in a match that the fair scan would have no room for" {
  pieces =
    List.filled_by(101, n => "a{n} b{n} c{n} d{n} e{n} " + if n == 0 { "aim aim" } else { "f" })
  left = revised([pieces.join(" x "), pieces.join(" y ")], ["Aim"])[0]
  expect left.evidence.passages.size == 100 and left.evidence.left_out == 1
  expect left.evidence.words_in(0) == 5 and left.evidence.passages[0].sources == [1]
}

// ## Earlier work

// Each submission is a person's number and a text. Nobody is in a team.
fn scan_against(own: [(Int, Text)], earlier: [(Int, Text)]) -> List<Suspect> {
  var started = Scan([], 5, words.latest, WorkNumber(own.size))
  for assignment, works in [own, earlier] {
    for (person, text) in works {
      started.add(text, Author { person, assignment, teams: [none, none] })
    }
  }

  started.suspects()
}

test "earlier work is a source for anyone but its author, and is never a suspect" {
  expect scan_against([(0, "a b c d e")], [(0, "a b c d e")]).is_empty()
  expect scan_against([], [(0, "a b c d e"), (1, "a b c d e")]).is_empty()
  found = scan_against([(0, "a b c d e")], [(0, "a b c d e"), (1, "a b c d e")])
  expect found.map(suspect => suspect.evidence.passages)
    == [[Passage { start: 0, end: 5, sources: [2], found_in: 3 }]]
}

test "earlier work comes first among ten sources, whichever run of the passage it has" {
  own = List.filled_by(5, n => (n, if n == 0 { "a b c d e f" } else { "a b c d e {n}" }))
  found = scan_against(own, List.filled_by(8, n => (n + 5, "{n} b c d e f")))
  expect found[0].evidence.passages[0].sources == [5, 6, 7, 8, 9, 10, 11, 12, 1, 2]
}

test "earlier work links cases even if it isn't among their ten sources" {
  earlier =
    List.filled_by(11, n => (n + 2, if n == 10 { "a b c d e v w x y z" } else { "a b c d e {n}" }))
  found = scan_against([(0, "a b c d e"), (1, "v w x y z")], earlier)
  expect found.map(suspect => suspect.group) == [0, 0] and not found[0].evidence.sources().has(12)
}

test "two students are linked, though the first source of each is the other's earlier work" {
  both: List<(Int, Text)> = [(0, "a b c d e"), (1, "a b c d e")]
  found = scan_against(both, both)
  expect found.map(suspect => suspect.evidence.passages[0].sources) == [[3, 1], [2, 0]]
  expect found.map(suspect => suspect.group) == [0, 0]
}

// ## A plain version

// Texts are made of few words, so that they often match. A `heading` is the supplied word.
type Token = a | b | heading
type Team = nobody | red | blue
data Essay { tokens: List<Token>, team: Team }

fn Essay.run_at(self, start: Int) -> List<Int> {
  own = List.filled_by(@tokens.size, at => at).filter(at => @tokens[at] != :heading)
  copy own.filter(at => at >= start).first_items(5)
}

fn Essay.spells(self, start: Int) -> List<Token> { @run_at(start).map(at => @tokens[at]) }

// The positions of the words in one essay that count as shared with another.
fn shared_words(essays: [Essay], mine: Int, theirs: Int) -> Set<Int> {
  (one, other) = (essays[mine], essays[theirs])
  var found = Set<Int>()
  if mine == theirs or (one.team == other.team and one.team != :nobody) { return found }
  their_runs = List.filled_by(other.tokens.size, start => other.spells(start))
  for start in 0..one.tokens.size {
    run = one.run_at(start)
    if run.size == 5 and their_runs.has(one.spells(start)) { found.extend(run) }
  }

  found
}

// The earliest essay that each one is linked to.
fn plain_groups(essays: [Essay]) -> List<Int> {
  var groups = List.filled_by(essays.size, at => at)
  for _ in essays {
    for i in 0..essays.size {
      for j in 0..essays.size {
        if not shared_words(essays, i, j).is_empty() { groups[i] = min(groups[i], groups[j]) }
      }
    }
  }

  groups
}

fn random_essay(edit rng: random.Rng) -> Essay {
  tokens = List.filled_by(rng.below(18), _ => Token.all[rng.below(3)])
  Essay { tokens, team: Team.all[rng.below(3)] }
}

test "a scan agrees with comparing every pair of essays word by word" (seed: u64) {
  var rng = random.new(seed)
  essays = List.filled_by(6, _ => random_essay(edit rng))
  texts = essays.map(essay => essay.tokens.map(token => token.name).join(" "))
  teams = essays.map(essay => if essay.team == :nobody { none } else { some(Int(essay.team)) })
  found = scan(texts, ["Heading"], teams)
  groups = plain_groups(essays)
  for mine in 0..essays.size {
    shared = List.filled_by(essays.size, theirs => shared_words(essays, mine, theirs))
    expected = Set.of(shared.flat_map(positions => positions.keys()))
    suspect = found.first_where(each => each.work == mine) else {
      expect expected.is_empty()
      continue
    }

    var counted = Set<Int>()
    for passage in suspect.evidence.passages {
      for at in passage.start..passage.end {
        if not suspect.evidence.is_supplied[at] { counted.add(at) }
      }

      for theirs, positions in shared {
        is_source = positions.any(at => passage.start <= at < passage.end)
        expect passage.sources.has(WorkNumber(theirs)) == is_source
      }
    }

    expect counted == expected and total(suspect) == expected.size > 0
    expect suspect.group == groups[mine]
  }
}
