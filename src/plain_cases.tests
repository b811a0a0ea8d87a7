// A slow, plain version of what a scan, late material and late teams do to an assignment's cases.
// It's written from README.md's words, and shares no code with the server.
import random

pub const shortest_match = 5

// Each of these is a whole material. The students' other words are a, b and c.
pub const headings: List<Text> = ["aim", "method", "result"]

pub data Essay { words: List<Text>, team: Int? }

// A run of one essay's words, by position. `holders` are all the essays that have it, and
// `outsiders` are those of them that make it a match.
data Match { positions: List<Int>, holders: List<Int>, outsiders: List<Int> }

// `counting` has the positions of each passage's words that count. `group` lists the essays whose
// cases are grouped with this one, including itself.
pub data PlainCase { essay: Int, counting: List<List<Int>>, group: List<Int> }

pub data PlainClass { essays: List<Essay>, supplied: List<Text>, cases: List<PlainCase> = [] }

fn PlainClass.everyone(self) -> List<Int> { List.filled_by(@essays.size, at => at) }

fn PlainClass.runs(self, essay: Int) -> List<List<Int>> {
  words = @essays[essay].words
  own = List.filled_by(words.size, at => at).filter(at => not @supplied.has(words[at]))
  var runs = List<List<Int>>()
  for end in shortest_match..=own.size { runs.push(copy own[end - shortest_match..end]) }
  runs
}

fn PlainClass.spelling(self, essay: Int, run: [Int]) -> Text {
  run.map(at => @essays[essay].words[at]).join(" ")
}

// An essay's matches, with all the material and the teams so far.
fn PlainClass.matches(self, mine: Int) -> List<Match> {
  spellings = @everyone().map(essay => @runs(essay).map(run => @spelling(essay, run)))
  team = @essays[mine].team
  all_runs = @runs(mine).map(positions => {
    holders = @everyone().filter(essay => spellings[essay].has(@spelling(mine, positions)))
    outsiders =
      holders.filter(essay => essay != mine and (team is none or @essays[essay].team != team))
    Match { positions, holders, outsiders }
  })

  all_runs.filter(run => not run.outsiders.is_empty())
}

// The essays that matches link to this one, directly or through others.
fn PlainClass.linked_to(self, mine: Int) -> List<Int> {
  var linked: List<Int> = [mine], done = 0
  while done < linked.size {
    for other in @matches(linked[done]).flat_map(each => each.outsiders) {
      _ = linked.push_unique(other)
    }

    done += 1
  }

  linked.sorted()
}

pub fn PlainClass.scan(edit self) {
  for essay in 0..@essays.size {
    var counting = List<List<Int>>()
    for each in @matches(essay) {
      if edit counting.last() is some(last) and last.has(each.positions[0]) {
        for at in each.positions { _ = last.push_unique(at) }
      } else {
        counting.push(each.positions)
      }
    }

    if not counting.is_empty() {
      @cases.push(PlainCase { essay, counting, group: @linked_to(essay) })
    }
  }
}

pub fn PlainClass.supply(edit self, heading: Str) {
  @supplied.push(heading)
  @go_by_fair_scan()
}

// `teams` has the team of each essay's author. Returns false if they're refused, after the scan.
pub fn PlainClass.set_late_teams(edit self, teams: [Int?]) -> Bool {
  for one, essay in @essays {
    for other in 0..one {
      were_together = essay.team is not none and essay.team == @essays[other].team
      if were_together and (teams[one] is none or teams[one] != teams[other]) { return false }
    }
  }

  for at, team in teams { @essays[at].team = team }
  @go_by_fair_scan()
  true
}

fn PlainClass.go_by_fair_scan(edit self) {
  @cases = @cases.map(case => {
    matched = @matches(case.essay).flat_map(each => each.positions)
    linked = @linked_to(case.essay)
    PlainCase {
      essay: case.essay,
      counting: case.counting.map(passage => passage.filter(at => matched.has(at))),
      group: case.group.filter(other => linked.has(other)),
    }
  })
}

// Each of a case's passages as its `words`, its `found_in` and its sources.
pub fn PlainClass.tallies(self, case: PlainCase) -> List<(Int, Int, List<Int>)> {
  case.counting.map(passage => {
    covering = @matches(case.essay).filter(each => each.positions.any(at => passage.has(at)))
    sources = @everyone().filter(other => covering.any(each => each.outsiders.has(other)))
    (passage.size, covering.map(each => each.holders.size).max() else 1, sources)
  })
}

pub fn PlainCase.shared_words(self) -> Int {
  @counting.map(passage => passage.size).filter(size => size >= shortest_match).sum()
}

pub fn PlainClass.groups(self) -> List<List<PlainCase>> {
  @cases
    .filter(first => first.group[0] == first.essay)
    .map(first => @cases.filter(case => first.group.has(case.essay)))
}

fn random_word(edit rng: random.Rng) -> Text {
  if rng.below(3) == 0 { headings[rng.below(3)] } else { ["a", "b", "c"][rng.below(3)] }
}

// Each essay is part of one text, with a few words changed, left out or put in. So a heading often
// holds a match together, and often keeps one apart.
pub fn random_essays(edit rng: random.Rng, count: Size) -> List<Essay> {
  original = List.filled_by(30, _ => random_word(edit rng))
  List.filled_by(count, _ => {
    start = rng.below(20)
    var words = List<Text>()
    for word in original[start..].first_items(8 + rng.below(14)) {
      match rng.below(14) {
        0 => words.push(random_word(edit rng))
        1 | 2 => words.extend([headings[rng.below(3)], word])
        3 if headings.has(word) => {}
        else => words.push(word)
      }
    }

    Essay { words, team: if rng.below(4) == 0 { some(0) } else { none } }
  })
}

// Returns the class's teams with two students' teams joined, or with one student moved or left out.
pub fn PlainClass.random_teams(self, edit rng: random.Rng) -> List<Int?> {
  var teams = @essays.map(essay => essay.team)
  (one, other) = (rng.below(teams.size), rng.below(teams.size))
  (from, to) = (teams[one], teams[other] else rng.below(3))
  match rng.below(4) {
    0 => teams[one] = none
    1 => teams[one] = to
    else => for at in 0..teams.size {
      if at == one or at == other or (from is not none and teams[at] == from) { teams[at] = to }
    }
  }

  teams
}
