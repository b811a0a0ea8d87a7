// A slow, plain version of what a scan, late material and late teams do to an assignment's cases.
// It's written from README.md's words, and shares no code with the server.
import random

pub const shortest_match = 5

// Each of these is a whole material. The students' other words are a, b and c.
pub const headings: List<Text> = ["aim", "method", "result"]

// A student who hands in nothing has no words, but may be in a team.
pub data Essay { words: List<Text>, team: Int? }

// A student's essay for the listed assignment at this position, or else for the class's own.
data Work { listed: Int? = none, student: Int }

// A run of one essay's words, by position. `holders` are all the essays that have it, and
// `outsiders` are those of them that make it a match.
data Match { positions: List<Int>, holders: List<Work>, outsiders: List<Work> }

// `counting` has the positions of each passage's words that count. `group` lists the essays whose
// cases are grouped with this one, including itself.
pub data PlainCase { essay: Int, counting: List<List<Int>>, group: List<Int> }

// A student's essay has the same position in every class. `listed` are the earlier assignments.
pub data PlainClass {
  essays: List<Essay>,
  supplied: List<Text>,
  listed: List<PlainClass> = [],
  cases: List<PlainCase> = [],
}

// In the order that sources are given.
fn PlainClass.all_work(self) -> List<Work> {
  var all = List<Work>()
  for listed, class in @listed {
    for student in 0..class.essays.size { all.push(Work { listed, student }) }
  }

  all + List.filled_by(@essays.size, student => Work { student })
}

fn PlainClass.words(self, work: Work) -> [Text] {
  if work.listed is some(at) { return @listed[at].essays[work.student].words }
  @essays[work.student].words
}

fn PlainClass.runs(self, work: Work) -> List<List<Int>> {
  (words, supplied) = (@words(work), @supplied + @listed.flat_map(class => class.supplied))
  own = List.filled_by(words.size, at => at).filter(at => not supplied.has(words[at]))
  var runs = List<List<Int>>()
  for end in shortest_match..=own.size { runs.push(copy own[end - shortest_match..end]) }
  runs
}

fn PlainClass.spelling(self, work: Work, run: [Int]) -> Text {
  run.map(at => @words(work)[at]).join(" ")
}

fn PlainClass.are_mates(self, one: Int, other: Int) -> Bool {
  @essays[one].team is not none and @essays[one].team == @essays[other].team
}

fn PlainClass.is_excused(self, mine: Int, work: Work) -> Bool {
  work.student == mine
    or @are_mates(mine, work.student)
    or (work.listed is some(at) and @listed[at].are_mates(mine, work.student))
}

// An essay's matches, with all the material and the teams so far.
fn PlainClass.matches(self, mine: Int) -> List<Match> {
  own = Work { student: mine }
  spellings = @all_work().map(work => (work, @runs(work).map(run => @spelling(work, run))))
  all_runs = @runs(own).map(positions => {
    spelling = @spelling(own, positions)
    holders =
      spellings.filter_map(((work, all)) => if all.has(spelling) { some(work) } else { none })
    Match { positions, holders, outsiders: holders.filter(work => not @is_excused(mine, work)) }
  })

  all_runs.filter(run => not run.outsiders.is_empty())
}

// For each essay, those that matches link it to, directly or through others.
fn PlainClass.links(self) -> List<List<Int>> {
  touched = List.filled_by(@essays.size, student => {
    @matches(student).flat_map(each => each.outsiders) + [Work { student }]
  })

  List.filled_by(@essays.size, mine => {
    var linked: List<Int> = [mine], done = 0
    while done < linked.size {
      for other, theirs in touched {
        if touched[linked[done]].any(work => theirs.has(work)) { _ = linked.push_unique(other) }
      }

      done += 1
    }

    linked.sorted()
  })
}

pub fn PlainClass.scan(edit self) {
  links = @links()
  for essay in 0..@essays.size {
    var counting = List<List<Int>>()
    for each in @matches(essay) {
      if edit counting.last() is some(last) and last.has(each.positions[0]) {
        for at in each.positions { _ = last.push_unique(at) }
      } else {
        counting.push(each.positions)
      }
    }

    if not counting.is_empty() {
      @cases.push(PlainCase { essay, counting, group: links[essay] })
    }
  }
}

pub fn PlainClass.supply(edit self, heading: Str) {
  @supplied.push(heading)
  @go_by_fair_scan()
}

// `teams` has the team of each essay's author. Returns false if they're refused, after the scan.
pub fn PlainClass.set_late_teams(edit self, teams: [Int?]) -> Bool {
  for one, essay in @essays {
    for other in 0..one {
      were_together = essay.team is not none and essay.team == @essays[other].team
      if were_together and (teams[one] is none or teams[one] != teams[other]) { return false }
    }
  }

  for at, team in teams { @essays[at].team = team }
  @go_by_fair_scan()
  true
}

// Call this too after a late change to a listed assignment.
pub fn PlainClass.go_by_fair_scan(edit self) {
  links = @links()
  @cases = @cases.map(case => {
    matched = @matches(case.essay).flat_map(each => each.positions)
    PlainCase {
      essay: case.essay,
      counting: case.counting.map(passage => passage.filter(at => matched.has(at))),
      group: case.group.filter(other => links[case.essay].has(other)),
    }
  })
}

// Each of a case's passages as its `words`, its `found_in` and its sources' students.
pub fn PlainClass.tallies(self, case: PlainCase) -> List<(Int, Int, List<Int>)> {
  case.counting.map(passage => {
    covering = @matches(case.essay).filter(each => each.positions.any(at => passage.has(at)))
    sources = @all_work().filter(other => covering.any(each => each.outsiders.has(other)))
    students = sources.first_items(10).map(work => work.student)
    (passage.size, covering.map(each => each.holders.size).max() else 1, students)
  })
}

pub fn PlainCase.shared_words(self) -> Int {
  @counting.map(passage => passage.size).filter(size => size >= shortest_match).sum()
}

pub fn PlainClass.groups(self) -> List<List<PlainCase>> {
  @cases
    .filter(first => first.group[0] == first.essay)
    .map(first => @cases.filter(case => first.group.has(case.essay)))
}

fn random_word(edit rng: random.Rng) -> Text {
  if rng.below(3) == 0 { headings[rng.below(3)] } else { ["a", "b", "c"][rng.below(3)] }
}

// Each essay is part of one text, with a few words changed, left out or put in. So a heading often
// holds a match together, and often keeps one apart.
pub fn random_essays(edit rng: random.Rng, count: Size) -> List<Essay> {
  original = List.filled_by(30, _ => random_word(edit rng))
  List.filled_by(count, _ => {
    start = rng.below(20)
    var words = List<Text>()
    for word in original[start..].first_items(8 + rng.below(14)) {
      match rng.below(14) {
        0 => words.push(random_word(edit rng))
        1 | 2 => words.extend([headings[rng.below(3)], word])
        3 if headings.has(word) => {}
        else => words.push(word)
      }
    }

    Essay { words, team: if rng.below(4) == 0 { some(0) } else { none } }
  })
}

// Returns the class's teams with two students' teams joined, or with one student moved or left out.
pub fn PlainClass.random_teams(self, edit rng: random.Rng) -> List<Int?> {
  var teams = @essays.map(essay => essay.team)
  (one, other) = (rng.below(teams.size), rng.below(teams.size))
  (from, to) = (teams[one], teams[other] else rng.below(3))
  match rng.below(4) {
    0 => teams[one] = none
    1 => teams[one] = to
    else => for at in 0..teams.size {
      if at == one or at == other or (from is not none and teams[at] == from) { teams[at] = to }
    }
  }

  teams
}
