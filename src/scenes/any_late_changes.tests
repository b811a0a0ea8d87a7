// Compares scans and generated late changes with the plain version in plain_cases.tests.
import json
import random
import server/scenarios
import ../main { with_server }
import ../plain_cases { PlainClass }
import ./helpers { Class, closed_class, short_matches, two_courses }

// The student who wrote each of the plain version's essays.
fn author(essay: Int) -> Text { "student{essay}" }

fn essays_of(plain: PlainClass) -> List<(Text, Text)> {
  List.filled_by(plain.essays.size, at => (author(at), plain.essays[at].words.join(" ")))
}

fn Class.expect_same_as(self, plain: PlainClass) {
  listed = @listed_groups().map(group => group.map(case => (case.student, case.shared_words)))
  expect listed
    == plain.groups().map(group => group.map(case => (author(case.essay), case.shared_words())))
  for case in plain.cases {
    expected = plain.tallies(case)
      .map(((count, found_in, sources)) => (count, found_in, sources.map(author)))
    expect @tallies(author(case.essay)) == expected
  }
}

// The names in each team, in any order. `teams` has the team of each essay's author.
fn named_teams(teams: [Int?], edit rng: random.Rng) -> List<List<Text>> {
  var essays = List.filled_by(teams.size, at => at), members = Map<Int, List<Text>>()
  rng.shuffle(edit essays)
  for at in essays {
    if teams[at] is some(team) { members.get_or_insert(team, []).push(author(at)) }
  }

  members.values().filter(team => team.size > 1)
}

// A closed assignment that has the plain version's essays and teams.
fn class_like(plain: PlainClass, edit rng: random.Rng) -> Class {
  class = closed_class(essays_of(plain), short_matches)
  teams = named_teams(plain.essays.map(essay => essay.team), edit rng)
  if not teams.is_empty() { expect class.set_teams(teams).status() == 204 }
  class
}

test "whenever material is added, the cases agree with a plain version" (seed: u64) with scenarios {
  set_time_limit(5m)
  with_server(() => {
    var rng = random.new(seed), headings = copy plain_cases.headings
    var plain = PlainClass { essays: plain_cases.random_essays(edit rng, 6), supplied: [] }
    class = class_like(plain, edit rng)
    rng.shuffle(edit headings)
    scanned_before = rng.below(2)
    for at, heading in headings {
      if at == scanned_before {
        expect class.scan().status() == 200
        plain.scan()
        class.expect_same_as(plain)
      }

      expect class.supply(heading).status() == 204
      plain.supply(heading)
      class.expect_same_as(plain)
    }
  })
}

// Tries the same late material or late teams on the assignment and on its plain version.
fn Class.change_like(self, edit plain: PlainClass, edit rng: random.Rng) {
  if rng.below(4) == 0 {
    heading = plain_cases.headings[rng.below(3)]
    expect @supply(heading).status() == 204
    plain.supply(heading)
  } else {
    teams = plain.random_teams(edit rng)
    reply = @set_teams(named_teams(teams, edit rng))
    expect reply.status() == if plain.set_late_teams(teams) { 204 } else { 409 }
  }
}

test "whatever teams are tried after the scan, the cases agree with a plain version" (seed: u64)
    with scenarios {
  set_time_limit(5m)
  with_server(() => {
    var rng = random.new(seed)
    var plain = PlainClass { essays: plain_cases.random_essays(edit rng, 6), supplied: [] }
    class = class_like(plain, edit rng)
    expect class.scan().status() == 200
    plain.scan()
    for _ in 0..6 {
      class.change_like(edit plain, edit rng)
      class.expect_same_as(plain)
    }
  })
}

// Gives the assignment the plain version's essays and teams, and scans them both.
fn Class.scan_like(self, edit plain: PlainClass, listed: [Class], edit rng: random.Rng) {
  expect @set_teams(named_teams(plain.essays.map(essay => essay.team), edit rng)).status() == 204
  @collect_and_scan(essays_of(plain).filter(((_, text)) => not text.is_empty()), listed)
  plain.scan()
}

test "whatever changes in an assignment or those it lists, the cases agree with a plain version" (
  seed: u64,
) with scenarios {
  set_time_limit(5m)
  with_server(() => {
    var rng = random.new(seed)
    var essays = plain_cases.random_essays(edit rng, 15)
    for edit essay in essays {
      if rng.below(3) == 0 { essay.words.clear() }
    }

    (spring, autumn) = two_courses(List.filled_by(5, at => author(at)))
    policy = json.object().put("shortest_match", plain_cases.shortest_match).finish()
    listed = [spring, autumn].map(class => class.another(policy))
    later = autumn.another(policy)
    var plain = PlainClass { essays: essays.split_off(10), supplied: [] }
    for class in listed {
      var earlier = PlainClass { essays: essays.split_off(essays.size - 5), supplied: [] }
      class.scan_like(edit earlier, [], edit rng)
      plain.listed.push(earlier)
    }

    later.scan_like(edit plain, listed, edit rng)
    later.expect_same_as(plain)
    for _ in 0..6 {
      changed = rng.below(3)
      if listed.get(changed) is some(class) {
        class.change_like(edit plain.listed[changed], edit rng)
        plain.go_by_fair_scan()
      } else {
        later.change_like(edit plain, edit rng)
      }

      later.expect_same_as(plain)
      for at, class in listed { class.expect_same_as(plain.listed[at]) }
    }
  })
}
