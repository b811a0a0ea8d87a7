// What a scan may read and revise. This is the only code that reaches another course's rows.
part of access

// One of the assignments that a scan reads.
data Compared { reader: Reader, id: Text }

// A submission, by its assignment's position in a scope and its number there.
data Place { assignment: Size, work: WorkNumber }

// The right to scan an assignment. `compared` is that one and then those it lists, and `places` has
// the submissions of them all, by their numbers in the scan. The first `own_count` are its own.
pub check Scope {
  pub readonly assignment: Assignment,
  pub readonly own_count: WorkNumber,
  compared: List<Compared>,
  places: List<Place>,
}

fn scope_of(state: State, course: Str, id: Str) -> Scope {
  claim result.is_of(state, course, id) and result.has_all_work(state)

  reader = private_rows.read_as(course)
  compared = [Compared { reader, id }] + state.listed_by(id, reader)
    .map(key => Compared { reader: private_rows.read_as(key.0), id: key.1 })
  var places = List<Place>()
  for at, each in compared {
    invariant every done in 0..at { has_places(places, done, compared[done].work_count(state)) }
    invariant if at == 0 {
      places.is_empty()
    } else {
      begins_with_own(places, compared[0].work_count(state))
    }

    places += List.filled_by(each.work_count(state), work => Place {
      assignment: at,
      work: WorkNumber(work),
    })
  }

  Scope {
    assignment: state.assignments.get((course, id))?.read(reader)
      else panic("an assignment is never removed"),
    own_count: WorkNumber(state.submissions.count_under((course, id))),
    compared,
    places,
  }
}

fn Compared.work_count(self, state: State) -> Int {
  state.submissions.count_under((@reader.owner, @id))
}

// Whether it's this assignment and just those on its stored list, and begins with its own work.
pub spec fn Scope.is_of(self, state: State, course: Str, id: Str) -> Bool {
  own = @compared.first() else return false
  own.reader.owner == course
    and own.id == id
    and @keys()[1..] == state.listed_by(id, own.reader)
    and state.assignments.row((course, id))?.read(own.reader) == @assignment
    and @own_count == own.work_count(state)
    and begins_with_own(@places, @own_count)
}

spec fn begins_with_own(places: [Place], count: Int) -> Bool {
  every number in 0..count {
    places.get(number) is some(place) and place.assignment == 0 and place.work == number
  }
}

spec fn Scope.has_all_work(self, state: State) -> Bool {
  every at, each in @compared { has_places(@places, at, each.work_count(state)) }
}

spec fn has_places(places: [Place], assignment: Int, count: Int) -> Bool {
  every work in 0..count {
    any place in places { place.assignment == assignment and place.work == work }
  }
}

pub fn scope_for(state: State, viewer: Viewer, id: Str) -> Scope {
  claim if succeeds { result.is_of(state, viewer.course(), id) }

  _ = assignment(state, viewer, id, :set_work)
  scope_of(state, viewer.course(), id)
}

// The scopes that get a fair scan when this assignment gets late material or a late team. Those are
// its own, and that of each scanned assignment that lists it, whoever teaches that.
pub fn scopes_to_revise(state: State, viewer: Viewer, id: Str) -> List<Scope> {
  spec keys = state.listers_of((viewer.course(), id))

  // So nothing is revised just because a later assignment lists it.
  claim if succeeds {
    every scope in result {
      scope.is_of(state, viewer.course(), id)
        or any key in keys { scope.is_of(state, key.0, key.1) }
    }
  }

  own = scope_for(state, viewer, id)
  listers = state.listers_of((viewer.course(), id)).map(key => scope_of(state, key.0, key.1))
  ([own] + listers).filter(scope => scope.assignment.phase == :scanned)
}

pub fn Scope.keys(self) -> List<AssignmentKey> {
  @compared.map(each => (each.reader.owner, each.id))
}

// How many submissions it has.
pub fn Scope.size(self) -> Size { @places.size }

// The position in `keys` of a submission's assignment.
pub fn Scope.assignment_of(self, number: Int) -> Size { @places[number].assignment }

pub fn Scope.material_texts(self, state: State) -> List<Text> {
  // None of any assignment's materials is left out.
  claim every each in @compared { each.has_no_material_but(result, state) }

  var texts = List<Text>()
  for each in @compared { texts += each.material_texts(state) }

  texts
}

fn Compared.material_texts(self, state: State) -> List<Text> {
  claim @has_no_material_but(result, state)

  stored = state.materials.all().under((@reader.owner, @id)).values()
  stored.map(row => row.read(@reader)?.text else panic("material belongs to its course"))
}

spec fn Compared.has_no_material_but(self, texts: [Text], state: State) -> Bool {
  every id: Text {
    if state.materials.row((@reader.owner, @id, id))?.read(@reader) is some(material) {
      texts.has(material.text)
    }
  }
}

// Each assignment's teams, in the order of `keys`.
pub fn Scope.teams(self, state: State) -> List<Teams> {
  @compared.map(each => stored_teams(state, each.reader, each.id))
}

// The same, as they'll be once one assignment's are replaced.
pub fn Scope.teams_with(self, state: State, key: AssignmentKey, new: Teams) -> List<Teams> {
  claim result.size == @compared.size and every at, each in @compared {
    if (each.reader.owner, each.id) == key {
      result[at] == new
    } else if state.teams.row((each.reader.owner, each.id))?.read(each.reader) is some(stored) {
      result[at] == stored
    } else {
      result[at].members.is_empty()
    }
  }

  @compared.map(each => {
    if (each.reader.owner, each.id) == key {
      new
    } else {
      stored_teams(state, each.reader, each.id)
    }
  })
}

pub spec fn Scope.stored_work(self, state: State, number: Int) -> Submission? {
  place = try @places.get(number)
  each = try @compared.get(place.assignment)
  (try state.submissions.row((each.reader.owner, each.id, place.work))).read(each.reader)
}

pub fn Scope.work(self, state: State, number: Int) -> Submission {
  claim result == @stored_work(state, number)

  place = @places[number]
  each = @compared[place.assignment]
  state.submissions.get((each.reader.owner, each.id, place.work))?.read(each.reader)
    else panic("submissions are numbered from 0")
}

// Who handed in a submission. If that was for an earlier assignment, this also says which.
pub data Origin { student: Text, name: Text, course: Text? = none, assignment: Text? = none }

fn Scope.origin(self, state: State, number: WorkNumber) -> Origin {
  place = @places[number]
  each = @compared[place.assignment]
  course = each.reader.owner
  student = state.submissions.read((course, each.id, place.work), stored => {
    stored.read(each.reader)?.student else panic("a submission belongs to its course")
  }) else panic("a source's submission is kept")

  name = state.name_of(course, student)
  if place.assignment == 0 { return Origin { student, name } }
  Origin { student, name, course, assignment: each.id }
}

// ## The fair scan

// What the assignment's cases rest on, in the order that the work was handed in. It's for the fair
// scan, and isn't shown to the instructor.
pub fn Scope.suspects(self, state: State) -> List<Suspect> {
  own = @compared[0]
  var found = List<Suspect>()
  for row in state.cases.all_by(it => it.work).under((own.reader.owner, own.id)) {
    stored = row.value().read(own.reader) else panic("a case belongs to its course")
    file = state.up_to_date(stored, own.reader)
    found.push(Suspect {
      work: file.work,
      group: file.current_group(),
      evidence: file.case.evidence,
    })
  }

  found
}

// Saves what the fair scan left of one of those.
pub fn Scope.revise_case(self, edit state: State, left: Suspect, now: Moment) {
  own = @compared[0]
  key: WorkKey = (own.reader.owner, own.id, left.work)
  file = state.case_about(key, own.reader) else panic("a case is never removed")
  revision = file.revision_for(left.evidence, left.group, now)
  state.revisions.put(key, Private(own.reader.owner, revision))
}
