// What the scenes in this folder share. A scene runs the real server on a simulated network, disk
// and clock.
import json { Json }
import server/scenarios { Reply, TestClient, anonymous, as_user }

// ## Sentences

pub const on_light = "Leaves catch the light with green pigment"

pub const on_roots = "Roots draw water up from the deep soil"

pub const on_hairs = "Roots draw water from the soil through many tiny hairs."

pub const on_pigment = "Their pigment soaks up red and blue light and reflects the rest."

pub const leaves_question = "Explain in your own words why the leaves of most plants are green."

pub const template = "The aim was ___ and we used ___ to measure the ___ of the ___ in each ___ ."

pub const filled_in =
  "The aim was growth and we used rulers to measure the height of the plants in each pot."

pub const around_question =
  "Plants look green outdoors. {leaves_question} Pigment reflects that light."

// Two lines of a template that set apart work which is otherwise the same.
pub const anns_line = "Show all your working."

pub const bos_line = "Give one example please."

// ## People and courses

pub fn sign_up(name: Str) -> TestClient {
  as_user(name)
    .with_login(anonymous().post("/join", "name={name}&password={name}+long+secret", :form))
}

pub fn log_in(name: Str) -> TestClient {
  as_user(name)
    .with_login(anonymous().post("/login", "name={name}&password={name}+long+secret", :form))
}

// Creates a course, and returns its path.
pub fn new_course(admin: TestClient, title: Str) -> Text {
  id = admin.post("/courses", json.object().put("title", title).finish()).text_at("id")
  "/courses/{id}"
}

pub fn give_role(admin: TestClient, course: Str, name: Str, role: Str) -> Reply {
  admin.put("{course}/people/{name}", json.object().put("role", role).finish())
}

pub fn enroll(admin: TestClient, course: Str, name: Str, role: Str) -> TestClient {
  person = sign_up(name)
  expect give_role(admin, course, name, role).status() == 200
  person
}

// ## A class and its assignment

// A course with an instructor, a screener and one assignment. `course` and `assignment` are paths.
pub data Class {
  admin: TestClient,
  course: Text,
  assignment: Text,
  instructor: TestClient,
  screener: TestClient,
}

// Each person's name begins with `prefix`.
pub fn new_class(prefix: Str = "", policy: Str = `{"shortest_match":5}`) -> Class {
  admin = log_in("admin")
  course = new_course(admin, "{prefix} botany")
  instructor = enroll(admin, course, "{prefix}ivy", "instructor")
  body =
    `{"title":"TITLE","policy":POLICY}`.replace("TITLE", "{prefix} essay").replace("POLICY", policy)
  id = instructor.post("{course}/assignments", body).text_at("id")
  screener = enroll(admin, course, "{prefix}sam", "screener")
  Class { admin, course, assignment: "{course}/assignments/{id}", instructor, screener }
}

// The same course, with a new assignment.
pub fn Class.another(self, policy: Str = `{"panel_size":1}`) -> Class {
  body = `{"title":"More","policy":POLICY}`.replace("POLICY", policy)
  created = @instructor.post("{@course}/assignments", body)
  Class { ..self, assignment: "{@course}/assignments/{created.text_at("id")}" }
}

pub fn Class.add(self, name: Str, role: Str) -> TestClient { enroll(@admin, @course, name, role) }

pub fn Class.supply(self, text: Str) -> Reply {
  body = json.object().put("title", "Handout").put("text", text).finish()
  @instructor.post("{@assignment}/materials", body)
}

pub fn Class.set_teams(self, teams: List<List<Text>>) -> Reply {
  @instructor.put("{@assignment}/teams", json.object().put("teams", teams).finish())
}

pub fn Class.teams(self) -> Text { @screener.get("{@assignment}/teams").json_at("teams") }

pub data ListEntry is Json { course: Text, assignment: Text }

pub fn Class.entry(self) -> ListEntry {
  ListEntry {
    course: @course.trim_prefix("/courses/"),
    assignment: @assignment.trim_prefix("{@course}/assignments/"),
  }
}

pub fn list_of(classes: [Class]) -> Text {
  json.object().put("assignments", classes.map(class => class.entry())).finish()
}

pub fn Class.set_list(self, classes: [Class]) -> Reply {
  @instructor.put("{@assignment}/earlier", list_of(classes))
}

pub fn Class.list(self) -> Text { @screener.get("{@assignment}/earlier").body }

pub fn Class.hand_in(self, student: TestClient, text: Str) -> Reply {
  student.post("{@assignment}/submissions", json.object().put("text", text).finish())
}

pub fn Class.close(self) {
  expect @instructor.post("{@assignment}/close", "").status() == 200
}

pub fn Class.scan(self) -> Reply { @instructor.post("{@assignment}/scan", "") }

// ## Setting a scene

// Ann and Bo each hand in this text.
pub fn both_hand_in(text: Text) -> List<(Text, Text)> { [("ann", text), ("bo", text)] }

// Each student hands in their essay, in this order, and the work is scanned.
pub fn scan_essays(
  essays: [(Text, Text)],
  teams: List<List<Text>> = [],
  material: Text? = none,
) -> (Class, List<TestClient>) {
  class = new_class(policy: `{"shortest_match":8,"panel_size":1}`)
  if material is some(text) { expect class.supply(text).status() == 204 }
  students = essays.map(((name, _)) => class.add(name, "student"))
  for at, (_, text) in essays { expect class.hand_in(students[at], text).status() == 201 }
  expect class.set_teams(teams).status() == 204
  class.close()
  expect class.scan().status() == 200
  (class, students)
}

// Scans an assignment in which these students each handed in the same sentence.
pub fn scan_copies(names: [Text], teams: List<List<Text>> = []) -> (Class, List<TestClient>) {
  scan_essays(names.map(name => (name, "{on_pigment}")), teams)
}

// A closed assignment in which Ann and Bo handed in the same words.
pub fn class_with_twins() -> Class {
  class = new_class()
  for name in ["ann", "bo"] { _ = class.hand_in(class.add(name, "student"), on_light) }
  class.close()
  class
}

// Ann, and then Bo, handed in work that shares two passages. The cases are paths.
pub data Affair { class: Class, ann: TestClient, bo: TestClient, anns_case: Text, bos_case: Text }

pub fn new_affair(policy: Str = `{"shortest_match":5}`) -> Affair {
  class = new_class(policy: policy)
  (ann, bo) = (class.add("ann.lee", "student"), class.add("bo.diaz", "student"))
  _ = class.supply("Second part")
  _ = class.hand_in(ann, "By Ann Lee. {on_light}. Privately, I like ferns. {on_roots}.")
  _ = class.hand_in(bo, "LEAVES catch the light (second part) with green pigment; also: {on_roots}")
  class.close()
  expect class.scan().status() == 200
  Affair { class, ann, bo, anns_case: class.case_at(0), bos_case: class.case_at(1) }
}

// Each case has three passages, of 12, 13 and 10 words.
pub fn affair_of_three(panel_size: Int = 1) -> Affair {
  class = new_class(policy: json.object().put("panel_size", panel_size).finish())
  (ann, bo) = (class.add("ann", "student"), class.add("bo", "student"))
  _ = class.hand_in(ann, "{on_pigment} One. {leaves_question} Two. {on_hairs}")
  _ = class.hand_in(bo, "{on_pigment} Three. {leaves_question} Four. {on_hairs}")
  class.close()
  expect class.scan().status() == 200
  Affair { class, ann, bo, anns_case: class.case_at(0), bos_case: class.case_at(1) }
}

// Ivy teaches Spring and Autumn, which have a screener each. Every student is in both.
pub data School { spring: Class, autumn: Class, students: Map<Text, TestClient> }

pub fn new_school(names: [Text]) -> School {
  spring = new_class(policy: `{"panel_size":1}`)
  (admin, course) = (spring.admin, new_course(spring.admin, "Autumn"))
  expect give_role(admin, course, "ivy", "instructor").status() == 200
  autumn = Class { ..spring, course, screener: enroll(admin, course, "sue", "screener") }.another()
  students = Map.of(names, name => (name, spring.add(name, "student")))
  for name in names {
    expect give_role(admin, course, name, "student").status() == 200
  }

  School { spring, autumn, students }
}

pub fn School.student(self, name: Str) -> TestClient {
  @students.get(name) else panic("the school has no such student")
}

// Each student hands in their essay, in this order, and the assignment closes.
pub fn School.collect(self, class: Class, essays: [(Text, Text)]) {
  for (name, text) in essays { expect class.hand_in(@student(name), text).status() == 201 }
  class.close()
}

// The same, and then it's scanned with this list.
pub fn School.scan(self, class: Class, essays: [(Text, Text)], listed: [Class] = []) {
  @collect(class, essays)
  expect class.set_list(listed).status() == 204 and class.scan().status() == 200
}

// ## A case's steps

pub fn Class.notify(
  self,
  case: Str,
  passages: List<Int>,
  message: Str = "Please explain.",
) -> Reply {
  body = json.object().put("passages", passages).put("message", message).finish()
  @screener.post("{case}/notice", body)
}

pub fn add_to(screener: TestClient, case: Str, passages: List<Int>) -> Reply {
  screener.post("{case}/notice/passages", json.object().put("passages", passages).finish())
}

pub fn deny(student: TestClient, case: Str, passages: [Int]) -> Reply {
  answers = passages.map(
    id => `{"passage":ID,"stance":"deny","explanation":"I wrote it."}`.replace("ID", "{id}")
  )
  student.post("{case}/reply", `{"answers":[ALL]}`.replace("ALL", answers.join(",")))
}

pub fn vote(
  panelist: TestClient,
  case: Str,
  copied: [Int],
  not_copied: [Int],
  reason: Str = "I read both.",
) -> Reply {
  verdicts = copied.map(id => (id, "copied")) + not_copied.map(id => (id, "not_copied"))
  votes = verdicts.map(
    ((id, verdict)) => json.object()
      .put("passage", id)
      .put("verdict", verdict)
      .put("reason", reason)
      .finish()
  )
  panelist.post("{case}/ballots", `{"votes":[ALL]}`.replace("ALL", votes.join(",")))
}

pub fn appeal_against(student: TestClient, case: Str, passages: List<Int>) -> Reply {
  student.post(
    "{case}/appeal",
    json.object().put("passages", passages).put("grounds", "It's mine.").finish(),
  )
}

pub fn Class.bring_to_hearing(self, student: TestClient, case: Str, passages: List<Int>) {
  expect @notify(case, passages).status() == 200
  expect student.post("{case}/open", "").status() == 200
  expect deny(student, case, passages).status() == 200
}

// Has a panel uphold the student's first passage, and returns the words that it finds copied.
pub fn Class.uphold(self, student: TestClient, case: Str) -> Int {
  @bring_to_hearing(student, case, [0])
  vote(@add("pat", "panelist"), case, [0], []).int_at("ruling.copied_words")
}

// ## Reading the answers

pub fn Class.groups(self) -> Reply { @screener.get("{@assignment}/groups") }

pub data ListedCase is Json { id: Text, student: Text, stage: Text, shared_words: Int }

pub fn Class.listed_groups(self) -> List<List<ListedCase>> {
  found = @groups()
  List.filled_by(found.int_at("groups.size"), at => {
    json.decode<List<ListedCase>>(found.json_at("groups.{at}.cases"))
  })
}

// A line for each group, with each case's student, stage and shared words.
pub fn Class.group_lines(self) -> List<Text> {
  @listed_groups().map(group => {
    group.map(case => "{case.student} {case.stage} {case.shared_words}").join(", ")
  })
}

pub fn Class.case_at(self, position: Int) -> Text {
  "{@course}/cases/{@groups().text_at("groups.0.cases.{position}.id")}"
}

pub fn Class.case_of(self, name: Str) -> Text {
  listed = @listed_groups().flat_map(group => group).filter(case => case.student == name)
  "{@course}/cases/{listed[0].id}"
}

// Each of a student's passages as its `words`, its `found_in` and its sources.
pub fn Class.tallies(self, name: Str) -> List<(Int, Int, List<Text>)> {
  seen = @screener.get(@case_of(name))
  List.filled_by(seen.int_at("passages.size"), id => {
    sources = List.filled_by(seen.int_at("passages.{id}.sources.size"), at => {
      seen.text_at("passages.{id}.sources.{at}.student")
    })

    (seen.int_at("passages.{id}.words"), seen.int_at("passages.{id}.found_in"), sources)
  })
}

pub fn passages_in(seen: Reply) -> List<Int> {
  List.filled_by(seen.int_at("passages.size"), at => seen.int_at("passages.{at}.id"))
}

// What each passage's sources are called.
pub fn sources_in(seen: Reply) -> List<List<Text>> {
  List.filled_by(seen.int_at("passages.size"), at => {
    List.filled_by(seen.int_at("passages.{at}.sources.size"), n => {
      seen.text_at("passages.{at}.sources.{n}.student")
    })
  })
}

// A case's stage, its findings' outcomes and its copied words.
pub fn ruling_line(seen: Reply) -> Text {
  outcomes = List.filled_by(seen.int_at("ruling.findings.size"), at => {
    seen.text_at("ruling.findings.{at}.outcome")
  })

  "{seen.text_at("stage")} {outcomes.join(" ")} {seen.int_at("ruling.copied_words")}"
}

pub fn refusal_in(reply: Reply) -> Text { "{reply.status()} {reply.text_at("error")}" }

// Expects a refusal for naming a student, and returns its message.
pub fn naming_message(refused: Reply) -> Text {
  expect refused.status() == 400 and refused.text_at("error") == "names_a_student"
  refused.text_at("message")
}
