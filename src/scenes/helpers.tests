// What the scenes in this folder share. A scene runs the real server on a simulated network, disk
// and clock.
import json { Json }
import server/scenarios { Reply, TestClient, anonymous, as_user }

// ## Sentences

// These have 7, 8, 10, 12 and 13 words, and no two share a phrase.
pub const on_light = "Leaves catch the light with green pigment"
pub const on_roots = "Roots draw water up from the deep soil"
pub const on_seeds = "Seeds wait under the snow until the warm days come."
pub const on_pigment = "Their pigment soaks up red and blue light and reflects the rest."
pub const leaves_question = "Explain in your own words why the leaves of most plants are green."

pub const template = "The aim was ___ and we used ___ to measure the ___ of the ___ in each ___ ."

pub const filled_in =
  "The aim was growth and we used rulers to measure the height of the plants in each pot."

pub const around_question =
  "Plants look green outdoors. {leaves_question} Pigment reflects that light."

// Two lines of a template that set apart work which is otherwise the same.
pub const anns_line = "Show all your working."

pub const bos_line = "Give one example please."

// ## People and courses

pub fn sign_up(name: Str) -> TestClient {
  as_user(name)
    .with_login(anonymous().post("/join", "name={name}&password={name}+long+secret", :form))
}

pub fn log_in(name: Str) -> TestClient {
  as_user(name)
    .with_login(anonymous().post("/login", "name={name}&password={name}+long+secret", :form))
}

// Creates a course, and returns its path.
pub fn new_course(admin: TestClient, title: Str) -> Text {
  id = admin.post("/courses", json.object().put("title", title).finish()).text_at("id")
  "/courses/{id}"
}

pub fn give_role(admin: TestClient, course: Str, name: Str, role: Str) -> Reply {
  admin.put("{course}/people/{name}", json.object().put("role", role).finish())
}

pub fn enroll(admin: TestClient, course: Str, name: Str, role: Str) -> TestClient {
  person = sign_up(name)
  expect give_role(admin, course, name, role).status() == 200
  person
}

// ## A class and its assignment

// Unless a scene says otherwise, a match takes eight words, and a panel is one person.
const usual_policy = `{"panel_size":1}`

// With these, a match takes five.
pub const short_matches = `{"shortest_match":5,"panel_size":1}`
pub const short_matches_panel_of_three = `{"shortest_match":5}`

// One assignment, and the people of its course. `course` and `assignment` are paths.
pub data Class {
  admin: TestClient,
  course: Text,
  assignment: Text,
  instructor: TestClient,
  screener: TestClient,
  students: Map<Text, TestClient>,
}

fn new_assignment(instructor: TestClient, course: Str, title: Str, policy: Str) -> Text {
  body = `{"title":"TITLE","policy":POLICY}`.replace("TITLE", title).replace("POLICY", policy)
  "{course}/assignments/{instructor.post("{course}/assignments", body).text_at("id")}"
}

// A new course with these students, which Ivy teaches and Sam screens. Those two names begin with
// `prefix`.
pub fn new_class(students: [Text] = [], policy: Str = usual_policy, prefix: Str = "") -> Class {
  admin = log_in("admin")
  course = new_course(admin, "{prefix} botany")
  instructor = enroll(admin, course, "{prefix}ivy", "instructor")
  Class {
    admin,
    course,
    assignment: new_assignment(instructor, course, "{prefix} essay", policy),
    instructor,
    screener: enroll(admin, course, "{prefix}sam", "screener"),
    students: Map.of(students, name => (name, enroll(admin, course, name, "student"))),
  }
}

// The same course, with a new assignment.
pub fn Class.another(self, policy: Str = usual_policy, title: Str = "More") -> Class {
  Class { ..self, assignment: new_assignment(@instructor, @course, title, policy) }
}

// Ivy teaches two courses, which have a screener each. Every student is in both.
pub fn two_courses(students: [Text]) -> (Class, Class) {
  first = new_class(students)
  (admin, course) = (first.admin, new_course(first.admin, "Autumn"))
  expect give_role(admin, course, "ivy", "instructor").status() == 200
  for name in students {
    expect give_role(admin, course, name, "student").status() == 200
  }

  second = Class { ..first, course, screener: enroll(admin, course, "sue", "screener") }.another()
  (first, second)
}

// One of the students that the class was made with.
pub fn Class.student(self, name: Str) -> TestClient {
  @students.get(name) else panic("the class was made with no such student")
}

pub fn Class.add(self, name: Str, role: Str) -> TestClient { enroll(@admin, @course, name, role) }

pub fn Class.supply(self, text: Str) -> Reply {
  body = json.object().put("title", "Handout").put("text", text).finish()
  @instructor.post("{@assignment}/materials", body)
}

pub fn Class.set_teams(self, teams: List<List<Text>>) -> Reply {
  @instructor.put("{@assignment}/teams", json.object().put("teams", teams).finish())
}

pub fn Class.teams(self) -> Text { @screener.get("{@assignment}/teams").json_at("teams") }

pub data ListEntry is Json { course: Text, assignment: Text }

pub fn Class.entry(self) -> ListEntry {
  ListEntry {
    course: @course.trim_prefix("/courses/"),
    assignment: @assignment.trim_prefix("{@course}/assignments/"),
  }
}

pub fn list_of(classes: [Class]) -> Text {
  json.object().put("assignments", classes.map(class => class.entry())).finish()
}

pub fn Class.set_list(self, classes: [Class]) -> Reply {
  @instructor.put("{@assignment}/earlier", list_of(classes))
}

pub fn Class.list(self) -> Text { @screener.get("{@assignment}/earlier").body }

pub fn Class.hand_in(self, student: TestClient, text: Str) -> Reply {
  student.post("{@assignment}/submissions", json.object().put("text", text).finish())
}

pub fn Class.close(self) {
  expect @instructor.post("{@assignment}/close", "").status() == 200
}

pub fn Class.scan(self) -> Reply { @instructor.post("{@assignment}/scan", "") }

// ## Setting a scene

// Each essay is a student's name and their text. They're handed in, in this order, and the
// assignment closes.
pub fn Class.collect(self, essays: [(Text, Text)]) {
  for (name, text) in essays { expect @hand_in(@student(name), text).status() == 201 }
  @close()
}

// The same, and then it's scanned with this list of earlier assignments.
pub fn Class.collect_and_scan(self, essays: [(Text, Text)], listed: [Class] = []) {
  @collect(essays)
  expect @set_list(listed).status() == 204 and @scan().status() == 200
}

// A new class of these essays' students, who have handed them in.
pub fn closed_class(essays: [(Text, Text)], policy: Str = usual_policy) -> Class {
  class = new_class(essays.map(((name, _)) => name), policy)
  class.collect(essays)
  class
}

// The same, and then it's scanned with any teams and material.
pub fn scanned_class(
  essays: [(Text, Text)],
  policy: Str = usual_policy,
  teams: List<List<Text>> = [],
  material: Text? = none,
) -> Class {
  class = new_class(essays.map(((name, _)) => name), policy)
  if material is some(text) { expect class.supply(text).status() == 204 }
  if not teams.is_empty() { expect class.set_teams(teams).status() == 204 }
  class.collect(essays)
  expect class.scan().status() == 200
  class
}

// An essay for each of these students, all with this text.
pub fn copies(text: Text, names: [Text] = ["ann", "bo"]) -> List<(Text, Text)> {
  names.map(name => (name, text))
}

// A scanned class of two, of whom Ann handed in first. The cases are paths.
pub data Pair { class: Class, ann: TestClient, bo: TestClient, anns_case: Text, bos_case: Text }

pub fn Class.pair(self) -> Pair {
  [ann, bo] = @students.keys() else panic("a pair is two students")
  Pair {
    class: self,
    ann: @student(ann),
    bo: @student(bo),
    anns_case: @case_of(ann),
    bos_case: @case_of(bo),
  }
}

// The passages have 7 and 8 words. The students' accounts are ann.lee and bo.diaz.
pub fn pair_with_two_passages(policy: Str = short_matches_panel_of_three) -> Pair {
  essays: List<(Text, Text)> = [
    ("ann.lee", "By Ann Lee. {on_light}. Privately, I like ferns. {on_roots}."),
    ("bo.diaz", "LEAVES catch the light (second part) with green pigment; also: {on_roots}"),
  ]
  scanned_class(essays, policy, material: "Second part").pair()
}

// The passages have 12, 13 and 10 words.
pub fn pair_with_three_passages(policy: Str = usual_policy) -> Pair {
  essays: List<(Text, Text)> = [
    ("ann", "{on_pigment} One. {leaves_question} Two. {on_seeds}"),
    ("bo", "{on_pigment} Three. {leaves_question} Four. {on_seeds}"),
  ]
  scanned_class(essays, policy).pair()
}

// ## A case's steps

pub fn Class.notify(
  self,
  case: Str,
  passages: List<Int>,
  message: Str = "Please explain.",
) -> Reply {
  body = json.object().put("passages", passages).put("message", message).finish()
  @screener.post("{case}/notice", body)
}

pub fn Class.dismiss(self, case: Str, reason: Str = "A stock phrase.") -> Reply {
  @screener.post("{case}/dismissal", json.object().put("reason", reason).finish())
}

pub fn add_to(screener: TestClient, case: Str, passages: List<Int>) -> Reply {
  screener.post("{case}/notice/passages", json.object().put("passages", passages).finish())
}

pub fn deny(student: TestClient, case: Str, passages: [Int]) -> Reply {
  answers = passages.map(
    id => `{"passage":ID,"stance":"deny","explanation":"I wrote it."}`.replace("ID", "{id}")
  )
  student.post("{case}/reply", `{"answers":[ALL]}`.replace("ALL", answers.join(",")))
}

pub fn vote(
  panelist: TestClient,
  case: Str,
  copied: [Int],
  not_copied: [Int],
  reason: Str = "I read both.",
) -> Reply {
  verdicts = copied.map(id => (id, "copied")) + not_copied.map(id => (id, "not_copied"))
  votes = verdicts.map(
    ((id, verdict)) => json.object()
      .put("passage", id)
      .put("verdict", verdict)
      .put("reason", reason)
      .finish()
  )
  panelist.post("{case}/ballots", `{"votes":[ALL]}`.replace("ALL", votes.join(",")))
}

pub fn appeal_against(student: TestClient, case: Str, passages: List<Int>) -> Reply {
  student.post(
    "{case}/appeal",
    json.object().put("passages", passages).put("grounds", "It's mine.").finish(),
  )
}

pub fn Class.bring_to_hearing(self, student: TestClient, case: Str, passages: List<Int>) {
  expect @notify(case, passages).status() == 200
  expect student.post("{case}/open", "").status() == 200
  expect deny(student, case, passages).status() == 200
}

// Has a new panelist, Pat, uphold the student's first passage, and returns the copied words.
pub fn Class.uphold(self, student: TestClient, case: Str) -> Int {
  @bring_to_hearing(student, case, [0])
  vote(@add("pat", "panelist"), case, [0], []).int_at("ruling.copied_words")
}

// ## Reading the answers

pub fn Class.groups(self) -> Reply { @screener.get("{@assignment}/groups") }

pub data ListedCase is Json { id: Text, student: Text, stage: Text, shared_words: Int }

pub fn Class.listed_groups(self) -> List<List<ListedCase>> {
  found = @groups()
  List.filled_by(found.int_at("groups.size"), at => {
    json.decode<List<ListedCase>>(found.json_at("groups.{at}.cases")) catch e { panic("{e}") }
  })
}

// A line for each group, with each case's student, stage and shared words.
pub fn Class.group_lines(self) -> List<Text> {
  @listed_groups().map(group => {
    group.map(case => "{case.student} {case.stage} {case.shared_words}").join(", ")
  })
}

// The path of this student's case.
pub fn Class.case_of(self, name: Str) -> Text {
  listed = @listed_groups().flat_map(group => group).filter(case => case.student == name)
  "{@course}/cases/{listed[0].id}"
}

// Each of a student's passages as its `words`, its `found_in` and its sources.
pub fn Class.tallies(self, name: Str) -> List<(Int, Int, List<Text>)> {
  seen = @screener.get(@case_of(name))
  sources = sources_in(seen)
  List.filled_by(sources.size, id => {
    (seen.int_at("passages.{id}.words"), seen.int_at("passages.{id}.found_in"), sources[id])
  })
}

pub fn passages_in(seen: Reply) -> List<Int> {
  List.filled_by(seen.int_at("passages.size"), at => seen.int_at("passages.{at}.id"))
}

// What each passage's sources are called.
pub fn sources_in(seen: Reply) -> List<List<Text>> {
  List.filled_by(seen.int_at("passages.size"), at => {
    List.filled_by(seen.int_at("passages.{at}.sources.size"), n => {
      seen.text_at("passages.{at}.sources.{n}.student")
    })
  })
}

// A case's stage, its findings' outcomes and its copied words.
pub fn ruling_line(seen: Reply) -> Text {
  outcomes = List.filled_by(seen.int_at("ruling.findings.size"), at => {
    seen.text_at("ruling.findings.{at}.outcome")
  })

  "{seen.text_at("stage")} {outcomes.join(" ")} {seen.int_at("ruling.copied_words")}"
}

pub fn refusal_in(reply: Reply) -> Text { "{reply.status()} {reply.text_at("error")}" }

// Expects a refusal for naming a student, and returns its message.
pub fn naming_message(refused: Reply) -> Text {
  expect refused.status() == 400 and refused.text_at("error") == "names_a_student"
  refused.text_at("message")
}
