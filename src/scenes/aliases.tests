// What a student's sources are called, and what staff are told about that.
import json { Json }
import random
import server/scenarios { kill, start }
import ../main { with_server }
import ./helpers {
  add_to, copies, deny, leaves_question, on_pigment, on_roots, on_seeds, passages_in, scanned_class,
  sources_in,
}

data ListedAlias is Json { alias: Text, student: Text }

// The `aliases` that staff get, if these students are "Student 1" and so on.
fn aliases_for(names: [Text]) -> Text {
  json.encode(List.filled_by(names.size, at => ListedAlias {
    alias: "Student {at + 1}",
    student: names[at],
  }))
}

test "an addition doesn't change the aliases that the student has seen" with scenarios {
  with_server(() => {
    class =
      scanned_class([("ann", "{on_pigment} One. {on_seeds}"), ("bo", on_pigment), ("cy", on_seeds)])
    (ann, anns_case, had_opened) = (class.student("ann"), class.case_of("ann"), each(false, true))
    _ = class.notify(anns_case, [1])
    if had_opened { _ = ann.post("{anns_case}/open", "") }
    _ = add_to(class.screener, anns_case, [0])
    opened = ann.post("{anns_case}/open", "")
    expect [0, 1].map(at => opened.text_at("passages.{at}.sources.0.student")).join(", ")
      == if had_opened { "Student 2, Student 1" } else { "Student 1, Student 2" }
  })
}

test "an alias isn't given to another source after a late team" with scenarios {
  with_server(() => {
    class =
      scanned_class([("cy", on_pigment), ("bo", on_seeds), ("ann", "{on_pigment} One. {on_seeds}")])
    (ann, anns_case) = (class.student("ann"), class.case_of("ann"))
    sent = class.notify(anns_case, [1])
    expect sources_in(ann.post("{anns_case}/open", "")) == [["Student 1"]]
    expect deny(ann, anns_case, [1]).status() == 200
    added = add_to(class.screener, anns_case, [0])
    expect ann.post("{anns_case}/open", "").status() == 200
    expect deny(ann, anns_case, [0]).status() == 200

    expect class.set_teams([["ann", "bo"]]).status() == 204
    kill()
    start([])
    seen = ann.get(anns_case)
    expect sources_in(seen) == [["Student 2"], []] and not seen.contains("aliases")
    expect sent.json_at("aliases") == "[]"
    expect added.json_at("aliases") == `[{"alias":"Student 1","student":"bo"}]`
    expect class.add("pat", "panelist").get(anns_case).json_at("aliases")
      == aliases_for(["bo", "cy"])
  })
}

test "a late source gets the next alias, and only an opened case has any" with scenarios {
  with_server(() => {
    names = List.filled_by(12, n => "s{(n + 1).zero_pad(2)}")
    class = scanned_class(copies(on_pigment, names))
    (first, second) = (class.case_of("s01"), class.case_of("s02"))
    for case in [first, second] { expect class.notify(case, [0]).status() == 200 }
    expect sources_in(class.student("s01").post("{first}/open", ""))
      == [List.filled_by(10, n => "Student {n + 1}")]

    expect class.set_teams([copy names[..11]]).status() == 204
    expect sources_in(class.student("s01").get(first)) == [["Student 11"]]
    expect class.screener.get(first).json_at("aliases") == aliases_for(names[1..])
    expect sources_in(class.student("s02").post("{second}/open", "")) == [["Student 1"]]
    expect class.screener.get(second).json_at("aliases") == aliases_for(["s12"])
  })
}

// Ann has four sentences, and each of 24 others has most of them. So a late team can bring new
// sources into several passages at once.
test "whatever happens to a case, its aliases are its sources in the order they were shown" (
  seed: u64,
) with scenarios {
  set_time_limit(5m)
  with_server(() => {
    var rng = random.new(seed)
    sentences: List<Text> = [on_pigment, on_seeds, leaves_question, on_roots]
    others = List.filled_by(24, n => "s{n}")
    class = scanned_class(
      [("ann", sentences.join(" ann "))] + others.map(name => {
        (name, "{name} " + sentences.filter(_ => rng.below(5) > 1).join(" {name} "))
      })
    )

    (ann, anns_case) = (class.student("ann"), class.case_of("ann"))
    expect class.notify(anns_case, [rng.below(4)]).status() == 200
    var team: List<Text> = ["ann"], shown = List<Text>()
    for _ in 0..24 {
      match rng.below(16) {
        0..=4 => _ = add_to(class.screener, anns_case, [rng.below(4)])
        5..=9 => expect ann.post("{anns_case}/open", "").status() == 200
        10 => expect class.supply(sentences[rng.below(4)]).status() == 204
        else => {
          for _ in 0..2 { _ = team.push_unique(others[rng.below(others.size)]) }
          expect class.set_teams([team]).status() == 204
        }
      }

      (own, staff) = (ann.get(anns_case), class.screener.get(anns_case))
      sources = passages_in(own).map(id => sources_in(staff)[id])
      for name in sources.flat_map(names => names) { _ = shown.push_unique(name) }
      expect sources_in(own) == sources.map(names => {
        names.map(name => "Student {(shown.find(name) else panic("it was just added")) + 1}")
      })

      expect not own.contains("aliases")
    }

    expect class.screener.get(anns_case).json_at("aliases") == aliases_for(shown)
  })
}
