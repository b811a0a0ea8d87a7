// What a student can't learn about another.
import codec
import server/scenarios { Reply, TestClient, anonymous }
import server/two_worlds
import ../main { with_server }
import ./helpers {
  Pair, appeal_against, deny, give_role, new_class, on_light, pair_with_two_passages, short_matches,
  short_matches_panel_of_three, sign_up, vote,
}

// ## Submissions

test "another student can't tell that Ann has handed in" with scenarios {
  set_time_limit(15m)
  two_worlds.run(with_server, worlds => {
    class = new_class()
    (ann, bo) = (class.add("ann", "student"), class.add("bo", "student"))
    _ = worlds.secretly(
      owner: ann,
      outsiders: [bo, anonymous()],
      () => class.hand_in(ann, "Leaves"),
    )
    _ = bo.put("{class.assignment}/teams", `{"teams":[["ann","bo"]]}`)
    worlds.also_get(["{class.assignment}/submissions/ann"])
  })
}

// ## Cases

// `two_worlds` tries every id in every input, which is too slow for a scene that has cases. So
// these compare what's sent themselves.

// What Bo is sent when he reads all that he can, and tries to read or act on Ann's case.
fn Pair.sent_to_bo(self) -> List<(Int, Text)> {
  (course, assignment) = (@class.course, @class.assignment)
  queries: List<Text> = [
    "", "limit=1", "stage=notified", "stage=hearing", "stage=ruled", "stage=appeal", "stage=final",
  ]
  paths: List<Text> = [
    @bos_case,
    @anns_case,
    "{assignment}/submissions/ann.lee",
    "{assignment}/groups",
  ]
  attempts: List<Reply> = [
    @bo.post("{@anns_case}/open", ""),
    deny(@bo, @anns_case, [0]),
    vote(@bo, @anns_case, [0], []),
    appeal_against(@bo, @anns_case, [0]),
    appeal_against(@bo, @bos_case, [0]),
  ]

  reads = (paths + queries.map(query => "{course}/cases?{query}")).map(path => @bo.get(path))
  (reads + attempts).map(reply => (reply.status(), reply.body))
}

fn without_ids_or_times(body: Str) -> Text {
  body.split('"')
    .filter(
      part => not (part.size == 32 and codec.from_hex(part) is not none)
        and not part.starts_with("2027-")
    )
    .join("'")
}

// In a course of their own, `other` hands in `text` and then Bo's case reaches a hearing.
fn sent_about(bo: TestClient, other: Text, text: Text) -> List<(Int, Text)> {
  var class = new_class([other], short_matches_panel_of_three, "{other}.")
  expect give_role(class.admin, class.course, "bo", "student").status() == 200
  class.students["bo"] = bo
  class.collect_and_scan([(other, text), ("bo", "I think that {on_light}.")])
  pair = class.pair()
  class.bring_to_hearing(bo, pair.bos_case, [0])
  pair.sent_to_bo().map(((status, body)) => (status, without_ids_or_times(body)))
}

test "a student can't tell who shares their passage, or what else that student wrote"
    with scenarios {
  with_server(() => {
    bo = sign_up("bo")
    about_ann = sent_about(bo, "ann.lee", "{on_light}. I like ferns.")
    expect about_ann[0].1.contains(on_light) and about_ann[0].1.contains("Student 1")
    expect about_ann == sent_about(bo, "zed", "Moss is best, but: {on_light.lower_ascii()}")
  })
}

test "nothing that a student is sent changes as another's case goes on" with scenarios {
  with_server(() => {
    pair = pair_with_two_passages(short_matches)
    Pair { class, ann, bo, anns_case, bos_case } = pair
    (pat, pia) = (class.add("pat", "panelist"), class.add("pia", "panelist"))
    class.bring_to_hearing(bo, bos_case, [0])
    at_first = pair.sent_to_bo()
    for step in 0..6 {
      taken = match step {
        0 => class.notify(anns_case, [0])
        1 => ann.post("{anns_case}/open", "")
        2 => deny(ann, anns_case, [0])
        3 => vote(pat, anns_case, [0], [])
        4 => appeal_against(ann, anns_case, [0])
        else => vote(pia, anns_case, [], [0])
      }

      expect taken.status() == 200 and pair.sent_to_bo() == at_first
    }
  })
}
