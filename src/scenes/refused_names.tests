// A notice or a vote's reason can't name another student.
import server/scenarios
import ../main { with_server }
import ./helpers {
  Pair, anns_line, appeal_against, around_question, copies, deny, leaves_question, naming_message,
  on_pigment, on_roots, on_seeds, pair_with_two_passages, refusal_in, scanned_class, short_matches,
  two_courses, vote,
}

test "a notice or a reason can't name another student in the group" with scenarios {
  with_server(() => {
    Pair { class, bo, bos_case, .. } = pair_with_two_passages(short_matches)
    pat = class.add("pat", "panelist")
    expect class.notify(bos_case, [0], "This is Ann Lee's.").text_at("error") == "names_a_student"
    expect bo.get(bos_case).status() == 404
    class.bring_to_hearing(bo, bos_case, [0])
    expect vote(pat, bos_case, [0], [], "From ann.lee").text_at("error") == "names_a_student"
    expect vote(pat, bos_case, [0], [], "Bo Diaz copied it.").status() == 200
    expect not bo.get(bos_case).contains("ann.lee")
  })
}

test "a refusal says that Don's name is in don't" with scenarios {
  with_server(() => {
    class = scanned_class(copies(on_pigment, ["bo", "don"]))
    (bo, bos_case, pat) = (class.student("bo"), class.case_of("bo"), class.add("pat", "panelist"))
    expect naming_message(class.notify(bos_case, [0], "We don't assume guilt.")).contains("don")
    expect class.notify(bos_case, [0], "We assume no guilt.").status() == 200
    expect bo.post("{bos_case}/open", "").status() == 200
      and deny(bo, bos_case, [0]).status() == 200
    expect naming_message(vote(pat, bos_case, [0], [], "I don't believe it.")).contains("don")
  })
}

test "a student's own name is refused only if it has another's in it" with scenarios {
  with_server(() => {
    class = scanned_class(copies(on_pigment, ["ann", "ann.lee"]))
    refused = class.notify(class.case_of("ann.lee"), [0], "Dear ann.lee")
    expect refusal_in(refused) == "400 names_a_student"
    expect class.notify(class.case_of("ann"), [0], "Dear ann").status() == 200
  })
}

test "a Turkish name is refused with its capital" with scenarios {
  with_server(() => {
    (name, capitalized, in_full) = each(("ipek", "İpek", "İPEK"), ("ırmak", "Irmak", "IRMAK"))
    class = scanned_class(copies(on_pigment, ["ann", name]))
    (ann, anns_case, pat) =
      (class.student("ann"), class.case_of("ann"), class.add("pat", "panelist"))
    for text in ["{capitalized} ile aynı.", "{capitalized}'in metni."] {
      expect naming_message(class.notify(anns_case, [0], text)).contains(name)
    }

    expect class.notify(anns_case, [0], "{capitalized}li kumaş.").status() == 200
    expect ann.post("{anns_case}/open", "").status() == 200
    expect deny(ann, anns_case, [0]).status() == 200
    expect naming_message(vote(pat, anns_case, [0], [], "{in_full} ile aynı.")).contains(name)
  })
}

test "a Turkish name that could be the student's or another's is refused" with scenarios {
  with_server(() => {
    class = scanned_class(copies(on_pigment, ["irmak", "ırmak"]))
    (own, other) = each(("irmak", "ırmak"), ("ırmak", "irmak"))
    expect naming_message(class.notify(class.case_of(own), [0], "Dear {own}")).contains(other)
  })
}

// An account's name, and a sentence that has it.
const namings: List<(Text, Text)> = [
  ("ann.lee", "It's ANN LEE's essay."),
  ("obrien", "Ask O'Brien."),
  ("Zed", "zed had it first."),
  ("jos\u{e9}", "See Jose\u{301}."),
  ("김철수", "김철수가 먼저 냈습니다."),
  ("__", "It's what __ wrote."),
]

test "every refusal gives the account's name that was written, and no other" with scenarios {
  with_server(() => {
    others = namings.map(((name, _)) => name)
    class = scanned_class(copies(on_pigment, others + ["bo"]))
    (bo, bos_case) = (class.student("bo"), class.case_of("bo"))
    panel = List.filled_by(2, n => class.add("pat{n}", "panelist"))
    for step in 0..3 {
      for (name, text) in namings {
        message = naming_message(
          if step == 0 {
            class.notify(bos_case, [0], text)
          } else {
            vote(panel[step - 1], bos_case, [0], [], text)
          }
        )
        expect others.filter(other => message.contains(other)) == [name]

        // A student can't use it to guess who's in their group.
        expect vote(bo, bos_case, [0], [], text).body == vote(bo, bos_case, [0], []).body
      }

      if step == 0 { class.bring_to_hearing(bo, bos_case, [0]) }
      if step == 1 {
        expect vote(panel[0], bos_case, [0], []).status() == 200
        expect appeal_against(bo, bos_case, [0]).status() == 200
      }
    }
  })
}

// ## Late and earlier sources

test "someone whom late material makes a source can't be named from then on" with scenarios {
  with_server(() => {
    class = scanned_class([
      ("ann", "{around_question} {on_pigment}"),
      ("bo", "{around_question} {on_pigment}"),
      ("cy", "Plants look green outdoors. {anns_line} Pigment reflects that light."),
      ("dee", on_roots),
    ])
    (bos_case, pat) = (class.case_of("bo"), class.add("pat", "panelist"))
    expect class.supply("{leaves_question}\n{anns_line}").status() == 204
    expect class.tallies("bo") == [(20, 3, ["ann", "cy"])]
    expect class.group_lines() == ["ann screening 20, bo screening 20"]
    expect class.notify(bos_case, [0], "Cy has this too.").text_at("error") == "names_a_student"

    class.bring_to_hearing(class.student("bo"), bos_case, [0])
    expect class.supply("Plants look green outdoors.").status() == 204
    expect class.tallies("bo") == [(16, 2, ["ann"])]
    expect vote(pat, bos_case, [0], [], "Cy had it too.").text_at("error") == "names_a_student"
    expect vote(pat, bos_case, [0], [], "Dee was never a source.").status() == 200
  })
}

test "an earlier source can't be named throughout its case's group" with scenarios {
  with_server(() => {
    (e, a) = two_courses(["eve", "fay", "ann", "bo", "cy"])
    e.collect_and_scan([("eve", on_pigment), ("bo", on_pigment), ("fay", leaves_question)])
    a.collect_and_scan(
      [("ann", "{on_pigment} {on_seeds}"), ("bo", on_seeds), ("cy", leaves_question)],
      [e],
    )
    expect a.tallies("ann")[0].2 == ["eve", "bo"] and a.tallies("bo") == [(10, 2, ["ann"])]

    (bos_case, pat) = (a.case_of("bo"), a.add("pat", "panelist"))
    expect naming_message(a.notify(bos_case, [0], "Ask Eve.")).contains("eve")
    a.bring_to_hearing(a.student("bo"), bos_case, [0])
    expect naming_message(vote(pat, bos_case, [0], [], "It's Eve's.")).contains("eve")
    expect vote(pat, bos_case, [0], [], "Bo copied it, but not from Fay.").status() == 200
    expect a.notify(a.case_of("cy"), [0], "It isn't Eve's or Bo's.").status() == 200
  })
}

test "whoever has been an earlier source can't be named, whatever a fair scan leaves"
    with scenarios {
  with_server(() => {
    names = List.filled_by(11, n => "s{(n + 1).zero_pad(2)}")
    (e, a) = two_courses(names + ["ann", "bo"])
    e.collect_and_scan(copies(on_pigment, names))
    a.collect_and_scan([("ann", "{on_pigment} {on_seeds}"), ("bo", on_seeds)], [e])
    expect e.set_teams([["ann", "s01"]]).status() == 204
    expect a.tallies("ann")[0] == (12, 12, copy names[1..])

    // A step saves the case as the fair scan left it.
    (anns_case, pat) = (a.case_of("ann"), a.add("pat", "panelist"))
    a.bring_to_hearing(a.student("ann"), anns_case, [0])
    for name in ["s01", "s11"] {
      expect naming_message(vote(pat, anns_case, [0], [], "Ask {name}.")).contains(name)
    }

    expect naming_message(a.notify(a.case_of("bo"), [0], "Ask s01.")).contains("s01")
    expect a.notify(a.case_of("bo"), [0], "The scan didn't list s11.").status() == 200
  })
}
