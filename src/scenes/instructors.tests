// What an instructor sees of a finding that a late change sets aside.
import server/scenarios { day, kill, start, wait }
import ../main { with_server }
import ./helpers {
  Class, appeal_against, copies, filled_in, on_pigment, on_seeds, ruling_line, scanned_class,
  template, two_courses, vote,
}

test "a late template sets a finding aside, before the instructor could see it" with scenarios {
  with_server(() => {
    class = scanned_class(copies(filled_in))
    (ann, anns_case) = (class.student("ann"), class.case_of("ann"))
    expect class.uphold(ann, anns_case) == 18 and ann.get(anns_case).text_at("stage") == "ruled"

    expect class.supply(template).status() == 204
    revised = ann.get(anns_case)
    expect revised.text_at("stage") == "void" and revised.int_at("ruling.copied_words") == 0
    expect revised.text_at("ruling.findings.0.outcome") == "set_aside"
    expect class.instructor.get(anns_case).status() == 404
    wait(day * 14)
    expect class.instructor.get(anns_case).status() == 404
  })
}

test "an instructor sees that a final finding was set aside" with scenarios {
  with_server(() => {
    class = scanned_class([
      ("ann", "{on_pigment} One. {on_seeds}"),
      ("bo", "{on_pigment} Two. {on_seeds}"),
    ])
    (ann, anns_case, ivy) = (class.student("ann"), class.case_of("ann"), class.instructor)
    class.bring_to_hearing(ann, anns_case, [0, 1])
    expect vote(class.add("pat", "panelist"), anns_case, [0, 1], []).status() == 200
    expect appeal_against(ann, anns_case, [0, 1]).status() == 200
    expect vote(class.add("pia", "panelist"), anns_case, [0], [1]).status() == 200
    expect ruling_line(ivy.get(anns_case)) == "final upheld overturned 12"

    expect class.supply(on_pigment).status() == 204
    expect ivy.get(anns_case).status() == 200
    expect ruling_line(ivy.get(anns_case)) == "final set_aside overturned 0"

    expect class.set_teams([["ann", "bo"]]).status() == 204
    kill()
    start([])
    expect ruling_line(ivy.get(anns_case)) == "void set_aside set_aside 0"
    listed = ivy.get("{class.course}/cases?stage=void")
    expect listed.int_at("items.size") == 1 and listed.text_at("items.0.student") == "ann"
    expect ivy.get(class.case_of("bo")).status() == 404
  })
}

test "an instructor who never looked sees what another course's material set aside" with scenarios {
  with_server(() => {
    (e, a) = two_courses(["bo", "ann"])
    e.collect_and_scan([("bo", on_pigment)])
    a.collect_and_scan([("ann", on_pigment)], [e])
    anns_case = a.case_of("ann")
    expect a.uphold(a.student("ann"), anns_case) == 12
    wait(day * 14)

    ida = e.add("ida", "instructor")
    expect Class { ..e, instructor: ida }.supply(on_pigment).status() == 204
    seen = a.instructor.get(anns_case)
    expect seen.status() == 200 and ruling_line(seen) == "void set_aside 0"
    expect ida.get(anns_case).status() == 404
    expect seen.json_at("aliases")
      == `[{"alias":"Student 1","student":"bo","course":"COURSE","assignment":"ID"}]`
        .replace("COURSE", e.entry().course)
        .replace("ID", e.entry().assignment)
  })
}
