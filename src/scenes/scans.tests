// What a scan finds.
import tasks
import server/scenarios
import ../main { with_server }
import ./helpers {
  closed_class, copies, filled_in, new_class, on_light, on_pigment, on_roots, scanned_class,
  short_matches, template,
}

test "a scan discounts material and teamwork, and groups the rest" with scenarios {
  with_server(() => {
    (question, teamwork) = ("Say how a plant feeds itself", "We grew our beans in two jars")
    essays: List<(Text, Text)> = [
      ("ann", "{question}. {on_light}."),
      ("bo", "{question}? {teamwork}."),
      ("cy", "{teamwork}!"),
      ("di", "{on_roots}, and {on_light}"),
      ("ed", on_roots),
      ("flo", "one two three four five"),
      ("gus", "One, two, three, four, five."),
    ]
    class = new_class(essays.map(((name, _)) => name), short_matches)
    expect class.scan().text_at("error") == "not_closed"
    class.collect(essays)
    expect class.supply(question).status() == 204
      and class.set_teams([["bo", "cy"]]).status() == 204
    expect class.scan().body == `{"cases":5,"groups":2}`

    found = class.groups()
    names = ["0.cases.0", "0.cases.1", "0.cases.2", "1.cases.0", "1.cases.1"].map(
      at => found.text_at("groups.{at}.student")
    )
    expect names == ["ann", "di", "ed", "flo", "gus"]
    expect found.int_at("groups.0.cases.0.shared_words") == 7
    expect found.int_at("groups.0.cases.0.total_words") == 13
    expect class.instructor.get("{class.assignment}/groups").status() == 403

    class.close()
    expect class.scan().text_at("error") == "scanned"
    expect class.set_teams([]).text_at("error") == "splits_team"
  })
}

test "a team that's accepted during a scan is never missed" with scenarios {
  with_server(() => {
    class = closed_class(copies(on_light), short_matches)
    (first, second, team) = simulate(only: [], () => {
      tasks.all(() => class.scan(), () => class.scan(), () => class.set_teams([["ann", "bo"]]))
    })

    expect team.status() == 204 and first.status() + second.status() == 200 + 409
    scanned = if first.status() == 200 { first } else { second }
    if scanned.int_at("cases") == 0 {
      expect class.group_lines().is_empty()
    } else {
      expect class.group_lines() == ["ann void 0", "bo void 0"]
    }
  })
}

test "whatever fails during a scan, trying again leaves each student one case" with scenarios {
  with_server(() => {
    class = closed_class(copies(on_light), short_matches)
    first = simulate(() => class.scan())
    second = class.scan()
    if first.end is :status(200) { expect second.status() == 409 }
    expect class.groups().int_at("groups.0.cases.size") == 2
  })
}

// ## The same words, written another way

test "a question is supplied, though pasting it changed how its characters are encoded"
    with scenarios {
  with_server(() => {
    (question, pasted) = each(
      ("なぜでどうぞ", "なせ\u{3099}て\u{3099}と\u{3099}うそ\u{3099}"),
      ("请用自己的文字说明光合作用", "请\u{2f64}\u{2f83}\u{2f30}的\u{2f42}字说明光合作\u{2f64}"),
      ("How do CO₂ and H₂O make sugar?", "How do CO2 and H2O make sugar?"),
    )
    class = closed_class(copies("{pasted} I can't say."), short_matches)
    expect class.supply(question).status() == 204
    expect class.scan().int_at("cases") == 0
  })
}

fn disguised(text: Str) -> Text { text.replace("e", "\u{435}").replace("o", "\u{3bf}") }

test "look-alike letters don't hide copying, and are quoted as they were typed" with scenarios {
  with_server(() => {
    class = scanned_class([("ann", on_pigment), ("bo", disguised(on_pigment))])
    expect class.group_lines() == ["ann screening 12, bo screening 12"]
    expect class.tallies("ann") == [(12, 2, ["bo"])] and class.tallies("bo") == [(12, 2, ["ann"])]
    quoted = class.screener.get(class.case_of("bo")).text_at("passages.0.text")
    expect "{quoted}." == disguised(on_pigment)
  })
}

test "a question is supplied, though it's pasted with look-alike letters" with scenarios {
  with_server(() => {
    class = closed_class(copies(disguised(on_pigment)))
    expect class.supply(on_pigment).status() == 204
    expect class.scan().int_at("cases") == 0
  })
}

const in_capitals =
  "BİTKİLERİN IŞIK ENERJİSİNİ NASIL KULLANDIĞINI KENDİ CÜMLELERİNİZLE KISACA AÇIKLAYINIZ."

const in_ordinary_case =
  "Bitkilerin ışık enerjisini nasıl kullandığını kendi cümlelerinizle kısaca açıklayınız."

test "a Turkish question is supplied, whoever writes it in capitals" with scenarios {
  with_server(() => {
    capitals = in_capitals.replace("İ", each("İ", "I\u{307}"))
    (material, essay) = each((capitals, in_ordinary_case), (in_ordinary_case, capitals))
    class = scanned_class(copies(essay), material: material)
    expect class.group_lines().is_empty()
  })
}

test "Turkish capitals don't hide copying, and are quoted as they were typed" with scenarios {
  with_server(() => {
    capitals = in_capitals.replace("İ", each("İ", "I\u{307}"))
    essays: List<(Text, Text)> = [("ann", in_ordinary_case), ("bo", capitals)]
    class = scanned_class(essays)
    expect class.group_lines() == ["ann screening 9, bo screening 9"]
    for (name, text) in essays {
      expect "{class.screener.get(class.case_of(name)).text_at("passages.0.text")}." == text
    }
  })
}

// ## Templates and worksheets

test "a template's words are supplied, between blanks of three underscores" with scenarios {
  with_server(() => {
    class = scanned_class(copies(filled_in), material: template)
    expect class.group_lines().is_empty()
  })
}

test "a passage that begins in a template counts only the students' words" with scenarios {
  with_server(() => {
    answer = "{filled_in} {on_pigment}"
    class = scanned_class(copies(answer), material: template)
    for (name, other) in [("ann", "bo"), ("bo", "ann")] {
      expect class.tallies(name) == [(17, 2, [other])]
      seen = class.screener.get(class.case_of(name))
      expect "The aim was {seen.text_at("passages.0.text")}." == answer
      expect seen.json_at("passages.0.supplied")
        == `["and we used","to measure the","of the","in each"]`
    }
  })
}

test "two underscores aren't a blank" with scenarios {
  with_server(() => {
    class = scanned_class(copies(filled_in), material: template.replace("___", "__"))
    expect class.group_lines() == ["ann screening 18, bo screening 18"]
  })
}

test "a worksheet's numbers join into a match, unless they're supplied too" with scenarios {
  with_server(() => {
    question = "Explain why leaves are green."
    worksheet = List.filled_by(8, n => "{n + 1}. {question}").join(" ")
    if each(false, true) {
      expect scanned_class(copies(worksheet), material: worksheet).group_lines().is_empty()
    } else {
      class = scanned_class(copies(worksheet), material: question)
      for name in ["ann", "bo"] {
        seen = class.screener.get(class.case_of(name))
        expect seen.int_at("passages.size") == 1
        expect "{seen.text_at("passages.0.text")}. {question}" == worksheet
        expect seen.int_at("passages.0.words") == 8 and seen.int_at("passages.0.supplied.size") == 7
      }
    }
  })
}
