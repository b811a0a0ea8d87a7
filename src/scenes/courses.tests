// Accounts, courses and the people in them.
import json
import server/scenarios { anonymous, as_user, kill, start }
import ../main { with_server }
import ./helpers { enroll, give_role, log_in, new_class, new_course, on_light, sign_up }

test "logging out ends just that token, and the health check needs none" with scenarios {
  with_server(() => {
    (first, second) = (sign_up("ann"), log_in("ann"))
    expect second.post("/logout", "").status() == 204
    kill()
    start([])
    expect second.get("/courses").status() == 401 and first.get("/courses").status() == 200
    expect anonymous().get("/healthz").status() == 200
  })
}

test "only an administrator creates a course" with scenarios {
  with_server(() => {
    expect log_in("admin").post("/courses", `{"title":"Botany"}`).text_at("title") == "Botany"
    expect sign_up("ann").post("/courses", `{"title":"Botany"}`).status() == 403
    expect anonymous().post("/courses", `{"title":"Botany"}`).status() == 401
  })
}

test "people list their own courses, and an administrator lists them all" with scenarios {
  with_server(() => {
    admin = log_in("admin")
    (botany, _) = (new_course(admin, "Botany"), new_course(admin, "Zoology"))
    listed = enroll(admin, botany, "ann", "student").get("/courses")
    expect listed.int_at("items.size") == 1 and listed.text_at("items.0.role") == "student"

    first = admin.get("/courses?limit=1")
    expect first.text_at("items.0.title") == "Botany"
    expect admin.get("/courses?from={first.text_at("next")}").text_at("items.0.title") == "Zoology"
  })
}

test "someone who has left can come back, but not in another role" with scenarios {
  with_server(() => {
    admin = log_in("admin")
    course = new_course(admin, "Botany")
    sam = enroll(admin, course, "sam", "screener")
    expect admin.delete("{course}/people/Sam").status() == 204
    expect sam.get("/courses").int_at("items.size") == 0
    expect admin.get("{course}/people").json_at("items.0")
      == `{"name":"sam","role":"screener","is_active":false}`

    expect give_role(admin, course, "sam", "panelist").text_at("error") == "has_another_role"
    expect give_role(admin, course, "sam", "screener").status() == 200
    expect sam.get("/courses").int_at("items.size") == 1
    expect give_role(admin, course, "nobody", "student").status() == 404
    expect give_role(admin, "/courses/missing", "sam", "student").status() == 404
  })
}

test "removing Weiß doesn't remove Weiss" with scenarios {
  with_server(() => {
    class = new_class()
    (weiss, _) = (class.add("weiss", "student"), sign_up("weiß"))
    expect class.admin.delete("{class.course}/people/wei%C3%9F").status() == 404
    expect class.hand_in(weiss, on_light).status() == 201
  })
}

test "nobody can sign up by an email address, which could never be enrolled" with scenarios {
  with_server(() => {
    refused = anonymous().post("/join", `{"name":"ann@example.com","password":"ann long secret"}`)
    expect refused.status() == 400 and refused.text_at("error") == "name_is_address"
  })
}

// Names that one way of comparing takes for the same, and another doesn't.
const close_names: List<Text> = [
  "weiss",
  "WEISS",
  "weiß",
  "wei\u{17f}s",
  "jos\u{e9}",
  "jose\u{301}",
  "jose",
  "fin",
  "\u{fb01}n",
  "kim",
  "\u{212a}im",
  "\u{ff4b}im",
  "ipek",
  "İpek",
  "i\u{307}pek",
  "σας",
  "σασ",
  "coco",
  "\u{441}\u{43e}\u{441}\u{43e}",
  "a b",
  "a%20b",
  "@ann",
  "ann@",
  "ann@example.com",
]

test "whoever can sign up can be enrolled, and their name means them on every route"
    with scenarios {
  with_server(() => {
    class = new_class()
    _ = class.add("mate", "student")
    var joined = 0
    for name in close_names {
      login = json.object().put("name", name).put("password", "a long secret").finish()
      signed_up = anonymous().post("/join", login)
      if signed_up.status() is 400 | 409 { continue }
      joined += 1

      (student, in_path) = (as_user("student{joined}").with_login(signed_up), name.percent_encode())
      expect give_role(class.admin, class.course, in_path, "student").status() == 200
      expect class.hand_in(student, "By {name}").status() == 201
      expect class.screener.get("{class.assignment}/submissions/{in_path}").text_at("text")
        == "By {name}"
      expect class.set_teams([[name, "mate"]]).status() == 204
      expect class.screener.get("{class.assignment}/teams").text_at("teams.0.0")
        == signed_up.text_at("name")
      expect class.admin.delete("{class.course}/people/{in_path}").status() == 204
      expect class.hand_in(student, "More").status() == 403
    }

    expect joined == 19
  })
}
