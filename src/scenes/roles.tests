// Giving a member a role.
import server/scenarios
import ../client { hand_in, log_in, set_quiz, sign_up, unzip }
import ../main { with_server }
import ../samples { homework }

test "only a teacher gives roles" with scenarios {
  with_server(() => {
    (teacher, lina, omar) = (log_in("rania"), sign_up("lina"), sign_up("omar"))
    expect omar.put("/members/omar/role", `{"role":"mentor"}`).status() == 403
    expect teacher.put("/members/nobody/role", `{"role":"mentor"}`).status() == 404

    expect teacher.put("/members/lina/role", `{"role":"mentor"}`).status() == 204
    expect lina.put("/members/omar/role", `{"role":"mentor"}`).status() == 403

    expect teacher.put("/members/lina/role", `{"role":"teacher"}`).status() == 204
    expect lina.put("/members/omar/role", `{"role":"mentor"}`).status() == 204
    expect lina.put("/members/rania/role", `{"role":"student"}`).status() == 403
  })
}

test "a member who's named by an email address is given a role, however it's spelled"
    with scenarios {
  with_server(() => {
    (teacher, namesake, sara) = (log_in("rania"), sign_up("sara"), sign_up("sara@school.jo"))
    archive = "{hand_in(sign_up("omar"), set_quiz(teacher), homework)}/project.zip"
    name = each("sara@school.jo", "sara%40school.jo", "SARA@School.jo")
    expect teacher.put("/members/{name}/role", `{"role":"mentor"}`).status() == 204
    expect unzip(sara.get(archive)) == homework and namesake.get(archive).status() == 404
    expect teacher.put("/members/nobody@school.jo/role", `{"role":"mentor"}`).status() == 404

    expect teacher.put("/members/{name}/role", `{"role":"teacher"}`).status() == 204
    for caller in [teacher, sara] {
      expect caller.put("/members/{name}/role", `{"role":"student"}`).status() == 403
    }
  })
}

test "a role reaches a member with any name" with scenarios {
  with_server(() => {
    teacher = log_in("rania")
    work = hand_in(sign_up("omar"), set_quiz(teacher), homework)
    for name in [
      "عمر خالد",
      "Sami",
      "50% + 1?",
      `a\b`,
      "a%2Fb",
      "...",
      "A+b@x.jo",
      "سارة@مدرسة.jo",
    ] {
      member = sign_up(name.percent_encode())
      route = "/members/{name.lower_ascii().percent_encode()}/role"
      expect teacher.put(route, `{"role":"mentor"}`).status() == 204
      expect member.get(work).status() == 200
    }
  })
}
