// The register, and which attempt counts in it.
import server/scenarios { power_loss, start, wait }
import ../classroom { Class, new_class, rows_in }
import ../client {
  column, expect_it_stays, extend, log_in, new_year, send_file, set_app, set_deadline, sign_up,
  submit,
}
import ../main { with_server }
import ../samples { app_with, written }

test "the register has a row for each student, with the attempt that counts" with scenarios {
  with_server(() => {
    class = new_class()
    Class { app, teacher, mentor, omar, lina, hala } = class
    set_deadline(teacher, app, "2099-01-01T23:00:00+03:00")
    (_, b, _) = (class.hand_in(omar, "A"), class.hand_in(omar, "B"), class.list(omar, "C"))
    expect submit(lina, app, written(["a/app.py", "b/app.py"])).text_at("status") == "choose_root"
    untouched = class.hand_in(hala, "# TODO")
    _ = submit(mentor, set_app(teacher), app_with("for another assignment"))

    all = mentor.get("{app}/register")
    expect rows_in(all).map(row => "{row.student} {row.state} {row.attempts}")
      == ["hala on_time 1", "lina unfinished 1", "omar on_time 3", "sami nothing 0"]
    expect class.counted("hala") == ("on_time", untouched, false)
      and all.int_at("students.0.project.changed") == 0
    expect all.json_at("students.1")
      == `{"student":"lina","due":"2099-01-01T20:00:00.000Z","attempts":1,"state":"unfinished"}`
    expect class.counted("omar") == ("on_time", b, true)
      and all.int_at("students.2.project.changed") == 1
    expect all.json_at("students.2.project") == omar.get(b).json_at("project")
    expect all.text_at("students.2.handed_in_at")
      == omar.get("{app}/submissions").text_at("submissions.1.handed_in_at")
    expect teacher.get("{app}/register").body == all.body

    first = mentor.get("{app}/register?limit=3")
    second = mentor.get("{app}/register?limit=3&from={first.text_at("next")}")
    expect column(first, "students", "student") == ["hala", "lina", "omar"]
    expect column(second, "students", "student") == ["sami"] and not second.contains("next")

    _ = class.list(mentor, "M")
    expect column(mentor.get("{app}/register"), "students", "student")
      == ["hala", "lina", "nour", "omar", "sami"]
    expect mentor.get("/assignments/none/register").status() == 404
  })
}

test "the register is paged in code point order, whatever the names" with scenarios {
  with_server(() => {
    teacher = log_in("rania")
    address = "{set_app(teacher)}/register?limit=1"
    names: List<Text> = [
      "Zaid",
      "a",
      "a b",
      "a#b",
      "a%62",
      "a&b",
      "a+b",
      "É",
      "عمر",
      "\u{fa0e}",
      "😀",
    ]
    for name in reverse names { _ = sign_up(name.percent_encode()) }

    var page = teacher.get("{address}&from=abcd"), seen = column(page, "students", "student")
    _ = sign_up("Adam")  // He joins behind the cursor, which mustn't repeat a row.
    power_loss()
    start([])
    while page.contains(`"next"`) {
      page = teacher.get("{address}&from={page.text_at("next")}")
      seen.append(column(page, "students", "student"))
    }

    expect seen == names
  })
}

test "a late attempt doesn't displace one that was on time, until an extension covers it"
    with scenarios {
  with_server(() => {
    class = new_class()
    Class { app, teacher, omar, .. } = class
    a = class.hand_in(omar, "A")
    set_deadline(teacher, app, class.newest_line("started_at"))
    wait(1s)
    b = class.list(omar, "B")
    expect send_file(omar, b, "B").body == `{"status":"handed_in","late":true,"remaining":0}`
    expect class.counted("omar") == ("on_time", a, true)
    expect_it_stays(omar, a)

    extend(teacher, app, "omar", new_year(2099))
    expect class.counted("omar") == ("on_time", b, false)
    expect omar.delete(b).status() == 204
    expect class.counted("omar") == ("on_time", a, false)
  })
}

test "the attempt that was listed last counts, whichever finished last" with scenarios {
  with_server(() => {
    class = new_class()
    Class { omar, lina, .. } = class
    (a, b) = (class.list(omar, "A"), class.list(omar, "B"))
    _ = send_file(omar, b, "B")
    wait(1s)
    expect send_file(omar, a, "A").text_at("status") == "handed_in"
    expect class.counted("omar") == ("on_time", b, false)

    (first, second) = (class.list(lina, "L"), class.list(lina, "L"))
    _ = send_file(lina, first, "L")
    expect class.counted("lina") == ("on_time", second, false)
  })
}

test "with nothing on time, the newest late attempt counts" with scenarios {
  with_server(() => {
    class = new_class()
    Class { app, teacher, omar, lina, .. } = class
    set_deadline(teacher, app, new_year(2020))
    (a, b) = (class.hand_in(omar, "A"), class.hand_in(omar, "B"))
    expect class.counted("omar") == ("late", b, false)
    expect_it_stays(omar, b)
    expect omar.delete(a).status() == 204

    listed = class.list(lina, "L")
    expect class.row("lina").state == "unfinished"
    expect lina.delete(listed).status() == 204
    expect class.row("lina").state == "nothing"
  })
}
