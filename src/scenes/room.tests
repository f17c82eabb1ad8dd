// Which attempts a new listing withdraws, where an assignment has `keep_attempts`.
import tasks
import server/scenarios { power_loss, start, wait }
import ../classroom { Class, new_class, ShownRow }
import ../client {
  address_of, bad_path_in, choose, column, extend, hand_in, in_half_an_hour, log_in, new_year,
  post_assignment_with, send_file, send_needed, set_app, set_deadline, sign_up, submit, unzip,
}
import ../main { with_server }
import ../samples { app_with, Folder, inside, written }

test "keep_attempts is a whole number from 1 to 100, and is shown if it was set" with scenarios {
  with_server(() => {
    (teacher, omar) = (log_in("rania"), sign_up("omar"))
    for bad in ["0", "101", "-1", "1.5", "null", `"2"`, "true"] {
      refusal = post_assignment_with(teacher, `"keep_attempts":` + bad)
      expect refusal.status() == 400 and refusal.text_at("field") == "keep_attempts"
    }

    expect omar.get("/assignments").int_at("assignments.size") == 0
    for reply in [omar.get(set_app(teacher)), omar.get("/assignments")] {
      expect reply.status() == 200 and not reply.contains("keep_attempts")
    }

    for keep in [1, 100] {
      made = post_assignment_with(teacher, `"keep_attempts":` + "{keep}")
      app = "/assignments/{made.text_at("id")}"
      set_deadline(teacher, app, new_year(2099))
      for reply in [made, omar.get(app)] { expect reply.int_at("keep_attempts") == keep }
      expect omar.get("/assignments").int_at("assignments.0.keep_attempts") == keep
    }
  })
}

test "without keep_attempts, every attempt stays" with scenarios {
  with_server(() => {
    class = new_class()
    handed_in = ["A", "B", "C"].map(text => class.hand_in(class.omar, text))
    expect class.kept(class.omar) == handed_in.reversed()
  })
}

test "a new listing withdraws the oldest attempt past keep_attempts" with scenarios {
  with_server(() => {
    class = new_class(keep_attempts: 2)
    Class { omar, mentor, .. } = class
    (a, b, c) = (class.hand_in(omar, "A"), class.hand_in(omar, "B"), class.hand_in(omar, "C"))
    for _ in 0..2 {
      for reader in [omar, mentor] {
        expect class.kept(reader) == [c, b]
        for part in ["", "/report", "/project.zip"] { expect reader.get(a + part).status() == 404 }
      }

      expect class.counted("omar") == ("on_time", c, false) and class.row("omar").attempts == 2
      power_loss()
      start([])
    }

    d = class.hand_in(omar, "D")
    expect class.kept(omar) == [d, c]
  })
}

test "attempts in every status add to the number, and make room" with scenarios {
  with_server(() => {
    class = new_class(keep_attempts: 2)
    Class { app, omar, .. } = class
    (a, asked) = (class.list(omar, "A"), submit(omar, app, written(["notes.txt"])))
    expect asked.text_at("status") == "choose_root"

    c = class.list(omar, "C")
    expect class.kept(omar) == [c, address_of(asked)] and send_file(omar, a, "A").status() == 404

    d = class.list(omar, "D")
    expect class.kept(omar) == [d, c]
    expect class.row("omar") == ShownRow { student: "omar", attempts: 2, state: "unfinished" }

    e = address_of(submit(omar, app, written(["notes.txt"])))
    expect class.kept(omar) == [e, d]
  })
}

test "the attempt that was listed first makes room, whichever finished first" with scenarios {
  with_server(() => {
    class = new_class(keep_attempts: 2)
    omar = class.omar
    (a, b) = (class.list(omar, "A"), class.list(omar, "B"))
    for (address, text) in [(b, "B"), (a, "A")] {
      wait(1s)
      expect send_file(omar, address, text).text_at("status") == "handed_in"
    }

    c = class.list(omar, "C")
    expect class.kept(omar) == [c, b] and class.counted("omar") == ("on_time", b, true)
  })
}

test "a project reuses the files of the attempt that makes room for it" with scenarios {
  with_server(() => {
    class = new_class(keep_attempts: 2)
    Class { app, omar, .. } = class
    picture = written(["pic.png"])
    (a, _) = (hand_in(omar, app, app_with("A") + picture), class.hand_in(omar, "B"))
    folder = app_with("C") + picture
    asking = submit(omar, app, folder)
    expect omar.get(a).status() == 404 and column(asking, "needed", "path") == ["app.py"]

    send_needed(omar, asking, folder)
    for _ in 0..2 {
      wait(1m)  // for the sweep
      expect unzip(omar.get("{address_of(asking)}/project.zip")) == folder
      power_loss()
      start([])
    }
  })
}

test "a listing that's asked for its root makes room before it can reuse any files" with scenarios {
  with_server(() => {
    Class { app, omar, .. } = new_class(keep_attempts: 1)
    folder = app_with("A") + [("pic.png", "a picture")]
    a = address_of(submit(omar, app, folder))
    expect send_file(omar, a, "a picture").int_at("remaining") == 1

    has_twin = each(true, false)
    twin: Folder = if has_twin { inside("b/", folder) } else { [] }
    reply = submit(omar, app, inside("a/", folder) + twin)
    expect omar.get(a).status() == 404
    if has_twin {
      expect reply.text_at("status") == "choose_root"
      expect column(choose(omar, address_of(reply), "a/"), "needed", "path")
        == ["app.py", "pic.png"]
    } else {
      expect column(reply, "needed", "path") == ["app.py"]
    }
  })
}

test "only a member's own new listing makes room, and only at its assignment" with scenarios {
  with_server(() => {
    class = new_class(keep_attempts: 2)
    Class { app, teacher, mentor, omar, lina, .. } = class
    linas = class.hand_in(lina, "L")
    elsewhere = hand_in(omar, set_app(teacher, keep_attempts: 2), app_with("E"))
    (a, b) = (class.hand_in(omar, "A"), class.hand_in(omar, "B"))
    expect bad_path_in(submit(omar, app, written(["app.py", "C:/a.js"]))) == "C:/a.js"
    expect class.kept(omar) == [b, a]

    keyed = omar.with_header("idempotency-key", "k")
    c = class.list(keyed, "C")
    expect class.list(keyed, "C") == c and class.kept(mentor) == [c, b, linas]
    expect unzip(lina.get("{linas}/project.zip")) == app_with("L")
    expect unzip(omar.get("{elsewhere}/project.zip")) == app_with("E")

    // Nor does a repeat bring back a listing that has since made room.
    (d, e) = (class.hand_in(omar, "D"), class.hand_in(omar, "E"))
    expect submit(keyed, app, app_with("C")).status() == 404 and class.kept(omar) == [e, d]
  })
}

test "whatever fails, a listing is saved with its room made, or neither happens" with scenarios {
  set_time_limit(120s)
  with_server(() => {
    class = new_class(keep_attempts: 2)
    Class { app, omar, .. } = class
    picture = written(["pic.png"])
    (a, b) = (hand_in(omar, app, app_with("A") + picture), class.hand_in(omar, "B"))
    (keyed, folder) = (omar.with_header("idempotency-key", "k"), app_with("C") + picture)
    first = simulate(() => submit(keyed, app, folder))

    after_first = class.kept(omar)
    asking = submit(keyed, app, folder)
    c = address_of(asking)
    expect after_first == [c, b] or (after_first == [b, a] and first.end is not :status(201))
    expect class.kept(omar) == [c, b] and column(asking, "needed", "path") == ["app.py"]

    send_needed(omar, asking, folder)
    wait(1m)  // for the sweep
    expect unzip(omar.get("{c}/project.zip")) == folder
    expect unzip(omar.get("{b}/project.zip")) == app_with("B")
  })
}

test "listings that race each other and an upload leave keep_attempts, and lose no finished work"
    with scenarios {
  set_time_limit(120s)
  with_server(() => {
    class = new_class(keep_attempts: 2)
    Class { app, omar, lina, .. } = class
    (a, b) = (class.hand_in(omar, "A"), class.list(omar, "B"))
    replies = simulate(only: [], () => tasks.map_index(4, at => match at {
      0 => send_file(omar, b, "B")
      1 => submit(lina, app, app_with("L"))
      else => submit(omar, app, app_with("{at}"))
    }))

    expect replies.map(reply => reply.status()) is [200 | 404, 201, 201, 201]
    (counted, text) = if replies[0].status() == 200 { (b, "B") } else { (a, "A") }
    expect class.kept(omar) == [max(address_of(replies[2]), address_of(replies[3])), counted]
    expect class.kept(lina) == [address_of(replies[1])]
    expect unzip(omar.get("{counted}/project.zip")) == app_with(text)
  })
}

test "unfinished listings never push out the attempt that counts" with scenarios {
  with_server(() => {
    class = new_class(keep_attempts: 2)
    Class { app, teacher, omar, .. } = class
    (year, outcome) = each((none, "on_time"), (some(2099), "on_time"), (some(2020), "late"))
    if year is some(due) { set_deadline(teacher, app, new_year(due)) }

    a = class.hand_in(omar, "A")
    for text in ["B", "C", "D"] {
      newest = class.list(omar, text)
      expect class.kept(omar) == [newest, a] and class.counted("omar") == (outcome, a, true)
    }

    expect unzip(omar.get("{a}/project.zip")) == app_with("A")
  })
}

test "late attempts never push out the one that was on time, until an extension covers them"
    with scenarios {
  with_server(() => {
    class = new_class(keep_attempts: each(1, 2))
    Class { app, teacher, omar, .. } = class
    a = class.hand_in(omar, "A")
    set_deadline(teacher, app, class.newest_line("started_at"))
    wait(1s)
    for text in ["B", "C", "# TODO"] {
      newest = class.hand_in(omar, text)
      expect class.kept(omar) == [newest, a] and class.counted("omar") == ("on_time", a, true)
    }

    extend(teacher, app, "omar", new_year(2099))
    (late, newest) = (class.kept(omar)[0], class.list(omar, "D"))
    expect class.kept(omar) == [newest, late]
  })
}

test "with keep_attempts of 1, an attempt stays until a listing finds that it no longer counts"
    with scenarios {
  with_server(() => {
    class = new_class(keep_attempts: 1)
    Class { app, teacher, omar, .. } = class
    set_deadline(teacher, app, new_year(each(2020, 2099)))
    (a, b) = (class.hand_in(omar, "A"), class.hand_in(omar, "B"))
    expect class.kept(omar) == [b, a]

    // This needs no upload, so it counts at once, but B counted when it was sent.
    again = class.list(omar, "A")
    wait(1m)  // for the sweep
    expect class.kept(omar) == [again, b]
    expect unzip(omar.get("{again}/project.zip")) == app_with("A")
  })
}

test "a listing that counts at once leaves the attempt that counted before it" with scenarios {
  with_server(() => {
    class = new_class(keep_attempts: 1)
    Class { app, teacher, omar, .. } = class
    outcome = each("on_time", "late")
    if outcome == "late" { set_deadline(teacher, app, new_year(2020)) }

    (a, b) = (class.hand_in(omar, "A"), class.list(omar, "# TODO"))
    expect class.counted("omar") == (outcome, b, false) and class.row("omar").attempts == 2
    wait(1m)  // for any sweep
    expect unzip(omar.get("{a}/project.zip")) == app_with("A")

    c = class.list(omar, "C")
    expect class.kept(omar) == [c, b]
  })
}

test "withdrawing a starter that was listed by mistake makes the work count again" with scenarios {
  with_server(() => {
    class = new_class(keep_attempts: 1)
    (a, b) = (class.hand_in(class.omar, "A"), class.list(class.omar, "# TODO"))
    expect class.omar.delete(b).status() == 204
    expect class.kept(class.omar) == [a] and class.counted("omar") == ("on_time", a, false)
  })
}

test "a retry during the grace leaves the listing that can still finish on time" with scenarios {
  with_server(() => {
    class = new_class(keep_attempts: 2)
    Class { app, teacher, omar, .. } = class
    set_deadline(teacher, app, in_half_an_hour)
    (a, b) = (class.hand_in(omar, "A"), class.list(omar, "B"))
    wait(31m)
    c = class.list(omar, "B")
    expect class.kept(omar) == [c, b, a]

    expect send_file(omar, c, "B").status() == 200
    for _ in 0..2 {
      expect class.counted("omar") == ("on_time", b, true) and class.row("omar").attempts == 3
      power_loss()
      start([])
    }

    d = class.list(omar, "D")
    expect class.kept(omar) == [d, b]
  })
}

test "retries that race each other and the upload in the grace leave the work on time"
    with scenarios {
  set_time_limit(120s)
  with_server(() => {
    class = new_class(keep_attempts: 1)
    Class { app, teacher, omar, .. } = class
    set_deadline(teacher, app, in_half_an_hour)
    a = class.list(omar, "A")
    wait(31m)
    replies = simulate(only: [], () => tasks.map_index(3, at => {
      if at == 2 { send_file(omar, a, "A") } else { submit(omar, app, app_with("A")) }
    }))

    expect replies.map(reply => reply.status()) == [201, 201, 200]
    expect class.kept(omar) == [max(address_of(replies[0]), address_of(replies[1])), a]
    expect class.counted("omar") == ("on_time", a, true)
  })
}

test "an open question outlasts listings in the grace of its member's own deadline" with scenarios {
  with_server(() => {
    class = new_class(keep_attempts: 1)
    Class { app, teacher, lina, .. } = class
    has_extension = each(false, true)
    set_deadline(teacher, app, if has_extension { "2027-02-22T09:30:00Z" } else { in_half_an_hour })
    if has_extension { extend(teacher, app, "lina", in_half_an_hour) }

    twins = written(["a/app.py", "b/app.py"])
    (a, b) = (class.list(lina, "A"), address_of(submit(lina, app, twins)))
    expect lina.get(a).status() == 404 and lina.get(b).text_at("status") == "choose_root"

    wait(31m)
    (_, d) = (class.list(lina, "C"), class.list(lina, "D"))
    expect class.kept(lina) == [d, b]

    send_needed(lina, choose(lina, b, "a"), twins)
    expect class.counted("lina") == ("on_time", b, true)
  })
}

test "once the grace is over, an unfinished attempt makes room" with scenarios {
  with_server(() => {
    class = new_class(keep_attempts: 2)
    Class { app, teacher, omar, .. } = class
    set_deadline(teacher, app, in_half_an_hour, 0)
    (a, _) = (class.hand_in(omar, "A"), class.list(omar, "B"))
    wait(31m)
    c = class.list(omar, "B")
    expect class.kept(omar) == [c, a]
  })
}
