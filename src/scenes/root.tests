// Finding the project in a listing, and asking the student when that's in doubt.
import tasks
import server/scenarios { power_loss, Reply, start, TestClient }
import ../client {
  address_of, choose, column, log_in, send_needed, set_app, set_assignment, set_built_site,
  set_quiz, set_repository, sign_up, submit, unzip,
}
import ../main { with_server }
import ../samples { diary, filler, Folder, inside, messy, quiz_work, two_tries, without, written }

// Returns each choice's root, its matching files and whether it has work.
fn choices_in(asked: Reply) -> List<(Text, Int, Bool)> {
  expect asked.text_at("status") == "choose_root"
  List.filled_by(
    asked.int_at("choices.size"),
    at => (
      asked.text_at("choices.{at}.root"),
      asked.int_at("choices.{at}.matching_files"),
      asked.json_at("choices.{at}.has_work") == "true",
    ),
  )
}

test "a question says why it's asked, until it's answered" with scenarios {
  with_server(() => {
    (app, omar) = (set_app(log_in("rania")), sign_up("omar"))
    for (folder, why) in [
      (written(["notes.txt"]), "no_match"),
      (written(["a/app.py", "b/app.py"]), "several_match"),
      (written(["venv/a/app.py", "venv/b/app.py"]), "several_match"),
      (written(["tmp/hw/app.py"]), "ignored_folder"),
      (written(["mine/main.py"]) + [("tmp/app.py", "# TODO")], "ignored_folder"),
      (written(["mine/main.py"]) + [("starter/app.py", "# TODO")], "no_work"),
    ] {
      asked = submit(omar, app, folder)
      expect asked.text_at("why") == why
      expect not choose(omar, address_of(asked), "").contains(`"why"`)
    }
  })
}

test "when two roots fit equally well, the student chooses one" with scenarios {
  with_server(() => {
    (teacher, omar) = (log_in("rania"), sign_up("omar"))
    asked = submit(omar, set_quiz(teacher), two_tries)
    expect asked.text_at("status") == "choose_root" and asked.int_at("needed.size") == 0
    expect column(asked, "choices", "root") == ["a/", "b/"]

    address = address_of(asked)
    expect choose(omar, address, "c").text_at("error") == "no_such_root"
    expect choose(omar, address, "a/README.md").text_at("error") == "no_such_root"
    expect choose(omar, address, "/").text_at("error") == "bad_path"
    expect choose(teacher, address, "a").status() == 404

    chosen = choose(omar, address, "b")
    expect chosen.text_at("project.root") == "b/"
    expect column(chosen, "needed", "path").has("extra.js")
    expect choose(omar, address, "b/").body == chosen.body
    expect choose(omar, address, "a/").text_at("error") == "root_is_chosen"
  })
}

test "when two roots are chosen at once, only one is taken" with scenarios {
  with_server(() => {
    omar = sign_up("omar")
    address = address_of(submit(omar, set_quiz(log_in("rania")), two_tries))
    replies =
      simulate(only: [], () => tasks.map_index(2, at => choose(omar, address, ["a", "b"][at])))
    expect replies.map(reply => reply.status()).sorted() == [200, 409]
    expect replies.any(reply => reply.body == omar.get(address).body)
  })
}

test "a student can name a root that the search didn't find" with scenarios {
  with_server(() => {
    (quiz, omar) = (set_quiz(log_in("rania")), sign_up("omar"))
    asked = submit(omar, quiz, [("mine/quiz.py", "my own way")])
    expect asked.text_at("status") == "choose_root" and asked.int_at("choices.size") == 0
    expect column(choose(omar, address_of(asked), "mine"), "needed", "path") == ["quiz.py"]

    expect submit(omar, quiz, messy, root: "").text_at("project.root") == ""
  })
}

// A second assignment, whose six files make room for spare copies that fit more or less well.
const site: Folder = [
  ("README.md", "Build a site."),
  ("index.html", "<main></main>"),
  ("logo.svg", "<svg/>"),
  ("package.json", `{"name":"site"}`),
  ("src/app.js", "// TODO"),
  ("src/style.css", "/* TODO */"),
]

fn set_site(teacher: TestClient) -> Text {
  set_assignment(teacher, site, ["src/app.js"], ["node_modules/"])
}

const site_try: Folder = without(site, "src/app.js") + [("src/app.js", "first_try()")]

const site_work: Folder =
  without(without(site, "logo.svg"), "src/app.js") + [("src/app.js", "done()")]

const other_site: Folder = [("README.md", "Other."), ("index.html", "<p>"), ("package.json", "[]")]

test "a starter whose packages were installed isn't taken in place of the work" with scenarios {
  with_server(() => {
    (teacher, omar) = (log_in("rania"), sign_up("omar"))
    folder =
      inside("starter/", site + [("package-lock.json", "locked")]) + inside("mine/", site_work)
    asked = submit(omar, set_site(teacher), folder)
    expect choices_in(asked) == [("mine/", 5, true), ("starter/", 6, true)]

    chosen = choose(omar, address_of(asked), "mine/")
    expect column(chosen, "needed", "path") == ["src/app.js"]
    send_needed(omar, chosen, folder)
    expect unzip(teacher.get("{address_of(asked)}/project.zip")) == site_work.sorted()
  })
}

test "an earlier try isn't taken in place of the work" with scenarios {
  with_server(() => {
    folder = inside("try1/", site_try) + inside("final/", site_work)
    asked = submit(sign_up("omar"), set_site(log_in("rania")), folder)
    expect choices_in(asked) == [("final/", 5, true), ("try1/", 6, true)]
  })
}

test "a folder with work is offered at half of the best fit, and not below" with scenarios {
  with_server(() => {
    assignment = set_site(log_in("rania"))
    folder = inside("try1/", site_try) + inside("other/", other_site)
    expect choices_in(submit(sign_up("omar"), assignment, folder))
      == [("other/", 3, true), ("try1/", 6, true)]

    taken = submit(sign_up("huda"), assignment, without(folder, "other/package.json"))
    expect taken.text_at("status") == "uploading" and taken.text_at("project.root") == "try1/"
  })
}

test "a package or an untouched spare that fits less well raises no question" with scenarios {
  with_server(() => {
    spare = site.filter(file => not file.0.starts_with("src/"))
    beside = each(inside("mine/node_modules/p/", other_site), inside("spare/", spare))
    taken = submit(sign_up("omar"), set_site(log_in("rania")), inside("mine/", site_work) + beside)
    expect taken.text_at("status") == "uploading" and taken.text_at("project.root") == "mine/"
  })
}

const from_scratch: Folder = inside("starter/", site) + [("mine/main.js", "my own way")]

test "an untouched starter isn't handed in unasked while files are listed outside it"
    with scenarios {
  with_server(() => {
    omar = sign_up("omar")
    asked = submit(omar, set_site(log_in("rania")), from_scratch)
    expect choices_in(asked) == [("starter/", 6, false)]

    root = each("mine/", "starter/")
    chosen = choose(omar, address_of(asked), root)
    expect chosen.text_at("project.root") == root
    if root == "mine/" {
      expect column(chosen, "needed", "path") == ["main.js"]
      expect chosen.json_at("project.missing_required") == `["src/app.js"]`
    } else {
      expect chosen.text_at("status") == "handed_in"
    }
  })
}

test "an untouched starter is handed in if it's all that's listed, or if it's named"
    with scenarios {
  with_server(() => {
    assignment = set_site(log_in("rania"))
    alone = submit(sign_up("omar"), assignment, inside("starter/", site))
    named = submit(sign_up("huda"), assignment, from_scratch, root: "starter")
    for reply in [alone, named] {
      expect reply.text_at("status") == "handed_in" and reply.text_at("project.root") == "starter/"
    }
  })
}

test "a freshly cloned starter has no work" with scenarios {
  with_server(() => {
    folder = written(["starter/.git/config", "mine/main.py"]) + [("starter/app.py", "# TODO")]
    asked = submit(sign_up("omar"), set_app(log_in("rania")), folder)
    expect choices_in(asked) == [("starter/", 1, false)] and asked.text_at("why") == "no_work"
  })
}

const flask = "hw/venv/lib/site-packages/flask/"

test "a package isn't taken unasked, even if it's the only folder on offer" with scenarios {
  with_server(() => {
    omar = sign_up("omar")
    asked = submit(omar, set_app(log_in("rania")), written(["hw/App.py", "{flask}app.py"]))
    expect choices_in(asked) == [(flask, 1, true)] and asked.int_at("needed.size") == 0
    expect asked.text_at("why") == "ignored_folder"

    power_loss()
    start([])
    expect omar.get(address_of(asked)).body == asked.body

    chosen = choose(omar, address_of(asked), "hw/")
    expect column(chosen, "needed", "path") == ["App.py"]
    expect chosen.json_at("project.missing_required") == `["app.py"]`
  })
}

test "a student who works in an ignored folder chooses it, or names it" with scenarios {
  with_server(() => {
    (app, omar) = (set_app(log_in("rania")), sign_up("omar"))
    folder = written(["tmp/hw/app.py"])
    asked = submit(omar, app, folder)
    expect choices_in(asked) == [("tmp/hw/", 1, true)]

    named = submit(omar, app, folder, root: "tmp/hw/")
    for reply in [named, choose(omar, address_of(asked), "tmp/hw/")] {
      expect reply.text_at("status") == "uploading"
        and column(reply, "needed", "path") == ["app.py"]
    }
  })
}

test "a package inside the project raises no question" with scenarios {
  with_server(() => {
    folder = written(["hw/app.py", "hw/venv/flask/app.py"])
    expect submit(sign_up("omar"), set_app(log_in("rania")), folder).text_at("project.root")
      == "hw/"
  })
}

test "another repository isn't taken for sharing the kit's .git" with scenarios {
  with_server(() => {
    taken = submit(sign_up("omar"), set_repository(log_in("rania")), quiz_work + diary)
    expect taken.text_at("project.root") == "quiz/"
    expect column(taken, "needed", "path") == ["app.py"]
    expect taken.int_at("project.changed") == 1 and taken.int_at("project.unchanged") == 2
  })
}

test "last week's project isn't taken for sharing the kit's ignored packages" with scenarios {
  with_server(() => {
    (omar, page, packages) = (sign_up("omar"), written(["index.html"]), filler("node_modules/"))
    given = page + [("week2.js", "// TODO")] + packages
    assignment = set_assignment(log_in("rania"), given, [], ["node_modules/"])
    week1 = inside("week1/", written(["week1.js"]) + packages)
    taken = submit(omar, assignment, week1 + inside("week2/", written(["week2.js"]) + page))
    expect taken.text_at("project.root") == "week2/"
    expect column(taken, "needed", "path") == ["week2.js"]

    asked = submit(omar, assignment, week1)
    expect choices_in(asked).is_empty() and asked.text_at("why") == "no_match"
  })
}

test "a starter file in an ignored folder only matches if it's required or taken back"
    with scenarios {
  with_server(() => {
    (teacher, omar) = (log_in("rania"), sign_up("omar"))
    work = written(["README.md", "dist/x.js"]) + [("dist/app.js", "edited")]
    twins = inside("a/", work) + inside("b/", work)
    expect choices_in(submit(omar, set_built_site(teacher, ["dist/"]), twins))
      == [("a/", 2, true), ("b/", 2, true)]
    expect choices_in(submit(omar, set_built_site(teacher, ["dist/*", "!dist/x.js"]), twins))
      == [("a/", 3, true), ("b/", 3, true)]
  })
}
