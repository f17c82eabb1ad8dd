// How much a student may store, and how making room bears on that.
import tasks
import server/scenarios { Reply, TestClient, wait }
import ../classroom { Class, new_class }
import ../client {
  address_of, choose, in_half_an_hour, listed, log_in, set_app, set_deadline, set_quiz, sign_up,
  submit, submit_files, unzip,
}
import ../listing { File }
import ../main { with_server }
import ../samples { app_with, starter, two_tries }

test "a student has at most 500 submissions" with scenarios {
  set_time_limit(120s)
  with_server(() => {
    (quiz, omar) = (set_quiz(log_in("rania")), sign_up("omar"))
    for _ in 0..500 { expect submit(omar, quiz, starter).status() == 201 }
    expect submit(omar, quiz, starter).text_at("error") == "over_quota"
  })
}

// Seven files of 32 MiB in this folder, all made from this text. Four such projects fit in a quota.
fn films(folder: Str, text: Str) -> List<File> {
  List.filled_by(7, at => File { ..samples.file("{folder}{at}", "{text}{at}"), size: 32 << 20 })
}

test "a student who is over their quota is refused before any upload" with scenarios {
  with_server(() => {
    (quiz, omar) = (set_quiz(log_in("rania")), sign_up("omar"))
    heavy = listed(two_tries) + films("a/", "") + films("b/", "")
    replies = tasks.map_index(5, _ => submit_files(omar, quiz, heavy, root: "a"))
    expect replies.map(reply => reply.status()).sorted() == [201, 201, 201, 201, 403]
    expect submit_files(sign_up("huda"), quiz, heavy, root: "a").status() == 201

    undecided = address_of(submit_files(omar, quiz, heavy))
    expect choose(omar, undecided, "b").text_at("error") == "over_quota"
    accepted = replies.first_where(reply => reply.status() == 201) else panic("four were accepted")
    expect omar.delete(address_of(accepted)).status() == 204
    expect choose(omar, undecided, "b").status() == 200
  })
}

fn list_films(student: TestClient, assignment: Str, text: Str) -> Reply {
  submit_files(student, assignment, listed(app_with(text)) + films("", text))
}

test "the quota is checked once room has been made" with scenarios {
  with_server(() => {
    class = new_class(keep_attempts: 4)
    Class { app, teacher, omar, lina, .. } = class
    texts = ["A", "B", "C", "D", "E"]
    omars = texts.map(text => list_films(omar, app, text))
    expect omars.all(reply => reply.status() == 201)
    expect class.kept(omar) == omars[1..].map(reply => address_of(reply)).reversed()

    unlimited = set_app(teacher)
    linas = texts.map(text => list_films(lina, unlimited, text))
    expect linas.map(reply => reply.status()) == [201, 201, 201, 201, 403]
    expect linas[4].text_at("error") == "over_quota"
    expect lina.get("{unlimited}/submissions").int_at("submissions.size") == 4
  })
}

test "a listing that's over the quota even after making room costs no attempt" with scenarios {
  with_server(() => {
    class = new_class(keep_attempts: 2)
    Class { app, teacher, omar, .. } = class
    (a, b) = (class.hand_in(omar, "A"), class.hand_in(omar, "B"))
    unlimited = set_app(teacher)
    for text in ["W", "X", "Y", "Z"] { expect list_films(omar, unlimited, text).status() == 201 }

    expect list_films(omar, app, "C").text_at("error") == "over_quota"
    wait(1m)  // for any sweep
    expect class.kept(omar) == [b, a] and unzip(omar.get("{a}/project.zip")) == app_with("A")
  })
}

test "attempts that stay for the grace take up quota, until their student withdraws one"
    with scenarios {
  with_server(() => {
    class = new_class(keep_attempts: 4)
    Class { app, teacher, omar, .. } = class
    set_deadline(teacher, app, in_half_an_hour)
    for text in ["A", "B", "C", "D"] { expect list_films(omar, app, text).status() == 201 }
    wait(31m)
    expect list_films(omar, app, "E").text_at("error") == "over_quota"

    expect omar.delete(class.kept(omar)[3]).status() == 204
    expect list_films(omar, app, "E").status() == 201
  })
}
