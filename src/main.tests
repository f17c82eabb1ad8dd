// These tests run the real server on a simulated network, disk and clock.
import tasks
import server/scenarios { power_loss, start, TestClient, wait }
import ./classroom { Class, new_class, ShownRow }
import ./client {
  address_of, bad_path_in, choose, column, expect_it_stays, extend, hand_in, in_half_an_hour,
  log_in, moment_of, new_year, post_assignment_with, send_file, send_needed, set_app,
  set_assignment, set_deadline, set_quiz, sign_up, submit, unzip,
}
import ./listing { Content }
import ./samples { app_with, Folder, inside, written }

pub fn with_server(scene: fn()) {
  scenarios.run(main, settings: ["TEACHER_NAME=rania", "TEACHER_PASSWORD=rania password"], scene)
}

table Place  | root: Str {
  top        | ""
  quiz       | "Desktop/quiz/"
  copy_of_it | "Desktop/quiz (1)/"
}

table Name     | path: Str                 | passes_patterns: Bool {
  readme       | "README.md"               | true
  page         | "index.html"              | true
  app          | "src/app.js"              | true
  old_code     | "src/old.js"              | true
  required_log | "test.log"                | false
  kept_log     | "src/keep.log"            | true
  other_log    | "debug.log"               | false
  package      | "node_modules/a/index.js" | false
}

table Words | text: Str {
  nothing   | ""
  readme    | "Build a quiz."
  todo      | "// TODO"
  done      | "// DONE"
  arabic    | "مرحبا"
}

// What's expected is worked out from the tables above, with none of the server's code.
test "any folder comes back as its kept files below the root, with no needless upload" (
  first: (Place, Name, Words),
  more: List<(Place, Name, Words)>,
) with scenarios {
  set_time_limit(120s)
  picks = Map.of([first] + more, ((place, name, words)) => ((place, name), words))
  folder: Folder = picks.map(((place, name), words) => ("{place.root}{name.path}", copy words.text))
  with_server(() => {
    (teacher, omar) = (log_in("rania"), sign_up("omar"))
    var asking = submit(omar, set_quiz(teacher), folder)
    if asking.text_at("status") == "choose_root" {
      asking = choose(omar, address_of(asking), first.0.root)
    }

    root = asking.text_at("project.root")
    var kept: Folder = []
    for (place, name), words in picks {
      path = "{place.root}{name.path}".strip_prefix(root) else continue
      if name.passes_patterns or samples.required.has(path) { kept.push((path, words.text)) }
    }

    unseen = ["// DONE", "مرحبا"].filter(text => kept.any(file => file.1 == text))
    expect column(asking, "needed", "sha256").sorted()
      == unseen.map(text => copy Content.of(text).sha256).sorted()

    send_needed(omar, asking, folder)
    expect unzip(teacher.get("{address_of(asking)}/project.zip")) == kept.sorted()
  })
}

type Student = omar | huda

// Each kit has one file, so what one assignment never asks for, the other does.
table Course | words: Words {
  first      | :readme
  second     | :todo
}

// A project has an item of `files` for each of these.
const attempt_paths: List<Text> = ["a.js", "b.js", "main.js"]

data Attempt { student: Student, course: Course, files: [Words; 3], is_tied: Bool }

// A number picks one of the submissions that there are by then, or one of its files.
type Pick = Int where 0 <= it < 3

type Action =
  | submit(Attempt)
  | choose(Pick)
  | send(Pick, Pick)
  | send_all(Pick)
  | withdraw(Pick)
  | restart

type Actions = List<Action> where it.size <= 12

// The models' lists are short, so a larger keep_attempts would seldom be reached.
type FewAttempts = Int where 1 <= it <= 3

data Model {
  keep_attempts: Int?,
  attempts: List<(Text, Attempt)> = [],
  sent: Set<(Student, Words)> = Set(),
}

fn Attempt.folder(self) -> Folder {
  List.filled_by(3, at => (attempt_paths[at], copy @files[at].text))
}

fn Attempt.uses(self, words: Words) -> Bool {
  not @is_tied and @files.has(words) and words != :nothing and words != @course.words
}

fn Model.send(edit self, students: [TestClient], at: Int, file: Int) {
  (address, attempt) = @attempts[at]
  words = attempt.files[file]
  reply = send_file(students[Int(attempt.student)], address, words.text)
  if attempt.uses(words) {
    @sent.add((attempt.student, words))
    expect reply.int_at("remaining") == @needed(attempt).size
  } else {
    expect reply.text_at("error") == "not_needed"
  }
}

fn Model.needed(self, attempt: Attempt) -> List<Text> {
  Words.all
    .filter(words => attempt.uses(words) and not @sent.has((attempt.student, words)))
    .map(words => copy Content.of(words.text).sha256)
}

fn Model.withdraw(edit self, at: Int) {
  _ = @attempts.remove(at)
  left = @attempts.map(((_, other)) => other)
  @sent.retain(
    ((student, words)) => left.any(other => other.student == student and other.uses(words))
  )
  wait(1s)  // for the sweep
}

// There's no deadline, so what counted before the new attempt is the last with all of its files.
fn Model.make_room(edit self, new: Attempt) {
  keep = @keep_attempts else return
  own = @attempts.filter(
    ((_, other)) => other.student == new.student and other.course == new.course
  )
  earlier = own[..own.size - 1]
  counted = earlier.find_last_where(((_, other)) => not other.is_tied and @needed(other).is_empty())
  var left = own.size
  for at, older in earlier {
    if left > keep and at != counted {
      @withdraw(@attempts.find(older) else panic("it hasn't been withdrawn yet"))
      left -= 1
    }
  }
}

fn Model.act(edit self, students: [TestClient], courses: [Text], action: Action) {
  count = @attempts.size
  match action {
    :submit(attempt) => {
      twin: Folder = if attempt.is_tied { inside("twin/", attempt.folder()) } else { [] }
      folder = inside("mine/", attempt.folder()) + twin
      reply = submit(students[Int(attempt.student)], courses[Int(attempt.course)], folder)
      @attempts.push((address_of(reply), attempt))
      @make_room(attempt)
    }
    :choose(pick) => if count > 0 {
      (address, attempt) = @attempts[pick % count]
      expect choose(students[Int(attempt.student)], address, "mine").status() == 200
      @attempts[pick % count].1.is_tied = false
    }
    :send(pick, file) => if count > 0 { @send(students, pick % count, file) }
    :send_all(pick) => if count > 0 {
      for file in 0..3 { @send(students, pick % count, file) }
    }
    :withdraw(pick) => if count > 0 {
      (address, attempt) = @attempts[pick % count]
      expect students[Int(attempt.student)].delete(address).status() == 204
      @withdraw(pick % count)
    }
    :restart => {
      power_loss()
      start([])
    }
  }
}

fn Model.compare(self, teacher: TestClient, courses: [Text]) {
  listed = courses.sum(course => teacher.get("{course}/submissions").int_at("submissions.size"))
  expect listed == @attempts.size

  for (address, attempt) in @attempts {
    (shown, needed) = (teacher.get(address), @needed(attempt))
    expect column(shown, "needed", "sha256").sorted() == needed.sorted()

    archive = teacher.get("{address}/project.zip")
    if attempt.is_tied or not needed.is_empty() {
      expect shown.text_at("status") == if attempt.is_tied { "choose_root" } else { "uploading" }
      expect archive.text_at("error") == "not_handed_in"
    } else {
      expect shown.text_at("status") == "handed_in" and unzip(archive) == attempt.folder()
    }
  }
}

fn compare_with_model(keep_attempts: Int?, first: [Attempt], actions: [Action]) {
  with_server(() => {
    (teacher, students) = (log_in("rania"), Student.all.map(student => sign_up(student.name)))
    courses = Course.all.map(
      course => set_assignment(teacher, [("main.js", course.words.text)], [], [], keep_attempts)
    )
    var model = Model { keep_attempts }
    for action in first.map(attempt => Action.submit(attempt)) + actions {
      model.act(students, courses, action)
      model.compare(teacher, courses)
    }
  })
}

test "what's asked for and what's handed in agree with a plain model, after any steps" (
  first: [Attempt; 2],
  actions: Actions,
) with scenarios {
  set_time_limit(120s)
  compare_with_model(none, first, actions)
}

test "what stays and what's asked for agree with a plain model, as listings make room" (
  keep: FewAttempts,
  first: [Attempt; 4],
  actions: Actions,
) with scenarios {
  set_time_limit(120s)

  // These are all in one place, so that room is always made.
  crowded = first.map(attempt => Attempt { ..attempt, student: :omar, course: :first })
  compare_with_model(keep, crowded, actions)
}

// The model below counts in whole minutes, and takes one step in the middle of each.
type Minute = Int where 0 <= it <= 16

type Event =
  | lists(Student)
  | hands_in(Student)
  | lists_starter(Student)
  | finishes(Pick)
  | withdraws(Pick)
  | sets_deadline(due: Minute, grace: Pick)
  | removes_deadline
  | extends(Student, Minute)
  | removes_extension(Student)

type Events = List<Event> where 6 <= it.size <= 15

data Work {
  address: Text,
  student: Student,
  started: Int,
  finished: Int? = none,
  is_starter: Bool = false,
}

// `works` are in the order that they were listed.
data Term {
  keep_attempts: Int?,
  works: List<Work> = [],
  due: Int? = none,
  grace: Int = 0,
  extensions: Map<Student, Int> = Map(),
}

fn clock_time(minute: Int) -> Text { "2027-03-01T09:{(10 + minute).zero_pad(2)}:00.000Z" }

fn Term.due_of(self, student: Student) -> Int? {
  due = try @due
  if @extensions.get(student) is some(extension) and extension > due { extension } else { due }
}

fn Term.state_of(self, work: Work) -> Text {
  finished = work.finished else return "unfinished"
  due = @due_of(work.student) else return "on_time"
  if work.started < due and finished < due + @grace { "on_time" } else { "late" }
}

fn Term.row(self, student: Student) -> ShownRow {
  own = @works.filter(work => work.student == student)
  var row = ShownRow {
    student: student.name,
    due: @due_of(student).map(due => clock_time(due)),
    attempts: own.size,
    state: if own.is_empty() { "nothing" } else { "unfinished" },
  }

  for at, work in own {
    judged = @state_of(work)
    if judged == "on_time" or (judged == "late" and row.state != "on_time") {
      row.state = judged
      row.submission = work.address.trim_prefix("/submissions/")
      row.has_newer = at < own.size - 1
    }
  }

  row
}

fn Term.counts(self, work: Work) -> Bool {
  @row(work.student).submission is some(id) and work.address.ends_with(id)
}

fn Term.is_in_grace(self, work: Work, now: Int) -> Bool {
  due = @due_of(work.student) else return false
  work.finished is none and work.started < due and due <= now < due + @grace
}

// Adds a listing that's yet to be marked as finished, so room is made by what counted before it.
fn Term.list(edit self, new: Work) {
  @works.push(new)
  keep = @keep_attempts else return
  while @row(new.student).attempts > keep {
    oldest = @works.find_where(work => {
      work.student == new.student
        and work != new
        and not @counts(work)
        and not @is_in_grace(work, new.started)
    })

    _ = @works.remove(oldest else return)
  }
}

fn Term.act(edit self, class: Class, students: [TestClient], now: Int, event: Event) {
  count = @works.size
  match event {
    :lists(student) => {
      @list(Work { address: class.list(students[Int(student)], "{now}"), student, started: now })
    }
    :hands_in(student) => {
      address = class.hand_in(students[Int(student)], "{now}")
      @list(Work { address, student, started: now })
      @works[@works.size - 1].finished = now
    }
    :lists_starter(student) => {
      address = class.list(students[Int(student)], "# TODO")
      @list(Work { address, student, started: now, is_starter: true })
      @works[@works.size - 1].finished = now
    }
    :finishes(pick) => if count > 0 {
      edit work = @works[count - 1 - pick % count]
      sent = send_file(students[Int(work.student)], work.address, "{work.started}")
      expect sent.status() == if work.is_starter { 409 } else { 200 }
      if work.finished is none { work.finished = now }
    }
    :withdraws(pick) => if count > 0 {
      work = @works[pick % count]
      if @counts(work) and @due_of(work.student) is some(due) and due <= now {
        expect_it_stays(students[Int(work.student)], work.address)
      } else {
        expect students[Int(work.student)].delete(work.address).status() == 204
        _ = @works.remove(pick % count)
      }
    }
    :sets_deadline(due, grace) => {
      set_deadline(class.teacher, class.app, clock_time(due), grace)
      @due = due
      @grace = grace
    }
    :removes_deadline => {
      expect class.teacher.delete("{class.app}/deadline").status() == 204
      @due = none
    }
    :extends(student, due) => {
      extend(class.teacher, class.app, student.name, clock_time(due))
      @extensions[student] = due
    }
    :removes_extension(student) => {
      expect class.teacher.delete("{class.app}/extensions/{student.name}").status() == 204
      _ = @extensions.swap_remove(student)
    }
  }
}

fn compare_with_term(keep_attempts: Int?, events: [Event]) {
  with_server(() => {
    class = new_class(keep_attempts)
    students = [class.omar, sign_up("huda")]

    // Hala's listing tells us the server's time.
    halas: List<Text> = [class.list(class.hala, "H")]
    wait(moment_of(clock_time(0)) + 30s - moment_of(class.newest_line("started_at")))

    var term = Term { keep_attempts }
    for now, event in events {
      term.act(class, students, now, event)
      for student in Student.all { expect class.row(student.name) == term.row(student) }
      expect class.kept(class.mentor) == (halas + term.works.map(work => work.address)).reversed()
      scenarios.move_clock(1m)
    }
  })
}

test "the register and withdrawals agree with a plain model, after any steps" (
  due: Minute,
  grace: Pick,
  events: Events,
) with scenarios {
  set_time_limit(120s)
  compare_with_term(none, [Event.sets_deadline(due, grace)] + events)
}

test "the register agrees with a plain model, as listings make room and deadlines change" (
  keep: FewAttempts,
  due: Minute,
  grace: Pick,
  events: Events,
) with scenarios {
  set_time_limit(120s)
  full = List.filled(keep, Event.hands_in(:omar))
  compare_with_term(keep, [Event.sets_deadline(due, grace)] + full + events)
}

test "the register agrees with a plain model, when the deadline finds attempts unfinished" (
  keep: FewAttempts,
  grace: Pick,
  events: Events,
) with scenarios {
  set_time_limit(120s)

  // The last of these is the first thing to happen after the deadline.
  listings = List.filled(keep + 1, Event.lists(:omar))
  compare_with_term(keep, [Event.sets_deadline(keep + 1, grace)] + listings + events)
}

test "keep_attempts is a whole number from 1 to 100, and is shown if it was set" with scenarios {
  with_server(() => {
    (teacher, omar) = (log_in("rania"), sign_up("omar"))
    for bad in ["0", "101", "-1", "1.5", "null", `"2"`, "true"] {
      refusal = post_assignment_with(teacher, `"keep_attempts":` + bad)
      expect refusal.status() == 400 and refusal.text_at("field") == "keep_attempts"
    }

    expect omar.get("/assignments").int_at("assignments.size") == 0
    for reply in [omar.get(set_app(teacher)), omar.get("/assignments")] {
      expect reply.status() == 200 and not reply.contains("keep_attempts")
    }

    for keep in [1, 100] {
      made = post_assignment_with(teacher, `"keep_attempts":` + "{keep}")
      app = "/assignments/{made.text_at("id")}"
      set_deadline(teacher, app, new_year(2099))
      for reply in [made, omar.get(app)] { expect reply.int_at("keep_attempts") == keep }
      expect omar.get("/assignments").int_at("assignments.0.keep_attempts") == keep
    }
  })
}

test "a new listing withdraws the oldest attempt past keep_attempts" with scenarios {
  with_server(() => {
    class = new_class(keep_attempts: 2)
    Class { omar, mentor, .. } = class
    (a, b, c) = (class.hand_in(omar, "A"), class.hand_in(omar, "B"), class.hand_in(omar, "C"))
    for _ in 0..2 {
      for reader in [omar, mentor] {
        expect class.kept(reader) == [c, b]
        for part in ["", "/report", "/project.zip"] { expect reader.get(a + part).status() == 404 }
      }

      expect class.counted("omar") == ("on_time", c, false) and class.row("omar").attempts == 2
      power_loss()
      start([])
    }

    d = class.hand_in(omar, "D")
    expect class.kept(omar) == [d, c]
  })
}

test "without keep_attempts, every attempt stays" with scenarios {
  with_server(() => {
    class = new_class()
    handed_in = ["A", "B", "C"].map(text => class.hand_in(class.omar, text))
    expect class.kept(class.omar) == handed_in.reversed()
  })
}

test "attempts in every status add to the number, and make room" with scenarios {
  with_server(() => {
    class = new_class(keep_attempts: 2)
    Class { app, omar, .. } = class
    (a, asked) = (class.list(omar, "A"), submit(omar, app, written(["notes.txt"])))
    expect asked.text_at("status") == "choose_root"

    c = class.list(omar, "C")
    expect class.kept(omar) == [c, address_of(asked)] and send_file(omar, a, "A").status() == 404

    d = class.list(omar, "D")
    expect class.kept(omar) == [d, c]
    expect class.row("omar") == ShownRow { student: "omar", attempts: 2, state: "unfinished" }

    e = address_of(submit(omar, app, written(["notes.txt"])))
    expect class.kept(omar) == [e, d]
  })
}

test "the attempt that was listed first makes room, whichever finished first" with scenarios {
  with_server(() => {
    class = new_class(keep_attempts: 2)
    omar = class.omar
    (a, b) = (class.list(omar, "A"), class.list(omar, "B"))
    for (address, text) in [(b, "B"), (a, "A")] {
      wait(1s)
      expect send_file(omar, address, text).text_at("status") == "handed_in"
    }

    c = class.list(omar, "C")
    expect class.kept(omar) == [c, b] and class.counted("omar") == ("on_time", b, true)
  })
}

test "a project reuses the files of the attempt that makes room for it" with scenarios {
  with_server(() => {
    class = new_class(keep_attempts: 2)
    Class { app, omar, .. } = class
    picture = written(["pic.png"])
    (a, _) = (hand_in(omar, app, app_with("A") + picture), class.hand_in(omar, "B"))
    folder = app_with("C") + picture
    asking = submit(omar, app, folder)
    expect omar.get(a).status() == 404 and column(asking, "needed", "path") == ["app.py"]

    send_needed(omar, asking, folder)
    for _ in 0..2 {
      wait(1m)  // for the sweep
      expect unzip(omar.get("{address_of(asking)}/project.zip")) == folder
      power_loss()
      start([])
    }
  })
}

test "only a member's own new listing makes room, and only at its assignment" with scenarios {
  with_server(() => {
    class = new_class(keep_attempts: 2)
    Class { app, teacher, mentor, omar, lina, .. } = class
    linas = class.hand_in(lina, "L")
    elsewhere = hand_in(omar, set_app(teacher, keep_attempts: 2), app_with("E"))
    (a, b) = (class.hand_in(omar, "A"), class.hand_in(omar, "B"))
    expect bad_path_in(submit(omar, app, written(["app.py", "C:/a.js"]))) == "C:/a.js"
    expect class.kept(omar) == [b, a]

    keyed = omar.with_header("idempotency-key", "k")
    c = class.list(keyed, "C")
    expect class.list(keyed, "C") == c and class.kept(mentor) == [c, b, linas]
    expect unzip(lina.get("{linas}/project.zip")) == app_with("L")
    expect unzip(omar.get("{elsewhere}/project.zip")) == app_with("E")

    // Nor does a repeat bring back a listing that has since made room.
    (d, e) = (class.hand_in(omar, "D"), class.hand_in(omar, "E"))
    expect submit(keyed, app, app_with("C")).status() == 404 and class.kept(omar) == [e, d]
  })
}

test "unfinished listings never push out the attempt that counts" with scenarios {
  with_server(() => {
    class = new_class(keep_attempts: 2)
    Class { app, teacher, omar, .. } = class
    (year, outcome) = each((none, "on_time"), (some(2099), "on_time"), (some(2020), "late"))
    if year is some(due) { set_deadline(teacher, app, new_year(due)) }

    a = class.hand_in(omar, "A")
    for text in ["B", "C", "D"] {
      newest = class.list(omar, text)
      expect class.kept(omar) == [newest, a] and class.counted("omar") == (outcome, a, true)
    }

    expect unzip(omar.get("{a}/project.zip")) == app_with("A")
  })
}

test "late attempts never push out the one that was on time, until an extension covers them"
    with scenarios {
  with_server(() => {
    class = new_class(keep_attempts: each(1, 2))
    Class { app, teacher, omar, .. } = class
    a = class.hand_in(omar, "A")
    set_deadline(teacher, app, class.newest_line("started_at"))
    wait(1s)
    for text in ["B", "C", "# TODO"] {
      newest = class.hand_in(omar, text)
      expect class.kept(omar) == [newest, a] and class.counted("omar") == ("on_time", a, true)
    }

    extend(teacher, app, "omar", new_year(2099))
    (late, newest) = (class.kept(omar)[0], class.list(omar, "D"))
    expect class.kept(omar) == [newest, late]
  })
}

test "with keep_attempts of 1, an attempt stays until a listing finds that it no longer counts"
    with scenarios {
  with_server(() => {
    class = new_class(keep_attempts: 1)
    Class { app, teacher, omar, .. } = class
    set_deadline(teacher, app, new_year(each(2020, 2099)))
    (a, b) = (class.hand_in(omar, "A"), class.hand_in(omar, "B"))
    expect class.kept(omar) == [b, a]

    // This needs no upload, so it counts at once, but B counted when it was sent.
    again = class.list(omar, "A")
    wait(1m)  // for the sweep
    expect class.kept(omar) == [again, b]
    expect unzip(omar.get("{again}/project.zip")) == app_with("A")
  })
}

test "whatever fails, a listing is saved with its room made, or neither happens" with scenarios {
  set_time_limit(120s)
  with_server(() => {
    class = new_class(keep_attempts: 2)
    Class { app, omar, .. } = class
    picture = written(["pic.png"])
    (a, b) = (hand_in(omar, app, app_with("A") + picture), class.hand_in(omar, "B"))
    (keyed, folder) = (omar.with_header("idempotency-key", "k"), app_with("C") + picture)
    first = simulate(() => submit(keyed, app, folder))

    after_first = class.kept(omar)
    asking = submit(keyed, app, folder)
    c = address_of(asking)
    expect after_first == [c, b] or (after_first == [b, a] and first.end is not :status(201))
    expect class.kept(omar) == [c, b] and column(asking, "needed", "path") == ["app.py"]

    send_needed(omar, asking, folder)
    wait(1m)  // for the sweep
    expect unzip(omar.get("{c}/project.zip")) == folder
    expect unzip(omar.get("{b}/project.zip")) == app_with("B")
  })
}

test "listings that race each other and an upload leave keep_attempts, and lose no finished work"
    with scenarios {
  set_time_limit(120s)
  with_server(() => {
    class = new_class(keep_attempts: 2)
    Class { app, omar, lina, .. } = class
    (a, b) = (class.hand_in(omar, "A"), class.list(omar, "B"))
    replies = simulate(only: [], () => tasks.map_index(4, at => match at {
      0 => send_file(omar, b, "B")
      1 => submit(lina, app, app_with("L"))
      else => submit(omar, app, app_with("{at}"))
    }))

    expect replies.map(reply => reply.status()) is [200 | 404, 201, 201, 201]
    (counted, text) = if replies[0].status() == 200 { (b, "B") } else { (a, "A") }
    expect class.kept(omar) == [max(address_of(replies[2]), address_of(replies[3])), counted]
    expect class.kept(lina) == [address_of(replies[1])]
    expect unzip(omar.get("{counted}/project.zip")) == app_with(text)
  })
}

test "a retry during the grace leaves the listing that can still finish on time" with scenarios {
  with_server(() => {
    class = new_class(keep_attempts: 2)
    Class { app, teacher, omar, .. } = class
    set_deadline(teacher, app, in_half_an_hour)
    (a, b) = (class.hand_in(omar, "A"), class.list(omar, "B"))
    wait(31m)
    c = class.list(omar, "B")
    expect class.kept(omar) == [c, b, a]

    expect send_file(omar, c, "B").status() == 200
    for _ in 0..2 {
      expect class.counted("omar") == ("on_time", b, true) and class.row("omar").attempts == 3
      power_loss()
      start([])
    }

    d = class.list(omar, "D")
    expect class.kept(omar) == [d, b]
  })
}

test "retries that race each other and the upload in the grace leave the work on time"
    with scenarios {
  set_time_limit(120s)
  with_server(() => {
    class = new_class(keep_attempts: 1)
    Class { app, teacher, omar, .. } = class
    set_deadline(teacher, app, in_half_an_hour)
    a = class.list(omar, "A")
    wait(31m)
    replies = simulate(only: [], () => tasks.map_index(3, at => {
      if at == 2 { send_file(omar, a, "A") } else { submit(omar, app, app_with("A")) }
    }))

    expect replies.map(reply => reply.status()) == [201, 201, 200]
    expect class.kept(omar) == [max(address_of(replies[0]), address_of(replies[1])), a]
    expect class.counted("omar") == ("on_time", a, true)
  })
}

test "once the grace is over, an unfinished attempt makes room" with scenarios {
  with_server(() => {
    class = new_class(keep_attempts: 2)
    Class { app, teacher, omar, .. } = class
    set_deadline(teacher, app, in_half_an_hour, 0)
    (a, _) = (class.hand_in(omar, "A"), class.list(omar, "B"))
    wait(31m)
    c = class.list(omar, "B")
    expect class.kept(omar) == [c, a]
  })
}

test "an open question outlasts listings in the grace of its member's own deadline" with scenarios {
  with_server(() => {
    class = new_class(keep_attempts: 1)
    Class { app, teacher, lina, .. } = class
    has_extension = each(false, true)
    set_deadline(teacher, app, if has_extension { "2027-02-22T09:30:00Z" } else { in_half_an_hour })
    if has_extension { extend(teacher, app, "lina", in_half_an_hour) }

    twins = written(["a/app.py", "b/app.py"])
    (a, b) = (class.list(lina, "A"), address_of(submit(lina, app, twins)))
    expect lina.get(a).status() == 404 and lina.get(b).text_at("status") == "choose_root"

    wait(31m)
    (_, d) = (class.list(lina, "C"), class.list(lina, "D"))
    expect class.kept(lina) == [d, b]

    send_needed(lina, choose(lina, b, "a"), twins)
    expect class.counted("lina") == ("on_time", b, true)
  })
}

test "a listing that counts at once leaves the attempt that counted before it" with scenarios {
  with_server(() => {
    class = new_class(keep_attempts: 1)
    Class { app, teacher, omar, .. } = class
    outcome = each("on_time", "late")
    if outcome == "late" { set_deadline(teacher, app, new_year(2020)) }

    (a, b) = (class.hand_in(omar, "A"), class.list(omar, "# TODO"))
    expect class.counted("omar") == (outcome, b, false) and class.row("omar").attempts == 2
    wait(1m)  // for any sweep
    expect unzip(omar.get("{a}/project.zip")) == app_with("A")

    c = class.list(omar, "C")
    expect class.kept(omar) == [c, b]
  })
}

test "withdrawing a starter that was listed by mistake makes the work count again" with scenarios {
  with_server(() => {
    class = new_class(keep_attempts: 1)
    (a, b) = (class.hand_in(class.omar, "A"), class.list(class.omar, "# TODO"))
    expect class.omar.delete(b).status() == 204
    expect class.kept(class.omar) == [a] and class.counted("omar") == ("on_time", a, false)
  })
}
