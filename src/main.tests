// These tests run the real server on a simulated network, disk and clock.
import server/scenarios { power_loss, start, TestClient, wait }
import ./classroom { Class, new_class, ShownRow }
import ./client {
  address_of, choose, column, expect_it_stays, extend, log_in, moment_of, send_file, send_needed,
  set_assignment, set_deadline, set_quiz, sign_up, submit, unzip,
}
import ./listing { Content }
import ./samples { Folder, inside }

pub fn with_server(scene: fn()) {
  scenarios.run(main, settings: ["TEACHER_NAME=rania", "TEACHER_PASSWORD=rania password"], scene)
}

table Place  | root: Str {
  top        | ""
  quiz       | "Desktop/quiz/"
  copy_of_it | "Desktop/quiz (1)/"
}

table Name     | path: Str                 | passes_patterns: Bool {
  readme       | "README.md"               | true
  page         | "index.html"              | true
  app          | "src/app.js"              | true
  old_code     | "src/old.js"              | true
  required_log | "test.log"                | false
  kept_log     | "src/keep.log"            | true
  other_log    | "debug.log"               | false
  package      | "node_modules/a/index.js" | false
}

table Words | text: Str {
  nothing   | ""
  readme    | "Build a quiz."
  todo      | "// TODO"
  done      | "// DONE"
  arabic    | "مرحبا"
}

// What's expected is worked out from the tables above, with none of the server's code.
test "any folder comes back as its kept files below the root, with no needless upload" (
  first: (Place, Name, Words),
  more: List<(Place, Name, Words)>,
) with scenarios {
  set_time_limit(120s)
  picks = Map.of([first] + more, ((place, name, words)) => ((place, name), words))
  folder: Folder = picks.map(((place, name), words) => ("{place.root}{name.path}", copy words.text))
  with_server(() => {
    (teacher, omar) = (log_in("rania"), sign_up("omar"))
    var asking = submit(omar, set_quiz(teacher), folder)
    if asking.text_at("status") == "choose_root" {
      asking = choose(omar, address_of(asking), first.0.root)
    }

    root = asking.text_at("project.root")
    var kept: Folder = []
    for (place, name), words in picks {
      path = "{place.root}{name.path}".strip_prefix(root) else continue
      if name.passes_patterns or samples.required.has(path) { kept.push((path, words.text)) }
    }

    unseen = ["// DONE", "مرحبا"].filter(text => kept.any(file => file.1 == text))
    expect column(asking, "needed", "sha256").sorted()
      == unseen.map(text => copy Content.of(text).sha256).sorted()

    send_needed(omar, asking, folder)
    expect unzip(teacher.get("{address_of(asking)}/project.zip")) == kept.sorted()
  })
}

type Student = omar | huda

// Each kit has one file, so what one assignment never asks for, the other does.
table Course | words: Words {
  first      | :readme
  second     | :todo
}

// A project has an item of `files` for each of these.
const attempt_paths: List<Text> = ["a.js", "b.js", "main.js"]

data Attempt { student: Student, course: Course, files: [Words; 3], is_tied: Bool }

// A number picks one of the submissions that there are by then, or one of its files.
type Pick = Int where 0 <= it < 3

type Action =
  | submit(Attempt)
  | choose(Pick)
  | send(Pick, Pick)
  | send_all(Pick)
  | withdraw(Pick)
  | restart

type Actions = List<Action> where it.size <= 12

// The models' lists are short, so a larger keep_attempts would seldom be reached.
type FewAttempts = Int where 1 <= it <= 3

data Model {
  keep_attempts: Int?,
  attempts: List<(Text, Attempt)> = [],
  sent: Set<(Student, Words)> = Set(),
}

fn Attempt.folder(self) -> Folder {
  List.filled_by(3, at => (attempt_paths[at], copy @files[at].text))
}

fn Attempt.uses(self, words: Words) -> Bool {
  not @is_tied and @files.has(words) and words != :nothing and words != @course.words
}

fn Model.send(edit self, students: [TestClient], at: Int, file: Int) {
  (address, attempt) = @attempts[at]
  words = attempt.files[file]
  reply = send_file(students[Int(attempt.student)], address, words.text)
  if attempt.uses(words) {
    @sent.add((attempt.student, words))
    expect reply.int_at("remaining") == @needed(attempt).size
  } else {
    expect reply.text_at("error") == "not_needed"
  }
}

fn Model.needed(self, attempt: Attempt) -> List<Text> {
  Words.all
    .filter(words => attempt.uses(words) and not @sent.has((attempt.student, words)))
    .map(words => copy Content.of(words.text).sha256)
}

fn Model.withdraw(edit self, at: Int) {
  _ = @attempts.remove(at)
  left = @attempts.map(((_, other)) => other)
  @sent.retain(
    ((student, words)) => left.any(other => other.student == student and other.uses(words))
  )
  wait(1s)  // for the sweep
}

// There's no deadline, so what counted before the new attempt is the last with all of its files.
fn Model.make_room(edit self, new: Attempt) {
  keep = @keep_attempts else return
  own = @attempts.filter(
    ((_, other)) => other.student == new.student and other.course == new.course
  )
  earlier = own[..own.size - 1]
  counted = earlier.find_last_where(((_, other)) => not other.is_tied and @needed(other).is_empty())
  var left = own.size
  for at, older in earlier {
    if left > keep and at != counted {
      @withdraw(@attempts.find(older) else panic("it hasn't been withdrawn yet"))
      left -= 1
    }
  }
}

fn Model.act(edit self, students: [TestClient], courses: [Text], action: Action) {
  count = @attempts.size
  match action {
    :submit(attempt) => {
      twin: Folder = if attempt.is_tied { inside("twin/", attempt.folder()) } else { [] }
      folder = inside("mine/", attempt.folder()) + twin
      reply = submit(students[Int(attempt.student)], courses[Int(attempt.course)], folder)
      @attempts.push((address_of(reply), attempt))
      @make_room(attempt)
    }
    :choose(pick) => if count > 0 {
      (address, attempt) = @attempts[pick % count]
      expect choose(students[Int(attempt.student)], address, "mine").status() == 200
      @attempts[pick % count].1.is_tied = false
    }
    :send(pick, file) => if count > 0 { @send(students, pick % count, file) }
    :send_all(pick) => if count > 0 {
      for file in 0..3 { @send(students, pick % count, file) }
    }
    :withdraw(pick) => if count > 0 {
      (address, attempt) = @attempts[pick % count]
      expect students[Int(attempt.student)].delete(address).status() == 204
      @withdraw(pick % count)
    }
    :restart => {
      power_loss()
      start([])
    }
  }
}

fn Model.compare(self, teacher: TestClient, courses: [Text]) {
  listed = courses.sum(course => teacher.get("{course}/submissions").int_at("submissions.size"))
  expect listed == @attempts.size

  for (address, attempt) in @attempts {
    (shown, needed) = (teacher.get(address), @needed(attempt))
    expect column(shown, "needed", "sha256").sorted() == needed.sorted()

    archive = teacher.get("{address}/project.zip")
    if attempt.is_tied or not needed.is_empty() {
      expect shown.text_at("status") == if attempt.is_tied { "choose_root" } else { "uploading" }
      expect archive.text_at("error") == "not_handed_in"
    } else {
      expect shown.text_at("status") == "handed_in" and unzip(archive) == attempt.folder()
    }
  }
}

fn compare_with_model(keep_attempts: Int?, first: [Attempt], actions: [Action]) {
  with_server(() => {
    (teacher, students) = (log_in("rania"), Student.all.map(student => sign_up(student.name)))
    courses = Course.all.map(
      course => set_assignment(teacher, [("main.js", course.words.text)], [], [], keep_attempts)
    )
    var model = Model { keep_attempts }
    for action in first.map(attempt => Action.submit(attempt)) + actions {
      model.act(students, courses, action)
      model.compare(teacher, courses)
    }
  })
}

test "what's asked for and what's handed in agree with a plain model, after any steps" (
  first: [Attempt; 2],
  actions: Actions,
) with scenarios {
  set_time_limit(120s)
  compare_with_model(none, first, actions)
}

test "what stays and what's asked for agree with a plain model, as listings make room" (
  keep: FewAttempts,
  first: [Attempt; 4],
  actions: Actions,
) with scenarios {
  set_time_limit(120s)

  // These are all in one place, so that room is always made.
  crowded = first.map(attempt => Attempt { ..attempt, student: :omar, course: :first })
  compare_with_model(keep, crowded, actions)
}

// The model below counts in whole minutes, and takes one step in the middle of each.
type Minute = Int where 0 <= it <= 16

type Event =
  | lists(Student)
  | hands_in(Student)
  | lists_starter(Student)
  | finishes(Pick)
  | withdraws(Pick)
  | sets_deadline(due: Minute, grace: Pick)
  | removes_deadline
  | extends(Student, Minute)
  | removes_extension(Student)

type Events = List<Event> where 6 <= it.size <= 15

data Work {
  address: Text,
  student: Student,
  started: Int,
  finished: Int? = none,
  is_starter: Bool = false,
}

// `works` are in the order that they were listed.
data Term {
  keep_attempts: Int?,
  works: List<Work> = [],
  due: Int? = none,
  grace: Int = 0,
  extensions: Map<Student, Int> = Map(),
}

fn clock_time(minute: Int) -> Text { "2027-03-01T09:{(10 + minute).zero_pad(2)}:00.000Z" }

fn Term.due_of(self, student: Student) -> Int? {
  due = try @due
  if @extensions.get(student) is some(extension) and extension > due { extension } else { due }
}

fn Term.state_of(self, work: Work) -> Text {
  finished = work.finished else return "unfinished"
  due = @due_of(work.student) else return "on_time"
  if work.started < due and finished < due + @grace { "on_time" } else { "late" }
}

fn Term.row(self, student: Student) -> ShownRow {
  own = @works.filter(work => work.student == student)
  var row = ShownRow {
    student: student.name,
    due: @due_of(student).map(due => clock_time(due)),
    attempts: own.size,
    state: if own.is_empty() { "nothing" } else { "unfinished" },
  }

  for at, work in own {
    judged = @state_of(work)
    if judged == "on_time" or (judged == "late" and row.state != "on_time") {
      row.state = judged
      row.submission = work.address.trim_prefix("/submissions/")
      row.has_newer = at < own.size - 1
    }
  }

  row
}

fn Term.counts(self, work: Work) -> Bool {
  @row(work.student).submission is some(id) and work.address.ends_with(id)
}

fn Term.is_in_grace(self, work: Work, now: Int) -> Bool {
  due = @due_of(work.student) else return false
  work.finished is none and work.started < due and due <= now < due + @grace
}

// Adds a listing that's yet to be marked as finished, so room is made by what counted before it.
fn Term.list(edit self, new: Work) {
  @works.push(new)
  keep = @keep_attempts else return
  while @row(new.student).attempts > keep {
    oldest = @works.find_where(work => {
      work.student == new.student
        and work != new
        and not @counts(work)
        and not @is_in_grace(work, new.started)
    })

    _ = @works.remove(oldest else return)
  }
}

fn Term.act(edit self, class: Class, students: [TestClient], now: Int, event: Event) {
  count = @works.size
  match event {
    :lists(student) => {
      @list(Work { address: class.list(students[Int(student)], "{now}"), student, started: now })
    }
    :hands_in(student) => {
      address = class.hand_in(students[Int(student)], "{now}")
      @list(Work { address, student, started: now })
      @works[@works.size - 1].finished = now
    }
    :lists_starter(student) => {
      address = class.list(students[Int(student)], "# TODO")
      @list(Work { address, student, started: now, is_starter: true })
      @works[@works.size - 1].finished = now
    }
    :finishes(pick) => if count > 0 {
      edit work = @works[count - 1 - pick % count]
      sent = send_file(students[Int(work.student)], work.address, "{work.started}")
      expect sent.status() == if work.is_starter { 409 } else { 200 }
      if work.finished is none { work.finished = now }
    }
    :withdraws(pick) => if count > 0 {
      work = @works[pick % count]
      if @counts(work) and @due_of(work.student) is some(due) and due <= now {
        expect_it_stays(students[Int(work.student)], work.address)
      } else {
        expect students[Int(work.student)].delete(work.address).status() == 204
        _ = @works.remove(pick % count)
      }
    }
    :sets_deadline(due, grace) => {
      set_deadline(class.teacher, class.app, clock_time(due), grace)
      @due = due
      @grace = grace
    }
    :removes_deadline => {
      expect class.teacher.delete("{class.app}/deadline").status() == 204
      @due = none
    }
    :extends(student, due) => {
      extend(class.teacher, class.app, student.name, clock_time(due))
      @extensions[student] = due
    }
    :removes_extension(student) => {
      expect class.teacher.delete("{class.app}/extensions/{student.name}").status() == 204
      _ = @extensions.swap_remove(student)
    }
  }
}

fn compare_with_term(keep_attempts: Int?, events: [Event]) {
  with_server(() => {
    class = new_class(keep_attempts)
    students = [class.omar, sign_up("huda")]

    // Hala's listing tells us the server's time.
    halas: List<Text> = [class.list(class.hala, "H")]
    wait(moment_of(clock_time(0)) + 30s - moment_of(class.newest_line("started_at")))

    var term = Term { keep_attempts }
    for now, event in events {
      term.act(class, students, now, event)
      for student in Student.all { expect class.row(student.name) == term.row(student) }
      expect class.kept(class.mentor) == (halas + term.works.map(work => work.address)).reversed()
      scenarios.move_clock(1m)
    }
  })
}

test "the register and withdrawals agree with a plain model, after any steps" (
  due: Minute,
  grace: Pick,
  events: Events,
) with scenarios {
  set_time_limit(120s)
  compare_with_term(none, [Event.sets_deadline(due, grace)] + events)
}

test "the register agrees with a plain model, as listings make room and deadlines change" (
  keep: FewAttempts,
  due: Minute,
  grace: Pick,
  events: Events,
) with scenarios {
  set_time_limit(120s)
  full = List.filled(keep, Event.hands_in(:omar))
  compare_with_term(keep, [Event.sets_deadline(due, grace)] + full + events)
}

test "the register agrees with a plain model, when the deadline finds attempts unfinished" (
  keep: FewAttempts,
  grace: Pick,
  events: Events,
) with scenarios {
  set_time_limit(120s)

  // The last of these is the first thing to happen after the deadline.
  listings = List.filled(keep + 1, Event.lists(:omar))
  compare_with_term(keep, [Event.sets_deadline(keep + 1, grace)] + listings + events)
}
