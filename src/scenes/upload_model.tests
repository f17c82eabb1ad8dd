// Compares what the server asks for and hands in with a plain model, on drawn folders and steps.
import server/scenarios { power_loss, start, TestClient, wait }
import ../client {
  address_of, choose, column, log_in, send_file, send_needed, set_assignment, set_quiz, sign_up,
  submit, unzip,
}
import ../listing { Content }
import ../main { with_server }
import ../samples { Folder, inside }
import ./drawn { FewAttempts, Pick, Student }

table Place  | root: Str {
  top        | ""
  quiz       | "Desktop/quiz/"
  copy_of_it | "Desktop/quiz (1)/"
}

table Name     | path: Str                 | passes_patterns: Bool {
  readme       | "README.md"               | true
  page         | "index.html"              | true
  app          | "src/app.js"              | true
  old_code     | "src/old.js"              | true
  required_log | "test.log"                | false
  kept_log     | "src/keep.log"            | true
  other_log    | "debug.log"               | false
  package      | "node_modules/a/index.js" | false
}

table Words | text: Str {
  nothing   | ""
  readme    | "Build a quiz."
  todo      | "// TODO"
  done      | "// DONE"
  arabic    | "مرحبا"
}

// What's expected is worked out from the tables above, with none of the server's code.
test "any folder comes back as its kept files below the root, with no needless upload" (
  first: (Place, Name, Words),
  more: List<(Place, Name, Words)>,
) with scenarios {
  set_time_limit(120s)
  picks = Map.of([first] + more, ((place, name, words)) => ((place, name), words))
  folder: Folder = picks.map(((place, name), words) => ("{place.root}{name.path}", copy words.text))
  with_server(() => {
    (teacher, omar) = (log_in("rania"), sign_up("omar"))
    var asking = submit(omar, set_quiz(teacher), folder)
    if asking.text_at("status") == "choose_root" {
      asking = choose(omar, address_of(asking), first.0.root)
    }

    root = asking.text_at("project.root")
    var kept: Folder = []
    for (place, name), words in picks {
      path = "{place.root}{name.path}".strip_prefix(root) else continue
      if name.passes_patterns or samples.required.has(path) { kept.push((path, words.text)) }
    }

    unseen = ["// DONE", "مرحبا"].filter(text => kept.any(file => file.1 == text))
    expect column(asking, "needed", "sha256").sorted()
      == unseen.map(text => copy Content.of(text).sha256).sorted()

    send_needed(omar, asking, folder)
    expect unzip(teacher.get("{address_of(asking)}/project.zip")) == kept.sorted()
  })
}

// Each kit has one file, so what one assignment never asks for, the other does.
table Course | words: Words {
  first      | :readme
  second     | :todo
}

// A project has an item of `files` for each of these.
const attempt_paths: List<Text> = ["a.js", "b.js", "main.js"]

data Attempt { student: Student, course: Course, files: [Words; 3], is_tied: Bool }

type Action =
  | submit(Attempt)
  | choose(Pick)
  | send(Pick, Pick)
  | send_all(Pick)
  | withdraw(Pick)
  | restart

type Actions = List<Action> where it.size <= 12

// Models which submissions there are, and which contents each student has sent. From those it says
// what's asked for, and what a zip holds. It has no deadlines.
data UploadModel {
  keep_attempts: Int?,
  attempts: List<(Text, Attempt)> = [],
  sent: Set<(Student, Words)> = Set(),
}

fn Attempt.folder(self) -> Folder {
  List.filled_by(3, at => (attempt_paths[at], copy @files[at].text))
}

fn Attempt.uses(self, words: Words) -> Bool {
  not @is_tied and @files.has(words) and words != :nothing and words != @course.words
}

fn UploadModel.send(edit self, students: [TestClient], at: Int, file: Int) {
  (address, attempt) = @attempts[at]
  words = attempt.files[file]
  reply = send_file(students[Int(attempt.student)], address, words.text)
  if attempt.uses(words) {
    @sent.add((attempt.student, words))
    expect reply.int_at("remaining") == @needed(attempt).size
  } else {
    expect reply.text_at("error") == "not_needed"
  }
}

fn UploadModel.needed(self, attempt: Attempt) -> List<Text> {
  Words.all
    .filter(words => attempt.uses(words) and not @sent.has((attempt.student, words)))
    .map(words => copy Content.of(words.text).sha256)
}

fn UploadModel.withdraw(edit self, at: Int) {
  _ = @attempts.remove(at)
  left = @attempts.map(((_, other)) => other)
  @sent.retain(
    ((student, words)) => left.any(other => other.student == student and other.uses(words))
  )
  wait(1s)  // for the sweep
}

// There's no deadline, so what counted before the new attempt is the last with all of its files.
fn UploadModel.make_room(edit self, new: Attempt) {
  keep = @keep_attempts else return
  own = @attempts.filter(
    ((_, other)) => other.student == new.student and other.course == new.course
  )
  earlier = own[..own.size - 1]
  counted = earlier.find_last_where(((_, other)) => not other.is_tied and @needed(other).is_empty())
  var left = own.size
  for at, older in earlier {
    if left > keep and at != counted {
      @withdraw(@attempts.find(older) else panic("it hasn't been withdrawn yet"))
      left -= 1
    }
  }
}

fn UploadModel.act(edit self, students: [TestClient], courses: [Text], action: Action) {
  count = @attempts.size
  match action {
    :submit(attempt) => {
      twin: Folder = if attempt.is_tied { inside("twin/", attempt.folder()) } else { [] }
      folder = inside("mine/", attempt.folder()) + twin
      reply = submit(students[Int(attempt.student)], courses[Int(attempt.course)], folder)
      @attempts.push((address_of(reply), attempt))
      @make_room(attempt)
    }
    :choose(pick) => if count > 0 {
      (address, attempt) = @attempts[pick % count]
      expect choose(students[Int(attempt.student)], address, "mine").status() == 200
      @attempts[pick % count].1.is_tied = false
    }
    :send(pick, file) => if count > 0 { @send(students, pick % count, file) }
    :send_all(pick) => if count > 0 {
      for file in 0..3 { @send(students, pick % count, file) }
    }
    :withdraw(pick) => if count > 0 {
      (address, attempt) = @attempts[pick % count]
      expect students[Int(attempt.student)].delete(address).status() == 204
      @withdraw(pick % count)
    }
    :restart => {
      power_loss()
      start([])
    }
  }
}

fn UploadModel.compare(self, teacher: TestClient, courses: [Text]) {
  listed = courses.sum(course => teacher.get("{course}/submissions").int_at("submissions.size"))
  expect listed == @attempts.size

  for (address, attempt) in @attempts {
    (shown, needed) = (teacher.get(address), @needed(attempt))
    expect column(shown, "needed", "sha256").sorted() == needed.sorted()

    archive = teacher.get("{address}/project.zip")
    if attempt.is_tied or not needed.is_empty() {
      expect shown.text_at("status") == if attempt.is_tied { "choose_root" } else { "uploading" }
      expect archive.text_at("error") == "not_handed_in"
    } else {
      expect shown.text_at("status") == "handed_in" and unzip(archive) == attempt.folder()
    }
  }
}

fn compare_with_model(keep_attempts: Int?, first: [Attempt], actions: [Action]) {
  with_server(() => {
    (teacher, students) = (log_in("rania"), Student.all.map(student => sign_up(student.name)))
    courses = Course.all.map(
      course => set_assignment(teacher, [("main.js", course.words.text)], [], [], keep_attempts)
    )
    var model = UploadModel { keep_attempts }
    for action in first.map(attempt => Action.submit(attempt)) + actions {
      model.act(students, courses, action)
      model.compare(teacher, courses)
    }
  })
}

test "what's asked for and what's handed in agree with a plain model, after any steps" (
  first: [Attempt; 2],
  actions: Actions,
) with scenarios {
  set_time_limit(120s)
  compare_with_model(none, first, actions)
}

test "what stays and what's asked for agree with a plain model, as listings make room" (
  keep: FewAttempts,
  first: [Attempt; 4],
  actions: Actions,
) with scenarios {
  set_time_limit(120s)

  // These are all in one place, so that room is always made.
  crowded = first.map(attempt => Attempt { ..attempt, student: :omar, course: :first })
  compare_with_model(keep, crowded, actions)
}
