// Compares the register, and which attempts stay, with a plain model, on drawn steps.
import server/scenarios { TestClient, wait }
import ../classroom { Class, new_class, ShownRow }
import ../client { expect_it_stays, extend, moment_of, send_file, set_deadline, sign_up }
import ../main { with_server }
import ./drawn { FewAttempts, Pick, Student }

// The model counts in whole minutes, and takes one step in the middle of each.
type Minute = Int where 0 <= it <= 16

type Event =
  | lists(Student)
  | hands_in(Student)
  | lists_starter(Student)
  | finishes(Pick)
  | withdraws(Pick)
  | sets_deadline(due: Minute, grace: Pick)
  | removes_deadline
  | extends(Student, Minute)
  | removes_extension(Student)

type Events = List<Event> where 6 <= it.size <= 15

data Work {
  address: Text,
  student: Student,
  started: Int,
  finished: Int? = none,
  is_starter: Bool = false,
}

// Models one assignment's deadline, its extensions and the times of its attempts. From those it
// says what each row of the register shows, and which attempts stay. It has no files. `works` are
// in the order that they were listed.
data RegisterModel {
  keep_attempts: Int?,
  works: List<Work> = [],
  due: Int? = none,
  grace: Int = 0,
  extensions: Map<Student, Int> = Map(),
}

fn clock_time(minute: Int) -> Text { "2027-03-01T09:{(10 + minute).zero_pad(2)}:00.000Z" }

fn RegisterModel.due_of(self, student: Student) -> Int? {
  due = try @due
  if @extensions.get(student) is some(extension) and extension > due { extension } else { due }
}

fn RegisterModel.state_of(self, work: Work) -> Text {
  finished = work.finished else return "unfinished"
  due = @due_of(work.student) else return "on_time"
  if work.started < due and finished < due + @grace { "on_time" } else { "late" }
}

fn RegisterModel.row(self, student: Student) -> ShownRow {
  own = @works.filter(work => work.student == student)
  var row = ShownRow {
    student: student.name,
    due: @due_of(student).map(due => clock_time(due)),
    attempts: own.size,
    state: if own.is_empty() { "nothing" } else { "unfinished" },
  }

  for at, work in own {
    judged = @state_of(work)
    if judged == "on_time" or (judged == "late" and row.state != "on_time") {
      row.state = judged
      row.submission = work.address.trim_prefix("/submissions/")
      row.has_newer = at < own.size - 1
    }
  }

  row
}

fn RegisterModel.counts(self, work: Work) -> Bool {
  @row(work.student).submission is some(id) and work.address.ends_with(id)
}

fn RegisterModel.is_in_grace(self, work: Work, now: Int) -> Bool {
  due = @due_of(work.student) else return false
  work.finished is none and work.started < due and due <= now < due + @grace
}

// Adds a listing that's yet to be marked as finished, so room is made by what counted before it.
fn RegisterModel.list(edit self, new: Work) {
  @works.push(new)
  keep = @keep_attempts else return
  while @row(new.student).attempts > keep {
    oldest = @works.find_where(work => {
      work.student == new.student
        and work != new
        and not @counts(work)
        and not @is_in_grace(work, new.started)
    })

    _ = @works.remove(oldest else return)
  }
}

fn RegisterModel.act(edit self, class: Class, students: [TestClient], now: Int, event: Event) {
  count = @works.size
  match event {
    :lists(student) => {
      @list(Work { address: class.list(students[Int(student)], "{now}"), student, started: now })
    }
    :hands_in(student) => {
      address = class.hand_in(students[Int(student)], "{now}")
      @list(Work { address, student, started: now })
      @works[@works.size - 1].finished = now
    }
    :lists_starter(student) => {
      address = class.list(students[Int(student)], "# TODO")
      @list(Work { address, student, started: now, is_starter: true })
      @works[@works.size - 1].finished = now
    }
    :finishes(pick) => if count > 0 {
      edit work = @works[count - 1 - pick % count]
      sent = send_file(students[Int(work.student)], work.address, "{work.started}")
      expect sent.status() == if work.is_starter { 409 } else { 200 }
      if work.finished is none { work.finished = now }
    }
    :withdraws(pick) => if count > 0 {
      work = @works[pick % count]
      if @counts(work) and @due_of(work.student) is some(due) and due <= now {
        expect_it_stays(students[Int(work.student)], work.address)
      } else {
        expect students[Int(work.student)].delete(work.address).status() == 204
        _ = @works.remove(pick % count)
      }
    }
    :sets_deadline(due, grace) => {
      set_deadline(class.teacher, class.app, clock_time(due), grace)
      @due = due
      @grace = grace
    }
    :removes_deadline => {
      expect class.teacher.delete("{class.app}/deadline").status() == 204
      @due = none
    }
    :extends(student, due) => {
      extend(class.teacher, class.app, student.name, clock_time(due))
      @extensions[student] = due
    }
    :removes_extension(student) => {
      expect class.teacher.delete("{class.app}/extensions/{student.name}").status() == 204
      _ = @extensions.swap_remove(student)
    }
  }
}

fn compare_with_model(keep_attempts: Int?, events: [Event]) {
  with_server(() => {
    class = new_class(keep_attempts)
    students = [class.omar, sign_up("huda")]

    // Hala's listing tells us the server's time.
    halas: List<Text> = [class.list(class.hala, "H")]
    wait(moment_of(clock_time(0)) + 30s - moment_of(class.newest_line("started_at")))

    var model = RegisterModel { keep_attempts }
    for now, event in events {
      model.act(class, students, now, event)
      for student in Student.all { expect class.row(student.name) == model.row(student) }
      expect class.kept(class.mentor) == (halas + model.works.map(work => work.address)).reversed()
      scenarios.move_clock(1m)
    }
  })
}

test "the register and withdrawals agree with a plain model, after any steps" (
  due: Minute,
  grace: Pick,
  events: Events,
) with scenarios {
  set_time_limit(120s)
  compare_with_model(none, [Event.sets_deadline(due, grace)] + events)
}

test "the register agrees with a plain model, as listings make room and deadlines change" (
  keep: FewAttempts,
  due: Minute,
  grace: Pick,
  events: Events,
) with scenarios {
  set_time_limit(120s)
  full = List.filled(keep, Event.hands_in(:omar))
  compare_with_model(keep, [Event.sets_deadline(due, grace)] + full + events)
}

test "the register agrees with a plain model, when the deadline finds attempts unfinished" (
  keep: FewAttempts,
  grace: Pick,
  events: Events,
) with scenarios {
  set_time_limit(120s)

  // The last of these is the first thing to happen after the deadline.
  listings = List.filled(keep + 1, Event.lists(:omar))
  compare_with_model(keep, [Event.sets_deadline(keep + 1, grace)] + listings + events)
}
