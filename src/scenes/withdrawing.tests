// A student withdraws a submission by hand.
import tasks
import server/scenarios { wait }
import ../classroom { Class, new_class }
import ../client {
  address_of, expect_it_stays, extend, hand_in, in_half_an_hour, log_in, new_year, send_file,
  send_needed, set_app, set_deadline, set_quiz, sign_up, submit, unzip,
}
import ../main { with_server }
import ../samples { app_with, homework, starter, two_tries }

test "only its student withdraws a submission, at any stage" with scenarios {
  with_server(() => {
    (teacher, omar) = (log_in("rania"), sign_up("omar"))
    quiz = set_quiz(teacher)
    address = address_of(submit(omar, quiz, each(two_tries, homework, starter)))
    for other in [teacher, sign_up("huda")] { expect other.delete(address).status() == 404 }
    expect omar.delete(address).status() == 204
    expect omar.get(address).status() == 404
    expect teacher.get("{quiz}/submissions").int_at("submissions.size") == 0
  })
}

test "withdrawing a submission leaves the files that another shares with it" with scenarios {
  with_server(() => {
    (quiz, omar) = (set_quiz(log_in("rania")), sign_up("omar"))
    (first, second) = (hand_in(omar, quiz, homework), hand_in(omar, quiz, homework))
    expect omar.delete(first).status() == 204
    wait(1m)
    expect unzip(omar.get("{second}/project.zip")) == homework

    // The bytes are asked for again, and sweeping away the old ones doesn't take the new.
    expect omar.delete(second).status() == 204
    asking = submit(omar, quiz, homework)
    expect asking.int_at("needed.size") == 3
    send_needed(omar, asking, homework)
    wait(1m)
    expect unzip(omar.get("{address_of(asking)}/project.zip")) == homework
  })
}

test "a withdrawal that races an upload leaves another submission whole" with scenarios {
  with_server(() => {
    (quiz, omar) = (set_quiz(log_in("rania")), sign_up("omar"))
    folder = starter + [("z.js", "zzz")]
    (first, second) = (submit(omar, quiz, folder), submit(omar, quiz, folder))
    statuses = simulate(only: [], () => tasks.map_index(2, at => {
      if at == 0 {
        omar.delete(address_of(first)).status()
      } else {
        send_file(omar, address_of(first), "zzz").status()
      }
    }))

    asking = omar.get(address_of(second))
    expect (statuses, asking.int_at("needed.size")) is ([204, 200], 0) | ([204, 404], 1)
    send_needed(omar, asking, folder)
    wait(1m)
    expect unzip(omar.get("{address_of(second)}/project.zip")) == folder
  })
}

test "the attempt that counts can be withdrawn until the deadline, but not in the grace"
    with scenarios {
  with_server(() => {
    class = new_class()
    Class { app, teacher, omar, .. } = class
    set_deadline(teacher, app, in_half_an_hour)
    (a, b, c) = (class.hand_in(omar, "A"), class.hand_in(omar, "B"), class.hand_in(omar, "C"))
    expect omar.delete(c).status() == 204

    // None of these takes B's place.
    _ = class.list(omar, "unfinished")
    _ = class.hand_in(class.lina, "a classmate's")
    _ = hand_in(omar, set_app(teacher), app_with("for another assignment"))
    wait(45m)
    late = class.hand_in(omar, "late")
    expect_it_stays(omar, b)
    for other in [a, late] { expect omar.delete(other).status() == 204 }

    extend(teacher, app, "omar", new_year(2099))
    expect omar.delete(b).status() == 204
  })
}

test "withdrawals that race each other and an upload leave the attempt that counts" with scenarios {
  with_server(() => {
    class = new_class()
    Class { app, teacher, omar, .. } = class
    set_deadline(teacher, app, new_year(2020))
    (a, b) = (class.hand_in(omar, "A"), class.list(omar, "B"))
    statuses = simulate(only: [], () => tasks.map_index(3, at => match at {
      0 => omar.delete(a).status()
      1 => omar.delete(b).status()
      else => send_file(omar, b, "B").status()
    }))

    expect statuses is [409, 204, 404] | [409, 409, 200] | [204, 409, 200]
    expect_it_stays(omar, if statuses[1] == 204 { a } else { b })
  })
}
