import tasks

test "a student's writes wait up to 20 s for each other, and never for a classmate's"
    with slots.Slots = slots.SlotTable.new() {
  began = Clock.now()
  students = ["omar", "omar", "omar", "huda"]
  endings = tasks.map_index(4, at => {
    status = in_turn(students[at], () => {
      _ = tasks.sleep(15s)
      http.empty(204)
    }).status catch e {
      e.status
    }

    (students[at], (Clock.now() - began).seconds(), status)
  })

  expect endings.sorted()
    == [("huda", 15, 204), ("omar", 15, 204), ("omar", 20, 429), ("omar", 30, 204)]
}
