// What a member is at the school. Each role may do all that the ones before it may.
import json { Json }
import server/verbs

// This has a name because the type Teacher needs it too, and a type can't read a table.
const teacher_rank = 2

// The rank is what the member's account stores.
pub table Role | rank: Int {
  student      | 0
  mentor       | 1
  teacher      | teacher_rank
}

// A new account stores 0, so joining makes nobody a mentor or a teacher.
claim 0 == Role.student.rank < Role.mentor.rank < Role.teacher.rank

pub Role is Json

pub type Teacher = verbs.HasRole<Text, teacher_rank>
