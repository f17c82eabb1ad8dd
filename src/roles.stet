// What a member is at the school. Each role may do all that the ones before it may.
import json { Json }
import server/verbs

// The rank is what the member's account stores.
pub table Role | rank: Int {
  student      | 0
  mentor       | 1
  teacher      | 2
}

pub Role is Json

pub type Teacher = verbs.HasRole<Text, 2>
