// What both of the plain models draw their steps from.

pub type Student = omar | huda

// A number picks one of the submissions that there are by then, or one of its files.
// It also serves as a short grace, in minutes.
pub type Pick = Int where 0 <= it < 3

// The models' lists are short, so a larger keep_attempts would seldom be reached.
pub type FewAttempts = Int where 1 <= it <= 3
