// The student who decides afresh at every second: go up if the climb to the next level is safe, and
// otherwise wait. The planner's claims say that a plan is this student's trip. None of it is built.

import ./climb
import ./planner
import ./snapshot { Snapshot }
import ./tissue { Tissue }

// Whether one of a student's tissues could make the climb to the next level.
pub spec fn is_ready(student: Snapshot, held: Tissue) -> Bool {
  climb.keeps_limit(held, student.depth, planner.level_above(student.depth), student.mix)
}

pub spec fn has_to_wait(student: Snapshot) -> Bool {
  any held in student.tissues { not is_ready(student, held) }
}

// Time stops at the surface, since the trip is over.
pub spec fn after_second(student: Snapshot) -> Snapshot {
  if student.depth == 0 { return student }
  to = if has_to_wait(student) { student.depth } else { climb.one_second_up(student.depth, 0) }
  student.after_second(to)
}

pub spec fn after(student: Snapshot, seconds: Int) -> Snapshot {
  if seconds <= 0 { student } else { after_second(after(student, seconds - 1)) }
}

// Whether the student is at `later` after that many seconds, and hasn't surfaced before then.
pub spec fn reaches(student: Snapshot, later: Snapshot, seconds: Int) -> Bool {
  seconds >= 0
    and after(student, seconds) == later
    and (seconds == 0 or after(student, seconds - 1).depth > 0)
}

// Whether the trip to the surface takes exactly this long.
pub spec fn surfaces_in(student: Snapshot, seconds: Int) -> Bool {
  reaches(student, after(student, seconds), seconds) and after(student, seconds).depth == 0
}

pub proof fn adds_up(student: Snapshot, first: Int, second: Int) {
  require first >= 0, second >= 0
  claim after(after(student, first), second) == after(student, first + second)
}

pub proof fn joins(student: Snapshot, middle: Snapshot, end: Snapshot, first: Int, second: Int) {
  require reaches(student, middle, first), reaches(middle, end, second)
  claim reaches(student, end, first + second)

  adds_up(student, first, second)
  if second > 0 { adds_up(student, first, second - 1) }
}
