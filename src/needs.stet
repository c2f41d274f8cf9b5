// How many volunteers each table needs for the day to finish in time.
import ../share/pace { Pace }
import ../share/values { Headcount, max_headcount }
import ./progress { Progress }

// The headcounts are in the order of the tables.
pub type Needs = at_least(List<Headcount>) | cannot_finish

// Only the slowest table decides the finish, so each one's need is found by itself.
pub fn of(so_far: Progress) -> Needs {
  (tables, details) = (so_far.saved.tables, so_far.saved.details)
  all_work = tables.sum(table => table.work())
  deadline = details.moment_of(details.ends).seconds().floor_div(60)
  var headcounts = List<Headcount>()
  for table in tables {
    needed = fewest_for(table.work(), so_far, all_work, deadline) else return :cannot_finish
    headcounts.push(needed)
  }

  :at_least(headcounts)
}

// For a table that has this much of the line's work. It's none if a full table would be too slow.
fn fewest_for(work: Int, so_far: Progress, all_work: Int, deadline: Int) -> Headcount? {
  if work == 0 { return 0 }
  var too_few = 0, enough = Int(max_headcount) + 1
  while too_few + 1 < enough {
    volunteers = (too_few + enough) / 2
    if so_far.finish(Pace { seconds: work, volunteers }, all_work) <= deadline {
      enough = volunteers
    } else {
      too_few = volunteers
    }
  }

  Headcount.of(enough)
}
