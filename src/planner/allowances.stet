// How much work each stage may do. Fitting many sources at once can take exponential time, and
// other panels wait meanwhile. Work is counted in legs looked at, and not in time, so that a
// request always gets the same answer.
part of planner

// The work limit of every request. Tests give smaller ones.
pub const max_work = 30_000_000

// Each run of a stage gets this much of the work limit, whatever the earlier stages have used.
// Tidying is either pass of detours.stet. Staying, with the tidying after it, takes up to about
// half a second.
table Stage         | percent: Int {
  untangling        | 100
  tolls_on_trees    | 100
  tolls_on_branches | 25
  tidying_a_fit     | 100
  staying           | 60
  tidying_the_moved | 10
  shortening        | 15
  blaming           | 25
}

fn Stage.allowance(self, work_limit: Int) -> Allowance { Allowance(work_limit * @percent / 100) }

// The work that's left. A step that has begun is finished, so this can fall below zero.
data Allowance { left: Int }

fn Allowance.new(left: Int) -> Allowance { Allowance { left } }
fn Allowance.spend(edit self, work: Int) { @left -= work }
fn Allowance.is_spent(self) -> Bool { @left <= 0 }
