// The pairing problem, with the students numbered from 0, and its exact solution for a few of them.

// These are far enough apart that a split is judged first by how many students it leaves out, then
// by how many trios it has, and only then by who is with whom.
const left_out_cost = 10_000_000_000_000_000
const trio_cost = 100_000_000_000_000

// Partners and spares cost whole units. Anything less only breaks a tie.
pub const cost_unit = 100_000

// Two who have been partners cost at least this many units, and no others do.
pub const min_repeat_cost = 300

// Other things being equal, a spare is kept for whoever comes late.
const spare_cost = cost_unit

// A pair or a trio, or one student who is left out.
pub type Team = List<Size>

pub data Problem {
  partner_costs: List<List<Int?>>,  // It's none for two who have to stay apart.
  has_laptop: List<Bool>,
}

pub fn Problem.size(self) -> Size { @has_laptop.size }

pub fn Problem.needs_spare(self, team: [Size]) -> Bool {
  team.size > 1 and not team.any(student => @has_laptop[student])
}

// Whether they may work together, and never have.
pub fn Problem.is_new_pair(self, a: Size, b: Size) -> Bool {
  @partner_costs[a][b] is some(cost) and cost < min_repeat_cost * cost_unit
}

// Returns none if two of the team have to stay apart, or it would have no laptop.
pub fn Problem.cost(self, team: [Size], spares: Int) -> Int? {
  cost = match team {
    [_] => left_out_cost
    [a, b] => try @partner_costs[a][b]
    [a, b, c] => trio_cost
      + (try @partner_costs[a][b])
      + (try @partner_costs[a][c])
      + (try @partner_costs[b][c])
    else => panic("a team has one to three students")
  }

  if not @needs_spare(team) { cost } else if spares > 0 { cost + spare_cost } else { none }
}

// Returns the cheapest way to split these students into teams. It takes exponential time. Their
// order decides ties.
pub fn Problem.best_split(self, students: [Size], spares: Int) -> List<Team> {
  var search = Search { order: students }
  search.split_rest(self, 0, spares, 0)
  search.best
}

type Search {
  order: List<Size>,            // The teams that are chosen so far, and then the other students.
  team_ends: List<Size> = [0],  // Where those teams begin and end in `order`.
  best: List<Team> = [],
  best_cost: Int = Int.max_value(),
}

// Tries every team for the student at `start`, and leaves `order` as it was.
// allow(may-not-terminate): each level of the recursion puts at least one more student in a team.
fn Search.split_rest(edit self, problem: Problem, start: Size, spares: Int, cost: Int) {
  if cost >= @best_cost { return }
  if start == @order.size {
    @best = List.filled_by(@team_ends.size - 1, i => copy @order[@team_ends[i]..@team_ends[i + 1]])
    @best_cost = cost
    return
  }

  for second in start + 1..@order.size {
    @order.swap(start + 1, second)
    @try_team(problem, start, start + 2, spares, cost)
    for third in second + 1..@order.size {
      @order.swap(start + 2, third)
      @try_team(problem, start, start + 3, spares, cost)
      @order.swap(start + 2, third)
    }

    @order.swap(start + 1, second)
  }

  @try_team(problem, start, start + 1, spares, cost)
}

fn Search.try_team(edit self, problem: Problem, start: Size, end: Size, spares: Int, cost: Int) {
  team_cost = problem.cost(@order[start..end], spares) else return
  spares_left = if problem.needs_spare(@order[start..end]) { spares - 1 } else { spares }
  @team_ends.push(end)
  @split_rest(problem, end, spares_left, cost + team_cost)
  _ = @team_ends.pop()
}
