// Splits a class of any size into teams. It starts from a greedy split, and then over and over
// finds the best split of a few teams' students, which never makes the whole worse. Unless that
// puts everyone in a new pair, it tries again from a matching of students who haven't met.
import graph
import random
import ./problem { Problem, Team }

// How many students are split exactly at a time. That's enough to turn two trios and a pair into
// four pairs.
const window_size = 8

const rounds_per_student = 40

// The same problem always gets the same answer.
pub fn split(problem: Problem, spares: Int) -> List<Team> {
  everyone: List<Size> = List.filled_by(problem.size(), student => student)
  if everyone.size <= window_size { return problem.best_split(everyone, spares) }

  teams = improve(problem, greedy_split(problem, everyone, spares), spares)
  if teams.all(team => team.size == 2) and not has_repeat(problem, teams) { return teams }

  // The way out may be a chain of trades that's too long for a window.
  fresh = improve(problem, match_new_partners(problem), spares)
  if rank(problem, fresh) < rank(problem, teams) { fresh } else { teams }
}

fn improve(problem: Problem, take teams: List<Team>, spares: Int) -> List<Team> {
  var rng = random.new(0)
  for _ in 0..rounds_per_student * problem.size() {
    window = take_window(edit teams, edit rng)
    free_spares = spares - teams.count(team => problem.needs_spare(team))
    teams.append(problem.best_split(window, free_spares))
  }

  while place_one_more(problem, edit teams, spares) {}
  teams
}

// The lowest is best. It goes by cost, except that no sum of gaps in skill is worth a first repeat.
fn rank(problem: Problem, teams: [Team]) -> (Int, Int, Bool, Int) {
  (
    teams.count(team => team.size == 1),
    teams.count(team => team.size == 3),
    has_repeat(problem, teams),
    teams.sum(team => problem.cost(team, spares: 1) else panic("the team is allowed")),
  )
}

fn has_repeat(problem: Problem, teams: [Team]) -> Bool {
  teams.any(team => team.any(a => team.any(b => a < b and not problem.is_new_pair(a, b))))
}

// Makes as many pairs as there can be without a repeat or a spare, and leaves the others out.
fn match_new_partners(problem: Problem) -> List<Team> {
  var edges = List<(Int, Int)>()
  for b in 0..problem.size() {
    for a in 0..b {
      if problem.is_new_pair(a, b) and not problem.needs_spare([a, b]) { edges.push((a, b)) }
    }
  }

  network = graph.Network.undirected(problem.size(), edges) else panic("each end is a student")
  var teams = List<Team>()
  for student, match_found in network.maximum_matching() {
    match match_found {
      none => teams.push([student])
      some(partner) => if student < partner { teams.push([student, partner]) }
    }
  }

  teams
}

// The random windows can miss the one team that has room for a student who is left out, so this
// tries them all. It returns false if there's no such team.
fn place_one_more(problem: Problem, edit teams: List<Team>, spares: Int) -> Bool {
  free_spares = spares - teams.count(team => problem.needs_spare(team))
  before = copy teams
  for alone in before.filter(team => team.size == 1) {
    for host in before {
      if host == alone { continue }
      regrouped = problem.best_split(host + alone, free_spares + Int(problem.needs_spare(host)))
      if regrouped.any(team => team.size == 1) { continue }
      teams.retain(team => team != alone and team != host)
      teams.append(regrouped)
      return true
    }
  }

  false
}

// Starts as many teams as there are laptops for, and adds each other student where it's cheapest.
// Unless requests get in the way, that already leaves out the fewest, and has the fewest trios.
fn greedy_split(problem: Problem, everyone: [Size], spares: Int) -> List<Team> {
  owners_first = everyone.sorted_by(student => not problem.has_laptop[student])
  laptops = problem.has_laptop.count(has_one => has_one) + spares
  team_count = min(everyone.size / 2, laptops)

  var teams: List<Team> = owners_first[..team_count].map(student => [student])
  for student in owners_first[team_count..] {
    if cheapest_team_to_join(problem, teams[..team_count], student) is some(at) {
      teams[at].push(student)
    } else {
      teams.push([student])
    }
  }

  teams
}

// Each of the teams has a laptop, or has a spare set aside for it.
fn cheapest_team_to_join(problem: Problem, teams: [Team], student: Size) -> Size? {
  var cheapest: Size? = none, lowest_rise = Int.max_value()
  for at, team in teams {
    if team.size == 3 { continue }
    after = problem.cost(team + [student], spares: 1) else continue
    before = problem.cost(team, spares: 1) else panic("the team was allowed when it was made")
    if after - before < lowest_rise {
      cheapest = at
      lowest_rise = after - before
    }
  }

  cheapest
}

// Removes a few teams at random, and returns their students in a random order. Trios and students
// who are left out have the most to gain, so half of the picks go to them.
fn take_window(edit teams: List<Team>, edit rng: random.Rng) -> List<Size> {
  rng.shuffle(edit teams)
  var window = List<Size>()
  loop {
    at = if rng.below(2) == 0 { teams.find_where(team => team.size != 2) else 0 } else { 0 }
    if window.size + teams[at].size > window_size { break }
    window.append(teams.swap_remove(at))
  }

  rng.shuffle(edit window)
  window
}
