import ./problem { cost_unit }

// Each chance is a percentage.
fn random_problem(
  size: Size,
  apart_chance: Int,
  laptop_chance: Int,
  edit rng: random.Rng,
) -> Problem {
  var partner_costs = List.filled(size, List<Int?>.filled(size, none))
  for a in 0..size {
    for b in 0..a {
      if rng.below(100) < apart_chance { continue }
      partner_costs[a][b] = rng.below(4) * 100 * cost_unit
      partner_costs[b][a] = partner_costs[a][b]
    }
  }

  Problem { partner_costs, has_laptop: List.filled_by(size, _ => rng.below(100) < laptop_chance) }
}

// ## A slow model

data Score { left_out: Int = 0, trios: Int = 0, partners: Int = 0, spares: Int = 0 }
Score is Ordered

// Returns none if the split isn't allowed.
fn score(problem: Problem, teams: [Team], spares: Int) -> Score? {
  var total = Score {}
  for team in teams {
    if team.size == 1 { total.left_out += 1 }
    if team.size == 3 { total.trios += 1 }
    if team.size > 1 and team.all(student => not problem.has_laptop[student]) { total.spares += 1 }
    for at, a in team {
      for b in team[..at] { total.partners += try problem.partner_costs[a][b] }
    }
  }

  if total.spares <= spares { total } else { none }
}

// Puts the next student in each team that has room, and in a new one.
fn best_score(problem: Problem, edit teams: List<Team>, next: Size, spares: Int) -> Score? {
  if next == problem.size() { return score(problem, teams, spares) }
  var scores = List<Score?>()
  for at in 0..teams.size {
    if teams[at].size == 3 { continue }
    teams[at].push(next)
    scores.push(best_score(problem, edit teams, next + 1, spares))
    _ = teams[at].pop()
  }

  teams.push([next])
  scores.push(best_score(problem, edit teams, next + 1, spares))
  _ = teams.pop()
  scores.filter_map(each => each).min()
}

fn best_possible(problem: Problem, spares: Int) -> Score {
  var teams = List<Team>()
  best_score(problem, edit teams, 0, spares) else panic("everyone can be left out")
}

fn found(problem: Problem, spares: Int) -> Score {
  teams = split(problem, spares)
  expect teams.flat_map(team => team).sorted() == List.filled_by(problem.size(), i => i)
  expect teams.all(team => 1 <= team.size <= 3)
  score(problem, teams, spares) else panic("the split isn't allowed")
}

// ## Tests

test "up to eight students get the best split that there is" {
  var rng = random.new(1)
  for _ in 0..150 {
    problem = random_problem(rng.below(9), rng.below(70), rng.below(101), edit rng)
    spares = rng.below(3)
    expect found(problem, spares) == best_possible(problem, spares)
  }
}

test "ten students with many requests get no more flags or trios than they have to" {
  var rng = random.new(2)
  for _ in 0..20 {
    problem = random_problem(10, 30 + rng.below(50), 30 + rng.below(71), edit rng)
    spares = rng.below(3)
    ours = found(problem, spares)
    best = best_possible(problem, spares)
    expect (ours.left_out, ours.trios) == (best.left_out, best.trios)
  }
}

test "scarce laptops go as far as they can" {
  var rng = random.new(3)
  var problem = random_problem(30, 0, 0, edit rng)
  (owners, left_out, trios) = each((13, 0, 0), (10, 0, 6), (8, 0, 10), (5, 9, 7))
  for student in 0..owners { problem.has_laptop[student] = true }
  ours = found(problem, spares: 2)
  expect (ours.left_out, ours.trios) == (left_out, trios)
}

test "forty students get ideal partners when a quarter of the choices are ideal" {
  var rng = random.new(each(0..5))
  expect found(random_problem(40, 5, 100, edit rng), spares: 0) == Score {}
}

// A repair would find any of these, so a flag that they'd lift is needless.
fn could_seat_another(problem: Problem, teams: [Team], spares: Int) -> Bool {
  for alone in teams.filter(team => team.size == 1) {
    for other in teams.filter(team => team != alone) {
      spares_elsewhere = teams.count(team => team != other and problem.needs_spare(team))
      ways: List<List<Team>> = if other.size < 3 {
        [[other + alone]]
      } else {
        other.map(partner => [other.filter(each => each != partner), alone + [partner]])
      }

      if ways.any(way => score(problem, way, spares - spares_elsewhere) is not none) { return true }
    }
  }

  false
}

test "a large class with many requests or few laptops has no flag that a repair could lift" {
  (size, apart_chance) = each((24, 85), (40, 90), (64, 96), (120, 25), (200, 10))
  var rng = random.new(size)
  for _ in 0..10 {
    problem = random_problem(size, apart_chance, rng.below(101), edit rng)
    spares = rng.below(3)
    _ = found(problem, spares)
    expect not could_seat_another(problem, split(problem, spares), spares)
  }
}

test "a student gets the one place that's open to them, even if no random window has it" {
  (seed, laptop_chance, spares) = each((160, 10, 1), (1162, 30, 1), (1780, 10, 1), (2363, 40, 2))
  var rng = random.new(seed)
  problem = random_problem(64, 96, laptop_chance, edit rng)
  _ = found(problem, spares)
  expect not could_seat_another(problem, split(problem, spares), spares)
}

// Students 0 and 1, 2 and 3 and so on haven't met, and have a laptop. Nearly all the other pairs
// are repeats or have to stay apart.
fn late_in_the_term(size: Size, apart_chance: Int, edit rng: random.Rng) -> Problem {
  var problem = random_problem(size, 0, rng.below(101), edit rng)
  for a in 0..size {
    if a % 2 == 1 and not problem.has_laptop[a - 1] { problem.has_laptop[a] = true }
    for b in 0..a {
      gap = [0, 5, 20, 45][rng.below(4)]
      cost: Int? = if a / 2 == b / 2 or rng.below(size) < 3 {
        gap * cost_unit
      } else if rng.below(100) >= apart_chance {
        (gap + 300 + rng.below(301)) * cost_unit
      } else {
        none
      }

      problem.partner_costs[a][b] = cost
      problem.partner_costs[b][a] = cost
    }
  }

  problem
}

test "if everyone can have a new partner without a spare, they all get one" {
  (size, apart_chance) = (each(8, 12, 20, 30, 60), each(5, 100))
  var rng = random.new(size)
  for _ in 0..10 {
    problem = late_in_the_term(size, apart_chance, edit rng)
    for team in split(problem, spares: rng.below(3)) {
      expect team is [a, b] and problem.partner_costs[a][b] is some(cost) and cost < 300 * cost_unit
    }
  }
}
