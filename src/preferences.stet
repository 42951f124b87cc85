// Which partners suit each other. Unlike the room's rules, these give way when they have to.
import ./history { History }
import ./names { Name }
import ./problem { cost_unit, min_repeat_cost }
import ./roster { Skill, Student }

// A partner is recent if they were one on any of this many closed days.
const recent_days = 5

// The longest course. Within it, a proposal tells repeats apart by a single day.
const course_days = 120

// What two students' days together add up to.
pub data Repeats {
  cost: Int = 0,
  is_recent: Bool = false,
  // Old repeats can cost the same, but a later one has more of this. It's at most 7,260, so its sum
  // over the eight students that the search splits at a time stays under one `cost_unit`.
  freshness: Int = 0,
}

pub data Profile {
  skill: Skill,
  repeats: Map<Name, Repeats> = Map(),  // for each past partner
  lead_balance: Int = 0,                // the days that they led, less the days that they didn't
  last_led: Int = -1,                   // that day's number, or -1 if they never have
}

pub fn Profile.new(student: Student, history: History) -> Profile {
  var profile = Profile { skill: student.skill }
  for (day, entry) in history.days_worked(student.name) {
    days_ago = history.days_closed - day
    for partner in entry.partners {
      edit repeats = profile.repeats.get_or_insert(partner, Repeats {})
      repeats.cost += repeat_cost(days_ago)
      if days_ago <= recent_days { repeats.is_recent = true }
      if days_ago <= course_days { repeats.freshness += course_days + 1 - days_ago }
    }

    profile.lead_balance += if entry.led() { 1 } else { -1 }
    if entry.led() { profile.last_led = day }
  }

  profile
}

// It has a profile for everyone who is here.
pub data Preferences { profiles: Map<Name, Profile> }

// Ideal partners cost 0.
pub fn Preferences.partner_cost(self, a: Name, b: Name) -> Int {
  repeats = @profiles[a].repeats.get(b)?.cost else 0
  repeats + skill_gap_cost((@profiles[a].skill - @profiles[b].skill).abs())
}

// The same cost as the search counts it, with ties going to the older repeat.
pub fn Preferences.search_cost(self, a: Name, b: Name) -> Int {
  @partner_cost(a, b) * cost_unit + (@profiles[a].repeats.get(b)?.freshness else 0)
}

pub fn Preferences.are_recent_partners(self, a: Name, b: Name) -> Bool {
  @profiles[a].repeats.get(b)?.is_recent else false
}

pub fn Preferences.joining_cost(self, student: Name, members: [Name]) -> Int {
  members.sum(member => @partner_cost(student, member))
}

// Whoever is most due to lead comes first.
pub fn Preferences.in_lead_order(self, members: [Name]) -> List<Name> {
  members.sorted_by(name => (@profiles[name].lead_balance, @profiles[name].last_led))
}

// Each day together costs more than any gap in skill, and a recent one costs up to twice as much.
fn repeat_cost(days_ago: Int) -> Int { min_repeat_cost + min_repeat_cost / days_ago }

// Across a wide gap, one student types and the other only watches.
table skill_gap_cost(gap: Int) -> Int {
  0..=1 => 0
  2     => 5
  3     => 20
  else  => 45
}
