// Which partners suit each other. Unlike the room's rules, these give way when they have to.
import ./history { History }
import ./names { Name }
import ./problem { min_repeat_cost }
import ./roster { Skill, Student }

// A partner is recent if they were one on any of this many closed days.
const recent_days = 5

pub data Profile {
  skill: Skill,
  repeat_costs: Map<Name, Int> = Map(),  // for each past partner
  recent_partners: Set<Name> = Set(),
  lead_balance: Int = 0,  // the days that they led, less the days that they didn't
  last_led: Int = -1,     // that day's number, or -1 if they never have
}

pub fn Profile.new(student: Student, history: History) -> Profile {
  var profile = Profile { skill: student.skill }
  for row in history.entries.all().under(student.name) {
    (_, day) = row.key()
    entry = row.value()
    days_ago = history.days_closed - day
    for partner in entry.partners {
      profile.repeat_costs.get_or_insert(partner, 0) += repeat_cost(days_ago)
      if days_ago <= recent_days { profile.recent_partners.add(partner) }
    }

    profile.lead_balance += if entry.led { 1 } else { -1 }
    if entry.led { profile.last_led = day }
  }

  profile
}

// It has a profile for everyone who is here.
pub data Preferences { profiles: Map<Name, Profile> }

// Ideal partners cost 0.
pub fn Preferences.partner_cost(self, a: Name, b: Name) -> Int {
  repeats = @profiles[a].repeat_costs.get(b) else 0
  repeats + skill_gap_cost((@profiles[a].skill - @profiles[b].skill).abs())
}

pub fn Preferences.are_recent_partners(self, a: Name, b: Name) -> Bool {
  @profiles[a].recent_partners.has(b)
}

pub fn Preferences.joining_cost(self, student: Name, members: [Name]) -> Int {
  members.sum(member => @partner_cost(student, member))
}

// Whoever is most due to lead comes first.
pub fn Preferences.in_lead_order(self, members: [Name]) -> List<Name> {
  members.sorted_by(name => (@profiles[name].lead_balance, @profiles[name].last_led))
}

// Each day together costs more than any gap in skill, and a recent one costs up to twice as much.
fn repeat_cost(days_ago: Int) -> Int { min_repeat_cost + min_repeat_cost / days_ago }

// Across a wide gap, one student types and the other only watches.
table skill_gap_cost(gap: Int) -> Int {
  0..=1 => 0
  2     => 5
  3     => 20
  else  => 45
}
