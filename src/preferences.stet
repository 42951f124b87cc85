// Which partners suit each other. Unlike the room's rules, these give way when they have to.
import ./names { Name }
import ./roster { Skill }

pub data Profile { skill: Skill }

// It has a profile for everyone who is here.
pub data Preferences { profiles: Map<Name, Profile> }

// Ideal partners cost 0.
pub fn Preferences.partner_cost(self, a: Name, b: Name) -> Int {
  skill_gap_cost((@profiles[a].skill - @profiles[b].skill).abs())
}

pub fn Preferences.joining_cost(self, student: Name, members: [Name]) -> Int {
  members.sum(member => @partner_cost(student, member))
}

// Across a wide gap, one student types and the other only watches.
table skill_gap_cost(gap: Int) -> Int {
  0..=1 => 0
  2     => 5
  3     => 20
  else  => 45
}
