// The students of one class.
import server/store
import ./names { Name, Renaming }
import ./refusal { Refusal }

pub const max_students = 200

pub type Skill = Int where 1 <= it <= 5
pub data Student { name: Name, skill: Skill, brings_laptop: Bool }

pub type Roster {
  by_key: store.Table<Text, Student> = store.Table(),
  // A student who comes back gets the same spelling, and so keeps their requests and history.
  withdrawn: store.Table<Text, Student> = store.Table(),
}

pub Roster is store.Tables

pub fn Roster.new() -> Roster { Roster {} }

// In alphabetical order.
pub fn Roster.students(self) -> List<Student> {
  claim every key: Text {
    if @by_key.row(key) is some(student) { result.has(student) }
  }

  @by_key.all().values()
}

pub spec fn Roster.finds(self, typed: Str, name: Name) -> Bool {
  @by_key.row(names.key(typed))?.name == name
}

pub spec fn Roster.enrolled_name(self, typed: Str) -> Name? { @by_key.row(names.key(typed))?.name }

// Unlike `finds`, this is still true once they've withdrawn.
pub spec fn Roster.remembers(self, typed: Str, name: Name) -> Bool {
  @spelling(names.key(typed)) == name
}

// Whoever had been enrolled has the same name as before, even if they've withdrawn or come back.
pub spec fn Roster.keeps_names(self, before: Roster) -> Bool {
  every key: Text {
    before.spelling(key) is none or @spelling(key) == before.spelling(key)
  }
}

// One student has the new name, with the same skill and laptop, and the old one finds nobody else.
pub spec fn Roster.is_renamed(self, before: Roster, renaming: Renaming) -> Bool {
  (former_key, new_key) = (names.key(Text(renaming.former)), names.key(Text(renaming.current)))
  student = before.by_key.row(former_key) else return false
  student.name == renaming.former and identical(@withdrawn, before.withdrawn) and every key: Text {
    @by_key.row(key)
      == if key == new_key {
        some(Student { ..student, name: renaming.current })
      } else if key == former_key {
        none
      } else {
        before.by_key.row(key)
      }
  }
}

// Whether no other student has the new name, in any case or accents, even one who has withdrawn.
pub spec fn Roster.allows(self, renaming: Renaming) -> Bool {
  key = names.key(Text(renaming.current))
  key == names.key(Text(renaming.former)) or @spelling(key) is none
}

spec fn Roster.spelling(self, key: Text) -> Name? {
  (@by_key.row(key) else @withdrawn.row(key))?.name
}

pub fn Roster.student(self, typed: Str) -> Student {
  @by_key.get(names.key(typed)) else fail unknown(typed)
}

// Only a valid name is echoed, since other text could act on the terminal.
fn unknown(typed: Str) -> Refusal {
  if names.parse(typed) is some(name) { :unknown_student(name) } else { :bad_value("a name") }
}

pub fn Roster.name(self, typed: Str) -> Name { @student(typed).name }

pub fn Roster.names(self, typed: [Text]) -> List<Name> {
  claim if succeeds {
    every name: Name { result.has(name) == typed.any(each => @finds(each, name)) }
  }

  typed.map(each => @name(each))
}

// For a command that corrects what's stored about a student, which outlasts their withdrawal.
pub fn Roster.name_on_record(self, typed: Str) -> Name {
  key = names.key(typed)
  (@by_key.get(key) else @withdrawn.get(key))?.name else fail unknown(typed)
}

pub fn Roster.names_on_record(self, typed: [Text]) -> List<Name> {
  claim if succeeds {
    every name: Name {
      result.has(name) == typed.any(each => @remembers(each, name))
    }
  }

  claim if succeeds and typed.first() is some(first) {
    result.first() is some(name) and @remembers(first, name)
  }

  typed.map(each => @name_on_record(each))
}

pub fn Roster.enroll(edit self, student: Student) -> Name {
  key = names.key(Text(student.name))
  if @by_key.get(key) is some(known) { fail Refusal.already_enrolled(known.name) }
  if @by_key.size() >= max_students { fail Refusal.full(max_students, "students") }
  name = @withdrawn.get(key)?.name else student.name
  @withdrawn.remove(key)
  @by_key.insert(key, Student { ..student, name })
  name
}

// The name keeps its spelling.
pub fn Roster.update(edit self, student: Student) -> Name {
  name = @name(Text(student.name))
  @by_key.put(names.key(Text(student.name)), Student { ..student, name })
  name
}

// A student who has withdrawn still has their name, since their records are kept under it.
pub fn Roster.rename(edit self, renaming: Renaming) {
  require @has(renaming.former)
  claim succeeds == (old self).allows(renaming)
  claim if succeeds { @is_renamed(old self, renaming) } else { identical(self, old self) }

  (former_key, key) = (names.key(Text(renaming.former)), names.key(Text(renaming.current)))
  if key != former_key and (@by_key.get(key) else @withdrawn.get(key)) is some(other) {
    fail Refusal.name_taken(other.name)
  }

  student = @by_key.get(former_key) else panic("the student is enrolled")
  @by_key.remove(former_key)
  @by_key.insert(key, Student { ..student, name: renaming.current })
}

// Whether an enrolled student is spelled just so.
pub fn Roster.has(self, name: Name) -> Bool { @by_key.get(names.key(Text(name)))?.name == name }

pub fn Roster.has_withdrawn(self, typed: Str) -> Bool { @withdrawn.has(names.key(typed)) }

pub fn Roster.withdraw(edit self, typed: Str) -> Name {
  student = @student(typed)
  @by_key.remove(names.key(typed))
  @withdrawn.put(names.key(typed), student)
  student.name
}
