// The students of one class.
import server/store
import ./names { Key, Name, Renaming }
import ./refusal { Refusal }

pub const max_students = 200

pub type Skill = Int where 1 <= it <= 5
pub data Student { name: Name, skill: Skill, brings_laptop: Bool }

pub type Roster {
  by_key: store.Table<Key, Student> = store.Table(),
  // A student who comes back gets the same spelling, and so keeps their requests and history.
  withdrawn: store.Table<Key, Student> = store.Table(),
}

pub Roster is store.Tables {
  by_key as store.key_version(2, by: upgrade_key)
  withdrawn as store.key_version(2, by: upgrade_key)
}

// Earlier versions saved only a key's letters.
fn upgrade_key(old: Text) -> Key? { names.key_of_letters(old) }

pub fn Roster.new() -> Roster { Roster {} }

// In alphabetical order.
pub fn Roster.students(self) -> List<Student> {
  claim every key: Key {
    if @by_key.row(key) is some(student) { result.has(student) }
  }

  @by_key.all().values()
}

// ## Terms for claims

pub spec fn Roster.finds(self, typed: Str, name: Name) -> Bool {
  @by_key.row(@resolve(typed))?.name == name
}

pub spec fn Roster.enrolled_name(self, typed: Str) -> Name? { @by_key.row(@resolve(typed))?.name }

// Unlike `finds`, this is still true once they've withdrawn.
pub spec fn Roster.remembers(self, typed: Str, name: Name) -> Bool {
  @spelling(@resolve(typed)) == name
}

// Whoever had been enrolled has the same name as before, even if they've withdrawn or come back.
pub spec fn Roster.keeps_names(self, before: Roster) -> Bool {
  every key: Key {
    before.spelling(key) is none or @spelling(key) == before.spelling(key)
  }
}

// One student has the new name, with the same skill and laptop, and the old one finds nobody else.
pub spec fn Roster.is_renamed(self, before: Roster, renaming: Renaming) -> Bool {
  opaque
  (former_key, new_key) = (renaming.former.key(), renaming.current.key())
  student = before.by_key.row(former_key) else return false
  student.name == renaming.former and identical(@withdrawn, before.withdrawn) and every key: Key {
    @by_key.row(key)
      == if key == new_key {
        some(Student { ..student, name: renaming.current })
      } else if key == former_key {
        none
      } else {
        before.by_key.row(key)
      }
  }
}

// Whether no other student has the new name, in any case or accents, even one who has withdrawn.
// Two who already share a name may each keep their key.
pub spec fn Roster.allows(self, renaming: Renaming) -> Bool {
  (former_key, key) = (renaming.former.key(), renaming.current.key())
  key == former_key or every other: Key {
    names.plain(other) != names.plain(key) or other == former_key or @spelling(other) is none
  }
}

spec fn Roster.spelling(self, key: Key) -> Name? {
  (@by_key.row(key) else @withdrawn.row(key))?.name
}

// ## Finding a student

// A student's row in either table.
data Row { key: Key, student: Student, is_enrolled: Bool }

fn Roster.row_at(self, key: Key) -> Row? {
  if @by_key.get(key) is some(student) { return Row { key, student, is_enrolled: true } }
  Row { key, student: try @withdrawn.get(key), is_enrolled: false }
}

// The keys of the students, enrolled or withdrawn, who have this name in any case or accents. Only
// an earlier version could give it to more than one.
fn Roster.namesakes(self, key: Key) -> List<Key> {
  plain = names.plain(key)
  @by_key.keys_in(:under(plain)) + @withdrawn.keys_in(:under(plain))
}

// The key of the one student who has this name. If there are several, or none, it's the key of just
// the letters that were typed.
fn Roster.resolve(self, typed: Str) -> Key {
  // A spelling never leads to another name, or away from the student who has just those letters.
  claim names.plain(result) == names.plain(names.key(typed))
  claim if @spelling(names.key(typed)) is not none { result == names.key(typed) }

  key = names.key(typed)
  if @namesakes(key) is [only] { only } else { key }
}

fn Roster.find(self, typed: Str) -> Row { @row_at(@resolve(typed)) else fail unknown(typed) }

fn Roster.find_enrolled(self, typed: Str) -> Row {
  row = @find(typed)
  if not row.is_enrolled { fail unknown(typed) }
  row
}

// Only a valid name is echoed, since other text could act on the terminal.
fn unknown(typed: Str) -> Refusal {
  if names.parse(typed) is some(name) { :unknown_student(name) } else { :bad_value("a name") }
}

// Whether an enrolled student is spelled just so.
pub fn Roster.has(self, name: Name) -> Bool { @by_key.get(name.key())?.name == name }

pub fn Roster.student(self, typed: Str) -> Student { @find_enrolled(typed).student }

pub fn Roster.name(self, typed: Str) -> Name { @student(typed).name }

pub fn Roster.names(self, typed: [Text]) -> List<Name> {
  claim if succeeds {
    every name: Name { result.has(name) == typed.any(each => @finds(each, name)) }
  }

  typed.map(each => @name(each))
}

// For a command that corrects what's stored about a student, which outlasts their withdrawal.
pub fn Roster.name_on_record(self, typed: Str) -> Name { @find(typed).student.name }

pub fn Roster.names_on_record(self, typed: [Text]) -> List<Name> {
  claim if succeeds {
    every name: Name {
      result.has(name) == typed.any(each => @remembers(each, name))
    }
  }

  claim if succeeds and typed.first() is some(first) {
    result.first() is some(name) and @remembers(first, name)
  }

  typed.map(each => @name_on_record(each))
}

// ## Changes

pub type Enrolled = new(Name) | again(Name)

// A withdrawn student's name brings them back, spelled as it was.
pub fn Roster.enroll(edit self, student: Student) -> Enrolled {
  key = @resolve(Str(student.name))
  known = @row_at(key)
  if known is some(row) and row.is_enrolled { fail Refusal.already_enrolled(row.student.name) }
  if @by_key.size() >= max_students { fail Refusal.full(max_students, "students") }
  if known?.student.name is some(name) {
    @withdrawn.remove(key)
    @by_key.insert(key, Student { ..student, name })
    return :again(name)
  }

  if @namesakes(key).first() is some(other) { fail @name_taken_by(other) }
  @by_key.insert(key, student)
  :new(student.name)
}

fn Roster.name_taken_by(self, key: Key) -> Refusal {
  :name_taken(@row_at(key)?.student.name else panic("it's a student's key"))
}

// The name keeps its spelling.
pub fn Roster.update(edit self, student: Student) -> Name {
  row = @find_enrolled(Str(student.name))
  @by_key.put(row.key, Student { ..student, name: row.student.name })
  row.student.name
}

pub fn Roster.withdraw(edit self, typed: Str) -> Name {
  row = @find_enrolled(typed)
  @by_key.remove(row.key)
  @withdrawn.put(row.key, row.student)
  row.student.name
}

// A student who has withdrawn still has their name, since their records are kept under it.
pub fn Roster.rename(edit self, renaming: Renaming) {
  require @has(renaming.former)
  claim succeeds == (old self).allows(renaming)
  claim if succeeds { @is_renamed(old self, renaming) } else { identical(self, old self) }

  (former_key, key) = (renaming.former.key(), renaming.current.key())
  if key != former_key and @namesakes(key).first_where(each => each != former_key) is some(other) {
    fail @name_taken_by(other)
  }

  student = @by_key.get(former_key) else panic("the student is enrolled")
  @by_key.remove(former_key)
  @by_key.insert(key, Student { ..student, name: renaming.current })
}
