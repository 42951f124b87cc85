// The students of one class.
import server/store
import ./names { Name }
import ./refusal { Refusal }

pub const max_students = 200

pub type Skill = Int where 1 <= it <= 5
pub data Student { name: Name, skill: Skill, brings_laptop: Bool }

pub type Roster { by_key: store.Table<Text, Student> = store.Table() }
pub Roster is store.Tables

pub fn Roster.new() -> Roster { Roster {} }

// In alphabetical order.
pub fn Roster.students(self) -> List<Student> { @by_key.all().values() }

pub fn Roster.student(self, typed: Str) -> Student {
  @by_key.get(names.key(typed))
    else fail Refusal.unknown_student(names.parse(typed) else fail Refusal.bad_value("a name"))
}

pub fn Roster.name(self, typed: Str) -> Name { @student(typed).name }

pub fn Roster.names(self, typed: [Text]) -> List<Name> { typed.map(each => @name(each)) }

pub fn Roster.enroll(edit self, student: Student) {
  key = names.key(Text(student.name))
  if @by_key.get(key) is some(known) { fail Refusal.already_enrolled(known.name) }
  if @by_key.size() >= max_students { fail Refusal.full(max_students, "students") }
  @by_key.insert(key, student)
}
