// Parses a line into a request.
import ./names
import ./refusal { Refusal }
import ./reply { Reply }
import ./roster { Skill, Student }

pub type Request = help | quit | login(token: Text) | query(Query) | command(Command)

// A query only reads, and a command is a change that has to be saved.
pub type Query = | roster

pub type Command = | enroll(Student)

table Verb | arguments: Str      | purpose: Str {
  help     | ""                  | "list the commands"
  quit     | ""                  | "hang up"
  login    | "token"             | "sign in as the instructor, which all the rest need"
  enroll   | "name skill yes|no" | "add a student: skill 1 to 5, and whether they bring a laptop"
  roster   | ""                  | "list the students"
}

fn Verb.usage(self) -> Text { "{@name.upper_ascii()} {@arguments}".trim_end() }

pub fn help() -> Reply {
  lines = Verb.all.map(verb => "{verb.usage().pad_end(28)}{verb.purpose}")
  Reply { lines, summary: "{lines.size} commands" }
}

pub fn parse(line: [u8]) -> Request {
  words = (line.utf8() else fail Refusal.bad_value("text in UTF-8")).words().map(word => Text(word))
  first = words.first() else fail Refusal.unknown_command
  verb = Verb.from_name(first.lower_ascii()) else fail Refusal.unknown_command
  match (verb, words[1..]) {
    (:help, []) => :help
    (:quit, []) => :quit
    (:login, [token]) => :login(token)
    (:enroll, [name, skill, laptop]) => :command(:enroll(parse_student(name, skill, laptop)))
    (:roster, []) => :query(:roster)
    else => fail Refusal.usage(verb.usage())
  }
}

fn parse_student(name: Str, skill: Str, laptop: Str) -> Student {
  Student { name: parse_name(name), skill: parse_skill(skill), brings_laptop: parse_yes_no(laptop) }
}

fn parse_name(word: Str) -> names.Name {
  names.parse(word) else fail Refusal.bad_value(
    "a name of up to {names.max_size} bytes: a letter, then letters, digits or - _ . '"
  )
}

fn parse_skill(word: Str) -> Skill {
  if word.to_int() is some(number) and Skill.of(number) is some(skill) { return skill }
  fail Refusal.bad_value("a skill from 1 to 5")
}

fn parse_yes_no(word: Str) -> Bool {
  match word.lower_ascii() {
    "yes" => true
    "no" => false
    else => fail Refusal.bad_value("yes or no")
  }
}
