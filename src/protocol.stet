// Parses a line into a request.
import ./names
import ./refusal { Refusal }
import ./reply { Reply }
import ./roll { Mark }
import ./roster { Skill, Student }

pub type Request = help | quit | board | login(token: Text) | query(Query) | command(Command)

// A query only reads, and a command is a change that has to be saved.
pub type Query =
  | roster
  | requests
  | plan
  | review
  | history(name: Text)
  | days
  | register
  | day(number: Int)

// A Text here is a name as it was typed.
pub type Command =
  | enroll(Student)
  | update(Student)
  | rename(Text, names.Name)
  | withdraw(Text)
  | keep_apart(Text, Text)
  | allow(Text, Text)
  | set_spares(Size)
  | open
  | arrive(List<Text>)
  | leave(List<Text>)
  | set_laptop(Text, Bool)
  | propose
  | pin(List<Text>)
  | unpin(Text)
  | swap(Text, Text)
  | announce
  | set_lead(Text)
  | confirm(List<Text>)
  | strike(Text, Text)
  | close
  | cancel
  | amend(number: Int, Amendment)

pub type Amendment = mark(Text, Mark) | confirm(List<Text>) | strike(Text, Text)

table Verb | arguments: Str      | purpose: Str {
  help     | ""                  | "list the commands"
  quit     | ""                  | "hang up"
  board    | ""                  | "show the announced groups"
  login    | "token"             | "sign in as the instructor, which all the rest need"
  enroll   | "name skill yes|no" | "add a student: skill 1 to 5, and whether they bring a laptop"
  update   | "name skill yes|no" | "change those"
  rename   | "old new"           | "change a student's name everywhere, even on closed days"
  withdraw | "name"              | "take a student off the roster"
  roster   | ""                  | "list the students"
  apart    | "name name"         | "note a private request to stay apart"
  allow    | "name name"         | "drop that request"
  requests | ""                  | "list the requests to stay apart"
  spares   | "count"             | "say how many laptops the classroom can lend"
  open     | ""                  | "start the day's roll call"
  here     | "name..."           | "mark students as here"
  left     | "name..."           | "mark students as gone"
  laptop   | "name yes|no"       | "say whether a student has a laptop with them today"
  propose  | ""                  | "group everyone who is here and isn't pinned"
  pin      | "lead name [name]"  | "fix a pair or a trio"
  unpin    | "name"              | "let that student's group change again"
  swap     | "name name"         | "have two students trade places"
  plan     | ""                  | "show the day as it stands"
  announce | ""                  | "put the groups on the board"
  lead     | "name"              | "say who really leads their group"
  review   | ""                  | "show what closing the day would record"
  worked   | "lead name [name]"  | "record that they worked together, whatever the board said"
  strike   | "name name"         | "record that they didn't"
  close    | ""                  | "end the day, and record who worked together and who led"
  cancel   | ""                  | "end the day, and record nothing"
  history  | "name"              | "list a student's past partners"
  days     | ""                  | "list the closed days, with their numbers and totals"
  day      | "n"                 | "show a closed day's marks and partners"
  register | ""                  | "show each student's attendance"
  amend    | "n"                 | "put a closed day right"
}

// What may follow AMEND's day.
table AmendVerb | arguments: Str     | purpose: Str {
  mark          | "name mark"        | "mark them present, late, excused or absent"
  worked        | "lead name [name]" | "record that they worked together"
  strike        | "name name"        | "remove a partnership"
}

data Form { usage: Text, purpose: Text }

fn Verb.forms(self) -> List<Form> {
  usage = "{@name.upper_ascii()} {@arguments}".trim_end()
  if self is not :amend { return [Form { usage, purpose: @purpose }] }
  AmendVerb.all.map(verb => Form {
    usage: "{usage} {verb.name.upper_ascii()} {verb.arguments}",
    purpose: "{@purpose}: {verb.purpose}",
  })
}

fn Verb.usage(self) -> Text { @forms().map(form => form.usage).join(", or ") }

pub fn help() -> Reply {
  forms = Verb.all.flat_map(verb => verb.forms())
  lines = forms.map(form => "{form.usage.pad_end(26)}  {form.purpose}")
  Reply { lines, summary: "{lines.size} commands" }
}

pub fn parse(line: [u8]) -> Request {
  text = (line.utf8() else fail Refusal.bad_value("text in UTF-8")).trim()
  words = text.words().map(word => Text(word))
  first = words.first() else fail Refusal.unknown_command
  verb = Verb.from_name(first.lower_ascii()) else fail Refusal.unknown_command
  match (verb, words[1..]) {
    (:help, []) => :help
    (:quit, []) => :quit
    (:board, []) => :board
    (:login, [_, ..]) => :login(text.trim_prefix(first).trim())  // A token may have spaces in it.
    (:enroll, [name, skill, laptop]) => :command(:enroll(parse_student(name, skill, laptop)))
    (:update, [name, skill, laptop]) => :command(:update(parse_student(name, skill, laptop)))
    (:rename, [typed, name]) => :command(:rename(typed, parse_name(name)))
    (:withdraw, [name]) => :command(:withdraw(name))
    (:roster, []) => :query(:roster)
    (:apart, [a, b]) => :command(:keep_apart(a, b))
    (:allow, [a, b]) => :command(:allow(a, b))
    (:requests, []) => :query(:requests)
    (:spares, [count]) => :command(:set_spares(parse_count(count)))
    (:open, []) => :command(:open)
    (:here, [_, ..]) => :command(:arrive(words[1..]))
    (:left, [_, ..]) => :command(:leave(words[1..]))
    (:laptop, [name, answer]) => :command(:set_laptop(name, parse_yes_no(answer)))
    (:propose, []) => :command(:propose)
    (:pin, [_, _] | [_, _, _]) => :command(:pin(words[1..]))
    (:unpin, [name]) => :command(:unpin(name))
    (:swap, [a, b]) => :command(:swap(a, b))
    (:plan, []) => :query(:plan)
    (:announce, []) => :command(:announce)
    (:lead, [name]) => :command(:set_lead(name))
    (:review, []) => :query(:review)
    (:worked, [_, _] | [_, _, _]) => :command(:confirm(words[1..]))
    (:strike, [a, b]) => :command(:strike(a, b))
    (:close, []) => :command(:close)
    (:cancel, []) => :command(:cancel)
    (:history, [name]) => :query(:history(name))
    (:days, []) => :query(:days)
    (:day, [number]) => :query(:day(parse_day(number)))
    (:register, []) => :query(:register)
    (:amend, [number, word, ..]) => {
      :command(:amend(parse_day(number), parse_amendment(word, words[3..])))
    }
    else => fail Refusal.usage(verb.usage())
  }
}

fn parse_amendment(word: Str, arguments: [Text]) -> Amendment {
  match (AmendVerb.from_name(word.lower_ascii()), arguments) {
    (some(:mark), [name, mark]) => :mark(name, parse_mark(mark))
    (some(:worked), [_, _] | [_, _, _]) => :confirm(arguments)
    (some(:strike), [a, b]) => :strike(a, b)
    else => fail Refusal.usage(Verb.amend.usage())
  }
}

fn parse_student(name: Str, skill: Str, laptop: Str) -> Student {
  Student { name: parse_name(name), skill: parse_skill(skill), brings_laptop: parse_yes_no(laptop) }
}

fn parse_name(word: Str) -> names.Name {
  names.parse(word) else fail Refusal.bad_value(
    "a name of up to {names.max_size} bytes: a letter, then letters, digits or - _ . '"
  )
}

fn parse_skill(word: Str) -> Skill {
  if word.to_int() is some(number) and Skill.of(number) is some(skill) { return skill }
  fail Refusal.bad_value("a skill from 1 to 5")
}

fn parse_count(word: Str) -> Size {
  if word.to_int() is some(number) and Size.of(number) is some(count) { return count }
  fail Refusal.bad_value("a count of 0 or more")
}

fn parse_day(word: Str) -> Int { word.to_int() else fail Refusal.bad_value("a day's number") }

fn parse_mark(word: Str) -> Mark {
  Mark.from_name(word.lower_ascii()) else fail Refusal.bad_value("present, late, excused or absent")
}

fn parse_yes_no(word: Str) -> Bool {
  match word.lower_ascii() {
    "yes" => true
    "no" => false
    else => fail Refusal.bad_value("yes or no")
  }
}
