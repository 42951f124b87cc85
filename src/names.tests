// A name's case and accents make no difference.
import random
import unicode
import ./console { Classroom, with_no_minimum }
import ./seating { students_in }
import ./term { Term }

test "ı counts as i, and a stroke as an accent" {
  var class = Classroom("Yıldız Łukasz Søren Zoe Đoan")
  expect class.ask("ROSTER").lines().map(line => Text(line.cut(':').0.trim()))
    == ["Đoan", "Łukasz", "Søren", "Yıldız", "Zoe", "OK 5 students"]
  class.run("OPEN")
  expect class.ask("HERE YILDIZ lukasz soren") == "OK 3 here"
  expect class.refusal("RENAME zoe YILDIZ") == "name-taken"
  expect class.refusal("ENROLL Soren 3 yes") == "already-enrolled"
  expect class.ask("RENAME doan Doan") == "OK renamed Đoan to Doan"
}

test "ß counts as ss, but æ and þ are letters of their own, which come after z" {
  var class = Classroom("Zoe Ægir Strauß Þór")
  expect class.ask("ROSTER").lines().map(line => Text(line.cut(':').0.trim()))
    == ["Strauß", "Zoe", "Ægir", "Þór", "OK 4 students"]
  class.run("OPEN")
  expect class.ask("HERE STRAUSS ægir") == "OK 2 here"
  expect class.refusal("HERE aegir") == "unknown-student"
  expect class.ask("ENROLL Strauss 3 yes") == "ERR already-enrolled: Strauß is on the roster"
  expect class.ask("ENROLL Aegir 3 yes") == "OK enrolled Aegir"
}

// ## Order of name

// Only Caro brings a laptop.
fn one_laptop() -> Classroom {
  var class = with_no_minimum("Caro")
  class.run("ENROLL Ángela 3 no; ENROLL Beto 3 no; ENROLL Dani 3 no; OPEN")
  class
}

test "Ángela gets the last seat before Beto" {
  var class = one_laptop()
  class.run("HERE caro dani; PROPOSE; ANNOUNCE")
  expect class.ask("HERE beto angela")
    == "  desk 1: Caro (lead) + Dani + Ángela\n  FLAGGED: Beto\nOK 4 here"
}

test "the board has Ángela before Beto" {
  var class = one_laptop()
  class.run("HERE beto angela; PROPOSE")
  expect class.ask("ANNOUNCE").starts_with("  please see the instructor: Ángela, Beto\n")
}

test "lists, and a tie for the lead, follow the roster's order" {
  var class = with_no_minimum("Álvaro beto Zoe")
  class.run("OPEN; HERE zoe beto alvaro")
  expect class.ask("PLAN").starts_with("  here: Álvaro, beto, Zoe\n")
  expect class.ask("PROPOSE").starts_with("  desk 1: Álvaro (lead) + beto + Zoe\n")
  class.run("ANNOUNCE")
  expect class.ask("CLOSE") == """
      Álvaro (lead) + beto: 0 min, counts
      Álvaro (lead) + Zoe: 0 min, counts
      beto + Zoe: 0 min, counts
    OK closed 2027-01-11, and recorded 3 partnerships
    """
  expect class.ask("HISTORY zoe").starts_with("  2027-01-11: with Álvaro, beto\n")
}

// ## Any spelling

test "any letter has the same key in capitals, in small letters and with an accent" {
  for code in 0..0x2_0000 {
    letter = Char.of(u32(code)) else continue
    if not unicode.is_letter(letter) { continue }
    name = "{letter}"
    for typed in [unicode.upper(name), unicode.lower(name), "{name}\u{301}"] {
      expect (name, plain(key(typed))) == (name, plain(key(name)))
    }
  }
}

// The ways to write each letter that begins a name in the random terms.
const spellings: List<Text> = [
  "AaÁà", "BbḂḃ", "CcÇč", "DdĎḍĐđ", "EeÉë", "FfḞḟ", "GgĞġ", "HhĤḧ", "IiİÍïı", "JjĴĵ", "KkĶḱ",
  "ZzŽż",
]

fn respelled(request: Str, edit rng: random.Rng) -> Text {
  words = request.words().map(word => {
    if students_in(word).is_empty() { return Text(word) }
    letters = spellings.first_where(each => each[0] == word[0]) else panic("it's listed")
    "{rng.choice(letters.char_list()) else panic("it has spellings")}{word[1..]}"
  })

  words.join(" ")
}

fn in_small_letters(reply: Str) -> Text {
  var text = reply.lower_ascii()
  for letters in spellings {
    for letter in letters.char_list()[2..] { text = text.replace("{letter}", letters[1..2]) }
  }

  text
}

// The term's own class has plain names, and is checked against the model.
test "a class gets the same replies, however its names are spelled and typed" (seed: u64) {
  var rng = random.new(seed), plain = Term {}, class = Classroom {}
  start = term.enrollments(edit rng) + ["OPEN", "HERE A B C G H", "PROPOSE", "ANNOUNCE"]
  for step in 0..200 {
    request = start.get(step) else term.random_request(plain.model, edit rng)
    expect in_small_letters(class.ask(respelled(request, edit rng)))
      == plain.send(request).lower_ascii()

    plain.wait(1m * rng.below(20))
    class.now = plain.class.now
    name = plain.model.students[rng.below(plain.model.students.size)]
    lists: List<Text> = ["ROSTER", "REQUESTS", "PLAN", "BOARD", "REVIEW", "REGISTER"]
    for query in lists + ["HISTORY {name}", "DAY {plain.model.days_closed}"] {
      expect in_small_letters(class.ask(query)) == plain.class.ask(query).lower_ascii()
    }
  }
}
