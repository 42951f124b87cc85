// Students' names.
import unicode

pub const max_size = 64

// A name as the roster spells it, which identifies a student everywhere. What the instructor types
// is plain text until the roster has looked it up. `<` and `sorted` go by its bytes, so use its
// `key` or `alphabetical` for any order that a user could notice.
pub type Name = distinct Text

// A name is one word, and has nothing in it that a terminal would act on.
pub fn parse(typed: Str) -> Name? {
  name = unicode.nfc(typed)
  chars = name.char_list()
  if name.size > max_size or not unicode.is_letter(try chars.first()) { return none }
  if chars.all(c => unicode.is_letter(c) or c.is_digit() or c is '-' | '_' | '.' | '\'') {
    Name(name)
  } else {
    none
  }
}

// A name with no case or accents, so that "jose" finds José, and "soren" finds Søren.
type Plain = Text

// The same, but with ı, ł, ø and đ kept, since an earlier version could enroll Søren and Soren.
type Letters = Text

// What a name is both looked up and ordered by. The roster's rows are saved under these, so any
// change to them needs a new `key_version` there, and so would a record in place of the tuple.
pub type Key = (Plain, Letters)

pub fn plain(key: Key) -> Text {
  (text, _) = key
  text
}

pub fn Name.key(self) -> Key { key(Str(self)) }

pub fn key(typed: Str) -> Key {
  var letters = ""
  for c in unicode.nfd(unicode.name_key(typed)).chars {
    if c is not '\u{300}'..='\u{36f}' { letters.push_char(c) }
  }

  key_of_letters(letters)
}

// Unicode doesn't write these four as a plain letter with an accent.
pub fn key_of_letters(letters: Text) -> Key {
  (letters.replace("ı", "i").replace("ł", "l").replace("ø", "o").replace("đ", "d"), letters)
}

pub fn alphabetical(names: [Name]) -> List<Name> { names.sorted_by(name => name.key()) }

pub fn join(names: [Name], separator: Str = ", ") -> Text {
  names.map(name => Text(name)).join(separator)
}

// A student's change of name.
pub data Renaming { former: Name, current: Name }

// Nobody else had the new name, so this could leave it alone. Exchanging the two means that it
// can't merge two students, whatever it's given.
pub fn Renaming.apply(self, name: Name) -> Name {
  claim if name == @former { result == @current } else { name == @current or result == name }

  if name == @former { @current } else if name == @current { @former } else { name }
}

pub fn Renaming.apply_to_all(self, names: [Name]) -> List<Name> {
  claim every name: Name { result.has(name) == names.has(@apply(name)) }

  names.map(name => @apply(name))
}

// The entries keep their order.
pub fn Renaming.apply_to_keys<V: Copy + Owned>(self, map: Map<Name, V>) -> Map<Name, V> {
  claim every name: Name { identical(result.get(name), map.get(@apply(name))) }

  Map.of(map.entry_list(), entry => (@apply(entry.key), entry.value))
}

expect parse("María-José") == Name("María-José")
expect parse(each("", "4na", "a b", "a+b", "a\u{1b}[2J", "a".repeat(65))) is none
expect key(each("José", "JOSE", "Jose\u{301}")) == ("jose", "jose")
expect key(each("Søren", "SØREN", "Sǿren")) == ("soren", "søren")
