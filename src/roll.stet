// The marks that an announced day's students have so far.
import server/store
import ./names { Name, Renaming }

pub table Mark | has_attended: Bool {
  present      | true
  late         | true
  excused      | false
  absent       | false
}

pub type Roll { pub readonly marks: Map<Name, Mark> }

pub Roll is store.Row

pub fn Roll.new(enrolled: [Name], here: [Name]) -> Roll {
  claim every name: Name {
    result.marks.get(name)
      == if here.has(name) {
        some(:present)
      } else if enrolled.has(name) {
        some(:absent)
      } else {
        none
      }
  }

  var marks = Map<Name, Mark>()
  for name in enrolled { marks[name] = :absent }
  for name in here { marks[name] = :present }
  Roll { marks }
}

// Someone who comes back keeps the mark that they had.
pub fn Roll.note_arrival(edit self, name: Name, is_clock_running: Bool) {
  if @marks.get(name) is some(:present | :late) { return }
  @marks[name] = if is_clock_running { :late } else { :absent }
}

pub fn Roll.rename(edit self, renaming: Renaming) { @marks = renaming.apply_to_keys(@marks) }

// Whoever has a partnership that counts was there, however late they came.
pub fn Roll.closing_mark(self, name: Name, has_partner: Bool) -> Mark? {
  mark = @marks.get(name)
  if has_partner and mark is not some(:present) { :late } else { mark }
}
