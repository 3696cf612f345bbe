// Helpers that write drawings briefly.
import ./drawings { DrawingSet, Reference, Revision }
import ./names { Detail, Label, Sheet }

// Each line is a sheet, a label, and then details and references, as in "PLAN B 1 5/WALL".
pub fn set_of(lines: [Str]) -> DrawingSet {
  var set = DrawingSet()
  for line in lines {
    words = line.words().list()
    var revision = Revision { label: Label(words[1]), details: Set(), references: [] }
    for word in words[2..] {
      (detail, target) = word.cut('/')
      if target is some(sheet) {
        revision.references.push(Reference { detail: Detail(detail), sheet: Sheet(sheet) })
      } else {
        revision.details.add(Detail(detail))
      }
    }

    set[Sheet(words[0])] = Frozen.of(revision)
  }

  set
}
