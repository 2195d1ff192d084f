// Shares out the paper inside the house, so that no text there is on top of another.
import ./geometry { Rect }
import ./lettering { Label }

// The lines of one measurement, and the patch of paper that's kept for them.
pub data Note { lines: List<Label>, patch: Rect }

pub fn Note.font_size(self) -> Int { @lines[0].font_size }

// The same lines, with no more paper than they need.
pub fn Note.trimmed(self) -> Note {
  Note { lines: @lines, patch: Rect.around(@lines.map(line => line.bounds())) }
}

// Each note starts in a patch of its own, and only moves to one that's free. So there's always a
// place for it, however crowded the house is.
pub type Board { pub readonly notes: List<Note> }

pub fn Board.new(take notes: List<Note>) -> Board { Board { notes } }

// Replaces a note with the first of these choices that's clear of all the others, if any is.
pub fn Board.improve(edit self, index: Size, choices: [Note]) {
  choice = choices.first_where(note => @is_free(note.patch, index)) else return
  @notes[index] = choice
}

fn Board.is_free(self, patch: Rect, index: Size) -> Bool {
  for i, other in @notes {
    if i != index and other.patch.overlaps(patch) { return false }
  }

  true
}

pub fn Board.labels(self) -> List<Label> { @notes.flat_map(note => copy note.lines) }
