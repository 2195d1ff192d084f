// Finds the doors and windows that a remodel changes.
import ./buildings { Building }
import ./openings { Cut }

pub table Action | verb: Str {
  block_up       | "Block up"
  remove         | "Remove"
  cut_in         | "Cut in"
  add            | "Add"
  rehang         | "Rehang"
}

pub data Change { action: Action, cut: Cut }

// The old openings that go, and then the new ones that need work, each as they were listed.
pub fn between(existing: Building, proposed: Building) -> List<Change> {
  existing.cuts.filter_map(cut => change_to_old(cut, proposed))
    + proposed.cuts.filter_map(cut => change_to_new(cut, existing))
}

fn change_to_old(cut: Cut, proposed: Building) -> Change? {
  if proposed.cuts.any(other => is_same_opening(cut, other)) { return none }
  Change { action: if proposed.has_solid_in(cut.gap) { :block_up } else { :remove }, cut }
}

fn change_to_new(cut: Cut, existing: Building) -> Change? {
  same = existing.cuts.filter(other => is_same_opening(cut, other))
  if same.is_empty() {
    return Change { action: if existing.has_solid_in(cut.gap) { :cut_in } else { :add }, cut }
  }

  // A swing is given on the ground, so it doesn't depend on the room that the door is listed in.
  if same.any(other => other.fitting == cut.fitting) { return none }
  Change { action: :rehang, cut }
}

fn is_same_opening(a: Cut, b: Cut) -> Bool {
  a.gap == b.gap and a.side.along == b.side.along and a.fitting.keyword() == b.fitting.keyword()
}
