// Finds the doors and windows that a remodel changes.
import ./buildings { Building }
import ./houses { House }
import ./openings { Cut }
import ./plans { Hanging, Opening }

pub table Action | verb: Str {
  block_up       | "Block up"
  remove         | "Remove"
  cut_in         | "Cut in"
  add            | "Add"
  rehang         | "Rehang"
}

pub data Change { action: Action, cut: Cut }

spec fn are_twins(a: Cut, b: Cut) -> Bool {
  a.gap == b.gap
    and (a.side == b.side or a.side == b.side.opposite())
    and (a.fitting == b.fitting or (a.fitting is :door(_) and b.fitting is :door(_)))
}

spec fn stays(cut: Cut, other: Building) -> Bool {
  any twin in other.cuts { are_twins(cut, twin) }
}

spec fn is_untouched(cut: Cut, other: Building) -> Bool {
  any twin in other.cuts { are_twins(cut, twin) and twin.fitting == cut.fitting }
}

spec fn meets_solid(cut: Cut, other: Building) -> Bool {
  any x: Int, y: Int { cut.gap.has_square(x, y) and other.is_solid(x, y) }
}

spec fn Change.is_due(self, existing: Building, proposed: Building) -> Bool {
  goes = existing.cuts.has(@cut) and not stays(@cut, proposed)
  is_new = proposed.cuts.has(@cut) and not stays(@cut, existing)
  match @action {
    :block_up => goes and meets_solid(@cut, proposed)
    :remove => goes and not meets_solid(@cut, proposed)
    :cut_in => is_new and meets_solid(@cut, existing)
    :add => is_new and not meets_solid(@cut, existing)
    :rehang => proposed.cuts.has(@cut)
      and @cut.fitting is :door(_)
      and stays(@cut, existing)
      and not is_untouched(@cut, existing)
  }
}

// Every opening that changes is listed, and no other, with the action that it needs.
pub spec fn are_exact(changes: [Change], existing: Building, proposed: Building) -> Bool {
  (every change in changes { change.is_due(existing, proposed) })
    and (every cut in existing.cuts {
      stays(cut, proposed) or any change in changes { change.cut == cut }
    })
    and every cut in proposed.cuts {
      is_untouched(cut, existing) or any change in changes { change.cut == cut }
    }
}

// The old house has a door in this one's gap that swings the same way, and that could still open.
pub spec fn is_left_alone(door: Cut, existing: Building, house: House) -> Bool {
  door.fitting is :door(swing) and stays(door, existing) and every twin in existing.cuts {
    if are_twins(door, twin) and twin.fitting is :door(was) {
      was.square == swing.square and was.shut == swing.shut and twin.can_open(house)
    }
  }
}

// A door that stays keeps its old hinge, if the new plan gives it none and the new house allows it.
pub fn with_old_hinge(cut: Cut, opening: Opening, existing: Building, house: House) -> Cut {
  claim result.stands_in_for(cut, house)
  claim if opening.kind is :door(Hanging { hinge: none, .. })
      and is_left_alone(result, existing, house) {
    is_untouched(result, existing)
  }

  if opening.kind is :door(Hanging { hinge: none, .. })
      and existing.cuts.first_where(other => is_same_opening(cut, other)) is some(twin)
      and twin.fitting is :door(swing) {
    cut.hung_at(swing.open, house)
  } else {
    cut
  }
}

// The old openings that go, and then the new ones that need work, each as they were listed.
pub fn between(existing: Building, proposed: Building) -> List<Change> {
  claim are_exact(result, existing, proposed)

  existing.cuts.filter_map(cut => change_to_old(cut, proposed))
    + proposed.cuts.filter_map(cut => change_to_new(cut, existing))
}

fn change_to_old(cut: Cut, proposed: Building) -> Change? {
  claim (result is none) == stays(cut, proposed)
  claim if result is some(change) {
    change.cut == cut
      and if meets_solid(cut, proposed) {
        change.action == :block_up
      } else {
        change.action == :remove
      }
  }

  if proposed.cuts.any(other => is_same_opening(cut, other)) { return none }
  Change { action: if proposed.has_solid_in(cut.gap) { :block_up } else { :remove }, cut }
}

fn change_to_new(cut: Cut, existing: Building) -> Change? {
  claim (result is none) == is_untouched(cut, existing)
  claim if result is some(change) {
    change.cut == cut
      and if stays(cut, existing) {
        change.action == :rehang and cut.fitting is :door(_)
      } else if meets_solid(cut, existing) {
        change.action == :cut_in
      } else {
        change.action == :add
      }
  }

  same = existing.cuts.filter(other => is_same_opening(cut, other))
  if same.is_empty() {
    return Change { action: if existing.has_solid_in(cut.gap) { :cut_in } else { :add }, cut }
  }

  // A swing is given on the ground, so it doesn't depend on the room that the door is listed in.
  if same.any(other => other.fitting == cut.fitting) { return none }
  Change { action: :rehang, cut }
}

fn is_same_opening(a: Cut, b: Cut) -> Bool {
  claim result == are_twins(a, b)

  a.gap == b.gap and a.side.along == b.side.along and a.fitting.keyword() == b.fitting.keyword()
}
