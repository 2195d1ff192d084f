// Lines the old house up with the new one, and works out what the builder has to do.
import unicode
import ./buildings { Building }
import ./geometry { Point, Rect, are_disjoint, cover }
import ./houses { House }
import ./opening_changes { Change }
import ./plans { Hanging, Plan, Refusal }
import ./splitting

// Both buildings are on the new one's ground.
pub type Remodel {
  pub readonly existing: Building,
  pub readonly proposed: Building,
  pub readonly removed: List<Rect>,
  pub readonly built: List<Rect>,
  pub readonly changes: List<Change>,
}
  // What's removed is the wall that only the old house has, and what's built only the new one has.
  claim every x: Int, y: Int {
    (was_wall, is_wall) = (@existing.house.is_wall(x, y), @proposed.house.is_wall(x, y))
    cover(@removed, x, y) == (was_wall and not is_wall)
      and cover(@built, x, y) == (is_wall and not was_wall)
  }

  claim are_disjoint(@removed) and are_disjoint(@built)
  claim opening_changes.are_exact(@changes, @existing, @proposed)

// A builder who follows the list ends up with just the new walls, and never takes out wall that
// isn't there or that has to go back.
pub proof fn Remodel.leaves_new_walls(self, x: Int, y: Int) {
  claim @proposed.house.is_wall(x, y)
    == ((@existing.house.is_wall(x, y) and not cover(@removed, x, y)) or cover(@built, x, y))
  claim if cover(@removed, x, y) { @existing.house.is_wall(x, y) and not cover(@built, x, y) }
}

// Pieces that cover the solid wall that goes, which the sheet shows in dashes. They may overlap.
pub fn Remodel.gone(self) -> List<Rect> { @existing.solid_not_in(@proposed) }

// Any other refusal is about the new plan.
pub data OldPlanMistake { refusal: Refusal }

// `planned` is the new plan by itself. In the remodel, its doors may have their old hinges.
pub fn compare(old_plan: Plan, plan: Plan, planned: Building) -> Remodel {
  claim if succeeds {
    result.proposed.house == planned.house
      and result.proposed.cuts.size == planned.cuts.size
      and every i, cut in result.proposed.cuts { cut.stands_in_for(planned.cuts[i], planned.house) }
  }

  // Only a door that was given no hinge can get another.
  claim if succeeds {
    every i, cut in result.proposed.cuts {
      cut == planned.cuts[i] or plan.openings[i].kind is :door(Hanging { hinge: none, .. })
    }
  }

  // A door whose gap and swing were left alone, and that was given no hinge, isn't listed unless a
  // wall is in its way.
  claim if succeeds {
    every i, door in result.proposed.cuts {
      if plan.openings.get(i)?.kind is some(:door(Hanging { hinge: none, .. }))
          and opening_changes.is_left_alone(door, result.existing, result.proposed.house) {
        every change in result.changes { change.cut != door }
      }
    }
  }

  old_house = houses.build(old_plan) catch refusal { fail OldPlanMistake { refusal } }
  lined_up = line_up(old_house, old_plan, planned.house, plan)
  existing = Building(old_plan, lined_up) catch refusal { fail OldPlanMistake { refusal } }
  cuts = List.filled_by(
    planned.cuts.size,
    i => opening_changes.with_old_hinge(planned.cuts[i], plan.openings[i], existing, planned.house),
  )
  proposed = Building { house: planned.house, cuts }
  removed = splitting.largest_first(existing.uncut().solid_not_in(proposed.uncut()))
  built = splitting.largest_first(proposed.uncut().solid_not_in(existing.uncut()))
  changes = opening_changes.between(existing, proposed)
  Remodel { existing, proposed, removed, built, changes }
}

// Moves the old house so that the fixed corner is where the new house has it.
fn line_up(old_house: House, old_plan: Plan, house: House, plan: Plan) -> House {
  if old_plan.units != plan.units {
    fail Refusal {
      line: none,
      message: "the plans' units differ: the new one is {plan.units.name}, "
        + "and the existing one is {old_plan.units.name}",
    }
  }

  room = house.rooms[plan.fixed.room]
  key = unicode.name_key(room.name)
  old_room = old_house.rooms.first_where(other => unicode.name_key(other.name) == key)
    else fail Refusal {
      line: plan.fixed.line,
      message: "the existing plan has no room called \"{room.name}\" to line up by, "
        + "so name one that both plans have in a `fixed` line",
    }

  corner = plan.fixed.corner
  from = old_room.floor.corner(corner.side, corner.end)
  to = room.floor.corner(corner.side, corner.end)
  old_house.shifted(Point { x: to.x - from.x, y: to.y - from.y })
}
