// A house with its openings cut, as it stands before or after a remodel.
import ./geometry { Rect, cover }
import ./houses { House }
import ./openings { Cut }
import ./plans { Plan }

pub data Building { house: House, cuts: List<Cut> }

pub fn Building.new(plan: Plan, take house: House) -> Building {
  cuts = openings.cut_all(plan, house) catch misfit { fail misfit.refusal(plan) }
  Building { house, cuts }
}

pub fn build(plan: Plan) -> Building { Building(plan, houses.build(plan)) }

// The same house, with its openings counted as wall.
pub fn Building.uncut(self) -> Building { Building { house: @house, cuts: [] } }

// Solid wall has no opening in it.
pub spec fn Building.is_solid(self, x: Int, y: Int) -> Bool {
  @house.is_wall(x, y) and not any cut in @cuts { cut.gap.has_square(x, y) }
}

// Pieces that cover just the solid wall that's in an area. They may overlap.
fn Building.solid_in(self, area: Rect) -> List<Rect> {
  claim every x: Int, y: Int {
    cover(result, x, y) == (area.has_square(x, y) and @is_solid(x, y))
  }

  claim every piece in result { piece.has_area() }

  gaps = @cuts.map(cut => cut.gap).filter(gap => gap.overlaps(area))
  geometry.all_without(@house.walls_in(area), gaps)
}

pub fn Building.has_solid_in(self, area: Rect) -> Bool {
  claim result == any x: Int, y: Int { area.has_square(x, y) and @is_solid(x, y) }

  pieces = @solid_in(area)
  prove if pieces.size > 0 { cover(pieces, pieces[0].x.low, pieces[0].y.low) }
  not pieces.is_empty()
}

// Pieces that cover just the solid wall that the other building lacks. They may overlap.
pub fn Building.solid_not_in(self, other: Building) -> List<Rect> {
  claim every x: Int, y: Int {
    cover(result, x, y) == (@is_solid(x, y) and not other.is_solid(x, y))
  }

  var pieces = List<Rect>()
  for i, solid in @house.solids {
    invariant every x: Int, y: Int {
      cover(pieces, x, y)
        == (@is_solid(x, y)
          and not other.is_solid(x, y)
          and any done in @house.solids[..i] { done.rect.has_square(x, y) })
    }

    pieces.append(geometry.all_without(@solid_in(solid.rect), other.solid_in(solid.rect)))
  }

  pieces
}
