// Draws the house itself: its floors, walls, doors and windows.
import markup
import ./buildings { Building }
import ./geometry { Rect }
import ./openings { Cut, Swing }
import ./scales { Scale }
import ./svg
import ./walls

// In a remodel, the part of the walls that's `new` is left out.
pub fn draw(building: Building, scale: Scale, new: [Rect] = []) -> Html {
  Building { house, cuts } = building
  floors = house.rooms.map(room => room.floor) + cuts.map(cut => cut.gap)
  shape = walls.join(building, new)
  Html.join([
    svg.boxes(:floor, floors.map(floor => scale.rect(floor))),
    svg.boxes(:wall, shape.pieces.map(piece => scale.rect(piece))),
    Html.join(cuts.map(cut => draw_fitting(cut, scale))),
    svg.lines(:outline, shape.edges.map(edge => scale.rect(edge))),
  ])
}

fn draw_fitting(cut: Cut, scale: Scale) -> Html {
  gap = scale.rect(cut.gap)
  match cut.fitting {
    :door(swing) if cut.is_outside =>
      Html.join([svg.lines(:threshold, [gap.border(cut.side)]), draw_swing(swing, scale)])
    :door(swing) => draw_swing(swing, scale)
    :window => {
      depth = gap.span(cut.side.across())
      glass = gap.with_span(cut.side.across(), depth.centered(depth.length() / 4))
      Html.join([svg.boxes(:window, [gap]), svg.boxes(:glass, [glass])])
    }
    :doorless => svg.lines(:threshold, [gap.border(cut.side), gap.border(cut.side.opposite())])
  }
}

fn draw_swing(swing: Swing, scale: Scale) -> Html {
  square = scale.rect(swing.square)
  hinge = square.corner(swing.shut, swing.open)
  latch = square.corner(swing.shut, swing.open.opposite())
  tip = square.corner(swing.shut.opposite(), swing.open)
  Html.join([svg.quarter_circle(:swing, hinge, latch, tip), svg.polylines(:leaf, [[hinge, tip]])])
}
