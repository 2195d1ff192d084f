// Draws the house itself: its floors, walls, doors and windows.
import markup
import ./houses { House }
import ./openings { Cut, Swing }
import ./scales { Scale }
import ./svg
import ./walls { Shape }
import ./geometry

// In a remodel, the part of the walls that's `new` is hatched, and the rest is gray.
pub fn draw(
  house: House,
  cuts: [Cut],
  scale: Scale,
  new: Shape = Shape { pieces: [], edges: [] },
) -> Html {
  floors = house.rooms.map(room => room.floor) + cuts.map(cut => cut.gap)
  shape = walls.join(house, cuts)
  kept = geometry.all_without(shape.pieces, new.pieces)
  Html.join([
    svg.boxes(:floor, floors.map(floor => scale.rect(floor))),
    svg.boxes(:wall, kept.map(piece => scale.rect(piece))),
    svg.boxes(:new_wall, new.pieces.map(piece => scale.rect(piece))),
    svg.lines(:fine, new.edges.map(edge => scale.rect(edge))),
    Html.join(cuts.map(cut => draw_fitting(cut, scale))),
    svg.lines(:outline, shape.edges.map(edge => scale.rect(edge))),
  ])
}

fn draw_fitting(cut: Cut, scale: Scale) -> Html {
  gap = scale.rect(cut.gap)
  match cut.fitting {
    :door(swing) if cut.is_outside =>
      Html.join([svg.lines(:threshold, [gap.border(cut.side)]), draw_swing(swing, scale)])
    :door(swing) => draw_swing(swing, scale)
    :window => {
      depth = gap.span(cut.side.across())
      glass = gap.with_span(cut.side.across(), depth.centered(depth.length() / 4))
      Html.join([svg.boxes(:window, [gap]), svg.boxes(:glass, [glass])])
    }
    :doorless => svg.lines(:threshold, [gap.border(cut.side), gap.border(cut.side.opposite())])
  }
}

fn draw_swing(swing: Swing, scale: Scale) -> Html {
  square = scale.rect(swing.square)
  hinge = square.corner(swing.shut, swing.open)
  latch = square.corner(swing.shut, swing.open.opposite())
  tip = square.corner(swing.shut.opposite(), swing.open)
  Html.join([svg.quarter_circle(:swing, hinge, latch, tip), svg.polylines(:leaf, [[hinge, tip]])])
}
