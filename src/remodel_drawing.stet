// Draws the new house with the work on it.
import markup
import ./geometry { Rect }
import ./house_drawing
import ./lettering { Label }
import ./remodels { Remodel }
import ./scales { Scale }
import ./svg
import ./walls { Shape }

const mask_margin = 180

// A mask goes where a label's margin meets a dash's, so text any nearer than this hides some
// dashes.
pub const mask_reach = 2 * mask_margin

// New wall goes on last, with a fine outline, since a heavy line would fill up a thin one.
pub fn draw(remodel: Remodel, labels: [Label], scale: Scale) -> Html {
  new = Shape(remodel.proposed.solid_not_in(remodel.existing), [])
  gone = Shape(remodel.gone(), [])
  dashes = gone.edges.map(edge => scale.rect(edge))
  Html.join([
    svg.hatching,
    house_drawing.draw(remodel.proposed, scale, new.pieces),
    svg.lines(:removed_wall, dashes),
    svg.boxes(:mask, masks(dashes, labels)),
    svg.boxes(:new_wall, new.pieces.map(piece => scale.rect(piece))),
    svg.lines(:fine, new.edges.map(edge => scale.rect(edge))),
  ])
}

// A patch of floor under a label keeps a dashed line from striking it out.
fn masks(dashes: [Rect], labels: [Label]) -> List<Rect> {
  inked = dashes.map(dash => dash.grown(_ => mask_margin))
  labels.flat_map(label => {
    box = label.bounds().grown(_ => mask_margin)
    inked.filter(ink => ink.overlaps(box)).map(ink => ink.common(box))
  })
}
