// Takes a plan all the way to a finished sheet.
import ./house_drawing
import ./houses
import ./labels
import ./layouts { Fit }
import ./openings
import ./plans { Plan, Refusal }
import ./sheets { Sheet }
import ./svg
import ./tier_drawing
import ./title_block

pub data Drawing { fit: Fit, svg: Text }

pub fn draw(plan: Plan, choices: [Sheet]) -> Drawing {
  house = houses.build(plan)
  cuts = openings.cut_all(plan, house) catch misfit { fail misfit.refusal(plan) }
  survey = layouts.survey(plan.units, house, cuts)
  fit = survey.best_fit(choices) else fail too_large(choices)
  layout = survey.lay_out(fit.scale)
  page = fit.sheet.page_around(layout.bounds)
  layers = [
    tier_drawing.extension_lines(layout.tiers, fit.scale),
    house_drawing.draw(house, cuts, fit.scale),
    svg.group(
      "labels",
      labels.inside(house, cuts, fit.scale).map(label => svg.text(:black, label)),
    ),
    tier_drawing.draw(layout.tiers, fit.scale),
    title_block.draw(plan.title, fit, page),
  ]
  Drawing { fit, svg: svg.document(plan.title, page, layers) }
}

fn too_large(choices: [Sheet]) -> Refusal {
  names = choices.map(sheet => sheet.name()).join(" or ")
  Refusal {
    line: none,
    message: "the plan and its dimensions don't fit {names} at any standard scale",
  }
}
