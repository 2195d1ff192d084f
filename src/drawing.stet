// Takes a plan all the way to a finished sheet.
import ./geometry { Rect }
import ./house_drawing
import ./houses { House }
import ./labels
import ./layouts { Fit, Layout, Survey }
import ./lettering { Label }
import ./openings { Cut }
import ./plans { Plan, Refusal }
import ./sheets { Sheet }
import ./svg
import ./tier_drawing
import ./title_block

// All that goes on the sheet. The house and its cuts are in ground steps, and the rest is on paper.
pub type Drawing {
  title: Text,
  house: House,
  cuts: List<Cut>,
  pub readonly fit: Fit,
  layout: Layout,
  labels: List<Label>,
  page: Rect,
}

pub fn draw(plan: Plan, choices: [Sheet]) -> Drawing {
  house = houses.build(plan)
  cuts = openings.cut_all(plan, house) catch misfit { fail misfit.refusal(plan) }
  survey = layouts.survey(plan.units, house, cuts)
  fit = survey.best_fit(choices) else fail too_large(choices)
  drawing = arrange(plan.title, house, cuts, survey, fit)
  if drawing.labels.first_where(label => label.font_size <= 0) is some(label) {
    fail too_small(label, fit)
  }

  drawing
}

fn arrange(
  title: Str,
  take house: House,
  take cuts: List<Cut>,
  survey: Survey,
  fit: Fit,
) -> Drawing {
  proved require openings.are_clear(cuts, house)

  layout = survey.lay_out(fit.scale)
  page = fit.sheet.page_around(layout.bounds)
  inside = labels.inside(house, cuts, fit.scale)
  Drawing { title, house, cuts, fit, layout, labels: inside, page }
}

pub fn Drawing.svg(self) -> Text {
  svg.document(@title, @page, [
    tier_drawing.extension_lines(@layout.tiers, @fit.scale),
    house_drawing.draw(@house, @cuts, @fit.scale),
    svg.group("labels", @labels.map(label => svg.text(:black, label))),
    tier_drawing.draw(@layout.tiers, @fit.scale),
    title_block.draw(@title, @fit, @page),
  ])
}

fn too_large(choices: [Sheet]) -> Refusal {
  names = choices.map(sheet => sheet.name()).join(" or ")
  Refusal {
    line: none,
    message: "the plan and its dimensions don't fit {names} at any standard scale",
  }
}

// A label that has shrunk to nothing would be missing from the sheet.
fn too_small(label: Label, fit: Fit) -> Refusal {
  Refusal {
    line: none,
    message: "there's no space to write \"{label.text}\" inside the house at {fit.scale.name()}",
  }
}
