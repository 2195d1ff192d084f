// Runs the real main on a simulated machine. Its tests are in the main_*.tests files, by subject,
// and this has what they share.
import server/scenarios { read_file, write_file }
import ./ruler { Printout, read_svg }

pub const cottage: Str = embed "../examples/cottage.plan"
pub const ranch: Str = embed "../examples/ranch.plan"

pub const usual_walls = "walls outside 300mm inside 100mm"

pub const coats = """
  room Hall 3m x 3m
  room Cupboard 900mm x 500mm north of Hall
  door Coats 762mm south of Cupboard centered
  """

pub const uneven_rooms = "room A 3m x 4m\nroom B 3m x 4002mm east of A"

pub const remodel = "new.plan --existing old.plan"

pub fn with_tool(scene: fn()) {
  scenarios.run(main, autostart: false, files: [("cottage", cottage), ("ranch", ranch)], scene)
}

pub fn write_plans(old_rooms: Str, new_rooms: Str) {
  write_file("old.plan", "{usual_walls}\n{old_rooms}\n")
  write_file("new.plan", "{usual_walls}\n{new_rooms}\n")
}

pub fn saved_text(name: Str) -> Text { read_file(name) else panic("nothing was saved") }
pub fn saved_sheet(name: Str) -> Printout { read_svg(saved_text(name)) }
