// Paper, and how much of it the drawing may use.
import ./geometry { Rect }
import ./scales { mm }

pub table Paper | title: Str | short: Int | long: Int {
  a5            | "A5"       | 148_000    | 210_000
  a4            | "A4"       | 210_000    | 297_000
  a3            | "A3"       | 297_000    | 420_000
  a2            | "A2"       | 420_000    | 594_000
  a1            | "A1"       | 594_000    | 841_000
  a0            | "A0"       | 841_000    | 1_189_000
  letter        | "Letter"   | 215_900    | 279_400
  legal         | "Legal"    | 215_900    | 355_600
  tabloid       | "Tabloid"  | 279_400    | 431_800
  arch_c        | "ARCH-C"   | 457_200    | 609_600
  arch_d        | "ARCH-D"   | 609_600    | 914_400
  arch_e        | "ARCH-E"   | 914_400    | 1_219_200
}

pub Paper is Shown {
  fn text(self) -> Text { @title }
}

pub Paper is FromText {
  misfit = "has to be one of A5 to A0, Letter, Legal, Tabloid, ARCH-C, ARCH-D or ARCH-E"

  fn read(text: Str) -> Paper? {
    Paper.all.first_where(paper => paper.title.equals_no_case_ascii(text))
  }
}

pub type Orientation = landscape | portrait

pub data Sheet { paper: Paper, orientation: Orientation }

// From the paper's edge inward there's a margin, a border, the title block at the bottom, and
// padding.
pub const margin = 8 * mm
pub const title_block_height = 14 * mm
const padding = 2 * mm

pub fn Sheet.name(self) -> Text { "{@paper.title} {@orientation.name}" }

fn Sheet.width(self) -> Int {
  if @orientation == :landscape { @paper.long } else { @paper.short }
}

fn Sheet.height(self) -> Int {
  if @orientation == :landscape { @paper.short } else { @paper.long }
}

// The page is this sheet of paper, and the drawing stays 10 mm from its edges, or at the foot 24.
pub spec fn Sheet.frames(self, page: Rect, drawing: Rect) -> Bool {
  (width, height) = match @orientation {
    :landscape => (@paper.long, @paper.short)
    :portrait => (@paper.short, @paper.long)
  }

  page.x.high - page.x.low == width
    and page.y.high - page.y.low == height
    and page.x.low + 10_000 <= drawing.x.low
    and drawing.x.high + 10_000 <= page.x.high
    and page.y.low + 10_000 <= drawing.y.low
    and drawing.y.high + 24_000 <= page.y.high
}

pub fn Sheet.has_room_for(self, drawing: Rect) -> Bool {
  // It only says no if there's no way to lay the paper under the drawing.
  claim every page: Rect {
    if @frames(page, drawing) { result }
  }

  drawing.x.length() <= @width() - 2 * (margin + padding)
    and drawing.y.length() <= @height() - 2 * (margin + padding) - title_block_height
}

// Where the paper's edges are, once it's centered under a drawing.
pub fn Sheet.page_around(self, drawing: Rect) -> Rect {
  claim if @has_room_for(drawing) { @frames(result, drawing) }

  content = drawing.grown(side => if side == :south { title_block_height } else { 0 })
  Rect { x: content.x.centered(@width()), y: content.y.centered(@height()) }
}
