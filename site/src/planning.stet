// The plan that's being edited in the planner. It touches no game until Plant or Keep my trees.
import extra/sortable { Move }
import ./rules/plans { Piece, Plan, first_plan, most_trees }
import ./rules/shapes { HalfWidths }
import ./session
import ./sharing

// A goblet, which has twigs to clear wherever it stands.
const first_half_widths: HalfWidths = [200, 60, 60, 160, 260]

// A piece without its widths, as the planner's menus and Add buttons offer it.
pub type Kind = wild | umbrella | hourglass | arch | own

fn Kind.piece(self, half_widths: HalfWidths) -> Piece {
  match self {
    :wild => :wild
    :umbrella => :umbrella
    :hourglass => :hourglass
    :arch => :arch
    :own => :own(half_widths)
  }
}

pub fn Kind.title(self) -> Text { @piece(first_half_widths).title() }

// A piece as it's edited. It keeps its widths while it's tried as another kind.
pub data Entry { key id: Int, kind: Kind, half_widths: HalfWidths = first_half_widths }

fn Entry.new(id: Int, piece: Piece) -> Entry {
  match piece {
    :wild => Entry { id, kind: :wild }
    :umbrella => Entry { id, kind: :umbrella }
    :hourglass => Entry { id, kind: :hourglass }
    :arch => Entry { id, kind: :arch }
    :own(half_widths) => Entry { id, kind: :own, half_widths }
  }
}

pub var is_open = false
pub var entries = List<Entry>()
pub var mark = first_plan.mark

pub live plan = Plan {
  row: @entries.map(entry => entry.kind.piece(entry.half_widths)),
  mark: @mark,
}

pub live refusal = @plan.refusal()

// A row can go one piece over the limit, and no farther, so that it can always be drawn.
pub live can_add = @plan.tree_count() <= most_trees

// The giraffes mustn't eat a sculpture while its owner is planning.
pub fn open(start: Plan) {
  session.pause()
  @entries = List.filled_by(start.row.size, place => Entry(place, start.row[place]))
  @mark = start.mark
  @is_open = true
}

pub fn close() {
  @is_open = false
  sharing.forget_link()
}

pub fn plant() {
  if session.plant(@plan) { close() }
}

pub fn keep_trees() {
  session.keep_trees(@plan)
  close()
}

// Returns the new piece's id.
pub fn add(kind: Kind) -> Int {
  id = (@entries.map(entry => entry.id).max() else 0) + 1
  @entries.push(Entry { id, kind })
  id
}

pub fn remove(id: Int) { @entries.retain(entry => entry.id != id) }
pub fn reorder(move: Move<Int>) { move.apply(edit @entries, entry => entry.id) }
pub fn set_mark(mark: Int) { @mark = mark }

pub fn set_kind(id: Int, kind: Kind) {
  if edit @entries.first_where(entry => entry.id == id) is some(entry) { entry.kind = kind }
}

pub fn set_half_width(id: Int, level: Int, half_width: Int) {
  if edit @entries.first_where(entry => entry.id == id) is some(entry) {
    entry.half_widths[level] = half_width
  }
}
