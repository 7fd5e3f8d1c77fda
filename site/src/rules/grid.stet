// The fine grid that lies under every room.

pub const columns = 160
pub const rows = 120
pub const cell_count = columns * rows

pub type Column = Int where 0 <= it < columns
pub type Row = Int where 0 <= it < rows

pub data Cell { x: Column, y: Row }

// Lengths are in tenths of a cell, so that a diagonal step is a whole number too.
pub const straight_step = 10
pub const diagonal_step = 14

pub fn Cell.new(x: Column, y: Row) -> Cell { Cell { x, y } }

// The cell's place in a list that has an item for each cell.
pub fn Cell.index(self) -> Int { @y * columns + @x }

// Whether a loop that goes a row at a time has passed this cell when it gets to `x` and `y`.
pub spec fn Cell.is_before(self, x: Int, y: Int) -> Bool { @y < y or (@y == y and @x < x) }

// Each cell has up to eight neighbors.
pub fn Cell.is_next_to(self, other: Cell) -> Bool {
  self != other and -1 <= @x - other.x <= 1 and -1 <= @y - other.y <= 1
}

pub fn Cell.is_within_a_step_of(self, other: Cell) -> Bool { self == other or @is_next_to(other) }

pub fn Cell.squared_distance_to(self, other: Cell) -> Int {
  (@x - other.x) * (@x - other.x) + (@y - other.y) * (@y - other.y)
}

pub fn step_length(from: Cell, to: Cell) -> Int {
  if from.x == to.x or from.y == to.y { straight_step } else { diagonal_step }
}

// A step's length is its true length in tenths of a cell, rounded down.
pub proof fn steps_are_true_to_length(from: Cell, to: Cell) {
  spec length = step_length(from, to)

  require from.is_next_to(to)

  claim length * length <= 100 * from.squared_distance_to(to) < (length + 1) * (length + 1)
}

// The cells of a straight line, leaving out `from` so that lines can be joined end to end.
pub fn line_after(from: Cell, to: Cell) -> List<Cell> {
  claim every i, cell in result {
    cell.is_within_a_step_of(if i == 0 { from } else { result[i - 1] })
  }

  claim (result.last() else from) == to

  steps = max((to.x - from.x).abs(), (to.y - from.y).abs())
  var cells = List<Cell>()
  for step in 1..steps + 1 {
    spec last = cells.last() else from

    invariant if steps > 0 {
      last.x == part_way(from.x, to.x, step - 1, steps)
        and last.y == part_way(from.y, to.y, step - 1, steps)
    }

    proof moves_by_one_at_most(from.x, to.x, step, steps)
    proof moves_by_one_at_most(from.y, to.y, step, steps)
    cells.push(Cell(part_way(from.x, to.x, step, steps), part_way(from.y, to.y, step, steps)))
  }

  cells
}

fn part_way(from: Int, to: Int, step: Int, steps: Int) -> Int {
  from + (2 * (to - from) * step + steps).floor_div(2 * steps)
}

proof fn moves_by_one_at_most(from: Column, to: Column, step: Int, steps: Column) {
  require 1 <= step <= steps and (to - from).abs() <= steps
  claim -1 <= part_way(from, to, step, steps) - part_way(from, to, step - 1, steps) <= 1
}

// These go clockwise.
pub type Edge = top | right | bottom | left

pub fn Cell.nearest_edge(self) -> Edge {
  (across, down) = (min(@x, columns - 1 - @x), min(@y, rows - 1 - @y))
  if across < down {
    return if across == @x { :left } else { :right }
  }

  if down == @y { :top } else { :bottom }
}

// A rectangle of cells.
pub data Area { left: Column, top: Row, width: u8, height: u8 }

pub fn Area.new(left: Column, top: Row, width: u8, height: u8) -> Area {
  Area { left, top, width, height }
}

pub fn Area.has(self, cell: Cell) -> Bool {
  @left <= cell.x < @left + @width and @top <= cell.y < @top + @height
}

// The area's cells, a row at a time.
pub fn Area.cells(self) -> List<Cell> {
  claim every cell: Cell { result.has(cell) == @has(cell) }

  var cells = List<Cell>()
  for y in @top..min(@top + @height, rows) {
    for x in @left..min(@left + @width, columns) {
      invariant every cell: Cell { cells.has(cell) == (@has(cell) and cell.is_before(x, y)) }

      cells.push(Cell(x, y))
    }
  }

  cells
}

pub fn all_cells() -> List<Cell> { Area(0, 0, columns, rows).cells() }
