// How the apprentice's master would chalk each room. These are the game's hints.
import ./level { Level }
import ./rules/grid { Cell }
import ./rules/trail { Trail, trail_through }

pub fn masters_trails(level: Level) -> List<Trail> {
  corners_in(level).map(corners => trail_through(corners.map(((x, y)) => Cell(x, y))))
}

fn corners_in(level: Level) -> List<List<(Int, Int)>> {
  match level {
    :garret => [open_circle(), [(67, 38), (57, 16)], [(92, 81), (106, 90)], [(126, 90), (126, 30)]]
    :scullery => [
      [(84, 72), (126, 14)],
      [(44, 57), (72, 41)],
      [(10, 95), (36, 65)],
      [(70, 80), (42, 89)],
      [(34, 95), (16, 103)],
    ]
    :library => [[(36, 52), (52, 52)], [(108, 54), (120, 74)], [(46, 80), (94, 80), (94, 117)]]
    :undercroft =>
      dots(120, [10, 34, 60, 85]) + dots(88, [110, 85, 60, 34]) + dots(56, [10, 34, 60, 85])
    :glasshouse => [[(2, 10), (58, 68), (68, 78), (94, 78), (94, 28)], [(90, 21), (26, 21)]]
    :study => [
      [(124, 26), (120, 76), (104, 90), (104, 117)],
      [(106, 26), (32, 30), (23, 38), (23, 84), (30, 88)],
      [(86, 90), (64, 66)],
      [(52, 54), (36, 49)],
    ]
    :spare | :guest => []
  }
}

fn open_circle() -> List<(Int, Int)> {
  List.filled_by(67, step => {
    angle = F64(60 + 5 * step).to_radians()
    ((80.0 + 24.8 * angle.cos()).to_int_clamped(), (60.0 + 24.8 * angle.sin()).to_int_clamped())
  })
}

fn dots(x: Int, rows: [Int]) -> List<List<(Int, Int)>> { rows.map(y => [(x, y)]) }
