// Where everything stands in each room.
import ./rules/grid { Area, Cell, Column, Row }
import ./rules/imp { Breed, Imp }
import ./rules/layout { Layout }
import ./rules/plan { Kind, Piece, Plan }

fn piece(kind: Kind, left: Column, top: Row, width: u8, height: u8) -> Piece {
  Piece { kind, area: Area(left, top, width, height) }
}

fn imp(breed: Breed, x: Column, y: Row) -> Imp { Imp { breed, hole: Cell(x, y) } }

pub const garret = Plan {
  bed: Area(70, 46, 20, 28),
  chalk: 3200,
  imps: [imp(:grub, 8, 60)],
  furniture: [
    piece(:wardrobe, 30, 4, 30, 14),
    piece(:chest, 108, 20, 22, 13),
    piece(:desk, 104, 88, 30, 16),
    piece(:stool, 90, 95, 9, 9),
    piece(:crate, 4, 100, 16, 16),
    piece(:crate, 20, 105, 11, 11),
    piece(:fern, 143, 5, 12, 12),
  ],
}

pub const scullery = Plan {
  bed: Area(126, 46, 20, 28),
  chalk: 2200,
  imps: [imp(:needle, 8, 30), imp(:lummox, 8, 88)],
  furniture: [
    piece(:hearth, 60, 4, 36, 13),
    piece(:cauldron, 69, 28, 18, 18),
    piece(:barrel, 32, 18, 14, 14),
    piece(:barrel, 31, 36, 14, 14),
    piece(:barrel, 33, 54, 14, 14),
    piece(:barrel, 31, 84, 14, 14),
    piece(:desk, 68, 70, 18, 32),
    piece(:stool, 96, 82, 9, 9),
    piece(:crate, 140, 100, 16, 16),
    piece(:crate, 128, 105, 12, 11),
    piece(:chest, 124, 4, 24, 12),
  ],
}

pub const library = Plan {
  bed: Area(70, 84, 20, 28),
  chalk: 1600,
  imps: [imp(:grub, 24, 8), imp(:grub, 151, 24), imp(:needle, 80, 8)],
  furniture: [
    piece(:bookcase, 16, 24, 40, 8),
    piece(:bookcase, 66, 24, 28, 8),
    piece(:bookcase, 104, 24, 34, 8),
    piece(:bookcase, 4, 48, 34, 8),
    piece(:bookcase, 50, 48, 60, 8),
    piece(:bookcase, 122, 48, 34, 8),
    piece(:desk, 18, 78, 30, 16),
    piece(:stool, 28, 98, 9, 9),
    piece(:bookcase, 118, 72, 8, 32),
    piece(:fern, 142, 102, 13, 13),
    piece(:stool, 136, 76, 9, 9),
  ],
}

pub const undercroft = Plan {
  bed: Area(14, 22, 20, 28),
  chalk: 800,
  imps: [imp(:lummox, 140, 8), imp(:lummox, 151, 34)],
  furniture: [
    piece(:pillar, 50, 16, 12, 12),
    piece(:pillar, 50, 41, 12, 12),
    piece(:pillar, 50, 67, 12, 12),
    piece(:pillar, 50, 92, 12, 12),
    piece(:pillar, 82, 16, 12, 12),
    piece(:pillar, 82, 41, 12, 12),
    piece(:pillar, 82, 67, 12, 12),
    piece(:pillar, 82, 92, 12, 12),
    piece(:pillar, 114, 16, 12, 12),
    piece(:pillar, 114, 41, 12, 12),
    piece(:pillar, 114, 67, 12, 12),
    piece(:pillar, 114, 92, 12, 12),
    piece(:barrel, 141, 46, 14, 14),
    piece(:barrel, 141, 61, 14, 14),
    piece(:crate, 4, 4, 15, 15),
    piece(:crate, 19, 4, 11, 11),
    piece(:chest, 4, 104, 24, 12),
  ],
}

pub const glasshouse = Plan {
  bed: Area(70, 46, 20, 28),
  chalk: 2400,
  imps: [imp(:needle, 8, 20), imp(:needle, 151, 100), imp(:grub, 40, 111)],
  furniture: [
    piece(:fern, 24, 34, 16, 16),
    piece(:fern, 46, 14, 14, 14),
    piece(:fern, 88, 14, 16, 16),
    piece(:fern, 118, 26, 14, 14),
    piece(:fern, 122, 62, 18, 18),
    piece(:fern, 96, 92, 14, 14),
    piece(:fern, 54, 86, 14, 14),
    piece(:fern, 22, 70, 16, 16),
    piece(:barrel, 141, 5, 14, 14),
    piece(:crate, 4, 103, 13, 13),
    piece(:desk, 4, 52, 12, 24),
  ],
}

pub const study = Plan {
  bed: Area(96, 44, 20, 28),
  chalk: 3200,
  imps: [imp(:needle, 8, 104), imp(:grub, 20, 8), imp(:lummox, 151, 16), imp(:grub, 120, 111)],
  furniture: [
    piece(:hearth, 56, 4, 36, 13),
    piece(:bookcase, 4, 30, 8, 48),
    piece(:cauldron, 48, 50, 20, 20),
    piece(:desk, 28, 86, 36, 16),
    piece(:stool, 30, 66, 9, 9),
    piece(:wardrobe, 142, 56, 14, 30),
    piece(:chest, 84, 88, 22, 12),
    piece(:bookcase, 104, 20, 30, 8),
    piece(:fern, 26, 24, 13, 13),
    piece(:barrel, 141, 101, 14, 14),
  ],
}

// The Spare Room, until it's furnished.
pub const bare_room: Layout = Plan { ..garret, furniture: [] }
