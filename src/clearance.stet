// Tracks the air that a crane needs over some pieces, so that one look tells whether another piece
// blocks any of them.
import ./ship { Area, Piece, blocks }

// For each bay and column, the height above which everything has to be cleared. No piece is as high
// as 100, so that asks for nothing.
pub type Clearance { heights: [[u8; 100]; 100] = [[100; 100]; 100] }

pub fn Clearance.new() -> Clearance { Clearance {} }

pub spec fn intrudes(clearance: Clearance, piece: Piece) -> Bool {
  area = piece.area()
  any bay in area.first_bay..=area.last_bay {
    any column in area.left..=area.right { clearance.heights[bay][column] < piece.height() }
  }
}

pub fn Clearance.is_blocked_by(self, piece: Piece) -> Bool {
  claim result == intrudes(self, piece)

  area = piece.area()
  for bay in area.first_bay..=area.last_bay {
    for column in area.left..=area.right {
      if @heights[bay][column] < piece.height() { return true }
    }
  }

  false
}

pub fn Clearance.keep_clear_above(edit self, piece: Piece) {
  claim every other: Piece {
    intrudes(self, other) == (intrudes(old self, other) or blocks(other, piece))
  } by {
    // Where two areas overlap, they share this corner.
    spec bay = max(other.area().first_bay, piece.area().first_bay)
    spec column = max(other.area().left, piece.area().left)
    prove if blocks(other, piece) { @heights[bay][column] < other.height() }
  }

  @lower(piece.area(), u8(piece.height()))
}

fn Clearance.lower(edit self, area: Area, height: u8) {
  claim every bay in 0..100 {
    every column in 0..100 {
      before = (old self).heights[bay][column]
      is_inside = area.first_bay <= bay <= area.last_bay and area.left <= column <= area.right
      @heights[bay][column] == if is_inside { min(before, height) } else { before }
    }
  }

  for bay in area.first_bay..area.last_bay + 1 {
    for column in area.left..area.right + 1 {
      @heights[bay][column] = min(@heights[bay][column], height)
    }
  }
}
