// A rectangle of whole-number positions. All four of its edges belong to it.
pub data Area { left: Int, right: Int, bottom: Int, top: Int } where left <= right, bottom <= top

// The smallest area that holds both (x, y) and (other_x, other_y).
pub fn Area.between(x: Int, y: Int, other_x: Int, other_y: Int) -> Area {
  Area {
    left: min(x, other_x),
    right: max(x, other_x),
    bottom: min(y, other_y),
    top: max(y, other_y),
  }
}

pub fn Area.at(x: Int, y: Int) -> Area { Area { left: x, right: x, bottom: y, top: y } }

pub fn Area.row_above(self) -> Area { Area { ..self, bottom: @top + 1, top: @top + 1 } }

// The same area with x and y swapped, which makes a column a row and a row a column.
pub fn Area.transposed(self) -> Area {
  Area { left: @bottom, right: @top, bottom: @left, top: @right }
}

pub fn Area.width(self) -> Int { @right - @left + 1 }

pub fn Area.height(self) -> Int { @top - @bottom + 1 }

pub spec fn Area.has(self, x: Int, y: Int) -> Bool { @left <= x <= @right and @bottom <= y <= @top }

pub fn Area.overlaps(self, other: Area) -> Bool {
  @left <= other.right and other.left <= @right and @bottom <= other.top and other.bottom <= @top
}

pub fn Area.contains(self, other: Area) -> Bool {
  @left <= other.left and other.right <= @right and @bottom <= other.bottom and other.top <= @top
}

pub fn Area.hull(self, other: Area) -> Area {
  Area {
    left: min(@left, other.left),
    right: max(@right, other.right),
    bottom: min(@bottom, other.bottom),
    top: max(@top, other.top),
  }
}
