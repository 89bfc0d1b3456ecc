// The square patches that a shore is scored in. They're numbered in rows, as its cells are, and
// those along its last column and row may be cut short.
import ./sand { Side }

pub const patch_side = 8

// A side has at most 2,048 cells. With a looser bound, raking is about 5% slower.
type PatchCount = Int where 1 <= it <= 256

pub data Grid { across: PatchCount, down: PatchCount }

pub fn Grid.over(columns: Side, rows: Side) -> Grid {
  Grid { across: columns.ceil_div(patch_side), down: rows.ceil_div(patch_side) }
}

pub inline fn Grid.size(self) -> Size { @across * @down }

pub inline fn Grid.has(self, column: Int, row: Int) -> Bool {
  0 <= column < @across and 0 <= row < @down
}
