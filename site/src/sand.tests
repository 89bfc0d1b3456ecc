test "a flat shore is level everywhere" {
  bed = Bed.flat(3, 2)
  expect bed.size() == 6
  for cell in 0..6 {
    expect bed.height(cell) == level and bed.drawing[cell] is none
  }
}

test "a place past an edge is the nearest cell inside" {
  bed = Bed.flat(3, 2)
  expect [bed.cell(1, 1), bed.cell(-4, 1), bed.cell(9, -1), bed.cell(9, 9)] == [4, 3, 2, 5]
}

test "a rake moves the kind that it's asked to, and the heights that it leaves are recorded" {
  var bed = Bed.flat(3, 1)
  bed.rake(:black, 0, 2, 150)
  expect bed.black == [250, 400, 550] and bed.pale == [1600, 1600, 1600]
  expect bed.drawing == [some(1850), none, some(2150)]
}

test "a cell gives no more grains than it has, and the record is of what really moved" {
  var bed = Bed.flat(2, 1)
  bed.rake(:pale, 0, 1, 5000)
  expect bed.pale == [0, 3200] and bed.drawing == [some(400), some(3600)]
}

test "a full cell takes no more grains, and they stay where they were" {
  var bed = Bed.flat(50, 1)
  for cell in 1..50 { bed.rake(:pale, cell, 0, 1600) }
  expect bed.pale[0] == 65_535 and bed.pale[49] == 1600
}

fn carried(grain: Grain, flow_here: Flow, flow_there: Flow) -> Int {
  var bed = Bed.flat(2, 1)
  bed.carry([flow_here, flow_there], grain, 0, 1, 7)
  expect bed.drawing == [none, none]
  Int(bed.count(grain, 1)) - grain.per_cell
}

test "black grains need stronger water than pale ones, whichever way it runs" {
  expect [carried(:pale, 19, 99), carried(:pale, 20, 1), carried(:pale, -20, 1)] == [0, 7, 7]
  expect [carried(:black, 44, 99), carried(:black, 45, 1), carried(:black, -45, 1)] == [0, 7, 7]
}

test "no grain is carried onto dry sand" { expect carried(:pale, 120, 0) == 0 }

test "water fills a cell up to the highest heap, with either kind, and no further" (grain: Grain) {
  var bed = Bed.flat(4, 1)
  flows = List<Flow>.filled(4, 99)
  bed.rake(:pale, 1, 0, 1600)
  bed.rake(:pale, 2, 0, 300)
  bed.carry(flows, grain, 3, 0, 250)
  expect bed.height(0) == 4000 and bed.height(3) == 1900

  // A rake can heap it higher, and then water only takes from it.
  bed.rake(:pale, 2, 0, 300)
  bed.carry(flows, grain, 3, 0, 250)
  expect bed.height(0) == 4300
  bed.carry(flows, grain, 0, 3, 50)
  expect bed.height(0) == 4250
}
