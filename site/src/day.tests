fn run_for(edit day: Day, seconds: Int) {
  for _ in 0..seconds * 4 { day.step(0.25) }
}

test "a day goes through its four phases, and then the next begins" {
  var day = Day.first(), seen = List<(Int, Phase)>()
  for _ in 0..120 {
    if seen.last() != (day.number, day.phase) { seen.push((day.number, day.phase)) }
    run_for(edit day, 1)
  }

  expect seen == [(1, :morning), (1, :tide), (1, :evening), (1, :night), (2, :morning), (2, :tide)]
}

test "the tide waits for someone who keeps raking, but not once it has turned" {
  var day = Day.first()
  for _ in 0..60 {
    run_for(edit day, 5)
    day.hold()
  }

  expect day.phase == :morning
  run_for(edit day, 7)
  for _ in 0..58 {
    day.hold()
    run_for(edit day, 1)
  }

  expect day.phase == :evening
}

test "a second tide can be called in the evening, on the same day" {
  var day = Day.first()
  run_for(edit day, 70)
  day.call_tide()
  expect day.phase == :tide and day.number == 1
}

type Wish = wait(u8) | hold | tide | storm

test "whatever is asked for, the water never jumps" (wishes: List<Wish>) {
  var day = Day.first()
  for wish in wishes {
    before = day.flood()
    match wish {
      :wait(steps) => {
        for _ in 0..steps {
          last = day.flood()
          day.step(0.1)
          expect day.flood().is_near(last, 0.03)
        }

        continue
      }
      :hold => day.hold()
      :tide => day.call_tide()
      :storm => day.call_storm()
    }

    expect day.flood() == before
  }
}

test "the ebb begins just as the water starts to fall, and lasts through the evening" {
  var day = Day.first()
  while day.phase != :night {
    before = day.flood()
    day.step(0.25)
    expect day.has_ebbed() == (day.flood() < before or day.phase == :evening)
  }
}
