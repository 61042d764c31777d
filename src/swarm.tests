fn sparks_of(swarm: Swarm, first: Int = 0, end: Int = max_count) -> List<Spark> {
  var sparks = List<Spark>()
  swarm.each_spark(first, end, (_, spark) => sparks.push(spark))
  sparks
}

fn places(swarm: Swarm, age: Frame) -> Text {
  sparks_of(swarm).map(spark => "{spark.position(age)}").join(" ")
}

test "a ring's angles go clockwise from the right, and right angles stay on their line" {
  ring = Swarm { sprite: 0, speed: 2 * unit, count: 4, fan: 90 * unit }
  expect places(ring, 1000) == "2000,0 0,2000 -2000,0 0,-2000"
  expect places(Swarm { ..ring, count: 1, volleys: 2, spin: -450 * unit }, 1) == "2,0 0,-2"
}

test "a gap spaces a volley's sparks, and a drift spaces the volleys" {
  wall = Swarm { sprite: 0, count: 2, gap: (5 * unit, 0), volleys: 2, drift: (0, -unit) }
  expect places(wall, 0) == "0,0 5,0 0,-1 5,-1"
}

test "a spark is on the pixel that its position rounds down to" {
  slow = Swarm { sprite: 0, speed: unit / 10, count: 2, fan: 180 * unit }
  expect places(slow, 9) == "0,0 -1,0" and places(slow, 10) == "1,0 -1,0"
}

test "a pull changes the velocity after each frame" {
  [spark] = sparks_of(Swarm { sprite: 0, pull: (0, unit) }) else panic("there's one spark")
  expect List.filled_by(5, age => spark.position(age).y) == [0, 0, 1, 3, 6]
}

test "only the volleys in a range of frames are listed" {
  swarm = Swarm { sprite: 0, at: 10, volleys: 4, every: 5 }
  expect sparks_of(swarm).map(spark => spark.born) == [10, 15, 20, 25]
  expect sparks_of(swarm, 11, 25).map(spark => spark.born) == [15, 20]
  expect sparks_of(swarm, -7, 11).map(spark => spark.born) == [10]
  expect sparks_of(swarm, 0, 10).is_empty()
}

test "a spark that's thrown out of the area is near it again when it falls back" {
  area = Area.of_size(10, 10)
  thrown = Swarm { sprite: 0, angle: 270 * unit, speed: 5 * unit, pull: (0, unit) }
  [spark] = sparks_of(thrown) else panic("there's one spark")
  expect spark.position(5).y == -15 and spark.next_near(5, max_count, area) == 10
  expect spark.position(12).y == 6 and spark.next_near(12, max_count, area) == 12
  expect spark.next_near(13, max_count, area) is none
}

test "a spark may enter an area that it only touches at the top of its flight" {
  thrown = Swarm { sprite: 0, angle: 270 * unit, speed: 5 * unit, pull: (0, unit) }
  [spark] = sparks_of(thrown) else panic("there's one spark")
  top = Area { left: 0, top: -15, right: 0, bottom: -15 }
  expect spark.may_enter(0, 12, top) and not spark.may_enter(0, 2, top)
  expect not spark.may_enter(0, 12, Area { ..top, left: 1, right: 1 })
}

test "the largest numbers don't overflow" {
  most = each(-1, 1) * max_amount * unit
  swarm = Swarm {
    sprite: 0,
    from: (most, most),
    speed: most,
    pull: (most.sign() * max_pull * unit, 0),
    gap: (most, most),
    drift: (most, most),
    fan: most,
    spin: most,
  }

  last = swarm.spark(max_count - 1, max_count - 1)
  expect last.next_near(each(0, max_count / 2, max_count - 1), max_count, Area.of_size(9, 9))
    is none
}
