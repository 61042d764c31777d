import ./painter { column, drawn }
import ./plain_boards
import ./samples { points_of }

test "sparks that stay on the field don't keep the rest of their swarm in flight" {
  stage = column("swarm dot\n from 0,-3000 count 5000 gap 0,3", frames: 9000)
  expect Danger.new(stage).layers.map(layer => layer.sparks) == [Span { first: 960, end: 1024 }]
  expect points_of(drawn(stage, 8999, 1)[0]).map(point => point.y) == [0, 3]
}

test "a swarm that's cut into layers is drawn whole" {
  stage = column(
    "swarm dot\n from 0,{each("-1200 gap 0,7", "0 gap 0,-7")} count 200"
      + " angle 90 speed 1 volleys 2 every 100\nswarm dot\n at 50 life 2",
    frames: 1500,
  )

  expect Danger.new(stage).layers.size > stage.swarms.size
  expect drawn(stage, 0, stage.frames).map(points_of)
    == plain_boards.hit_boards(stage).map(points_of)
}
