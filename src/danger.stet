// Rasterizes a stage's danger: for each frame, a board of the positions where the player is hit.
import ./board { Board }
import ./geometry { Area }
import ./shape { Shadow, Shape }
import ./stage { Stage }
import ./swarm { Spark, Swarm }

type Layer {
  swarm: Swarm,
  range: Area,  // A spark outside this can't touch the player anywhere on the field.
  life: Int,  // By this age, each of the swarm's sparks has burned out or left the range for good.
}

// `shadows` has one for each sprite that a swarm uses.
pub type Danger { shadows: Map<Size, Shadow>, layers: List<Layer> }

pub fn Danger.new(stage: Stage, player: Shape) -> Danger {
  used = Set.of(stage.swarms.map(swarm => swarm.sprite)).keys()
  shadows = Map.of(used, sprite => (sprite, Shadow.new(stage.sprites[sprite], player)))
  layers = stage.swarms.map(swarm => Layer.new(stage, swarm, shadows[swarm.sprite]))
  Danger { shadows, layers }
}

fn Layer.new(stage: Stage, swarm: Swarm, shadow: Shadow) -> Layer {
  range = Area {
    left: -shadow.area.right,
    top: -shadow.area.bottom,
    right: stage.width - 1 - shadow.area.left,
    bottom: stage.height - 1 - shadow.area.top,
  }

  // Only a spark that outlasts all the earlier ones takes more than one test.
  var life = 0
  swarm.each_spark(0, stage.frames, spark => {
    limit = min(swarm.life, stage.frames - spark.born)
    while life < limit and not spark.has_left(life, range) { life += 1 }
  })

  Layer { swarm, range, life }
}

// Draws consecutive frames on all cores, starting with `first`. Only the sparks that are in flight
// during those frames are held in memory.
pub fn Danger.draw(self, first: Int, edit boards: [Board]) {
  in_flight = @layers.map(layer => layer.in_flight(first, first + boards.size))
  boards.parallel_each((offset, edit board) => {
    board.clear()
    for index, layer in @layers {
      if in_flight[index].is_empty() { continue }
      layer.draw(@shadows[layer.swarm.sprite], in_flight[index], first + offset, edit board)
    }
  })
}

// Lists the sparks that may matter from frame `first` up to `end`, oldest first.
fn Layer.in_flight(self, first: Int, end: Int) -> List<Spark> {
  var sparks = List<Spark>()
  @swarm.each_spark(first - @life + 1, end, spark => {
    if spark.born >= first or not spark.has_left(first - spark.born, @range) { sparks.push(spark) }
  })

  sparks
}

simd fn Layer.draw(self, shadow: Shadow, sparks: [Spark], frame: Int, edit board: Board) {
  first_alive = sparks.partition_point(spark => frame - spark.born >= @life)
  first_unborn = sparks.partition_point(spark => spark.born <= frame)
  for spark in sparks[first_alive..first_unborn] {
    position = spark.position(frame - spark.born)
    if @range.has(position) {
      board.stamp(shadow.pixels, position.plus(shadow.area.corner()))
    }
  }
}
