// Why a stage's layers and their batches have every spark, whenever it can hit a player.
part of danger

pub spec fn Look.is_of(self, sprite: Shape, player: Shape) -> Bool {
  opaque
  @shadow.is_of(sprite, player) and stamps.are_pieces(@stamps, @shadow)
}

// Whether each look is right, and the first `count` swarms have one.
spec fn has_looks(stage: Stage, looks: [Look?], count: Int) -> Bool {
  looks.size == stage.sprites.size
    and (every sprite, made in looks {
      if made is some(look) { look.is_of(stage.sprites[sprite], stage.player) }
    })
    and every index, swarm in stage.swarms {
      if index < count {
        swarm.sprite < looks.size and looks[swarm.sprite] is not none
      }
    }
}

// Whether one of the swarm's sparks has to be in this area to touch a player on the field.
spec fn is_range(stage: Stage, swarm: Swarm, range: Area) -> Bool {
  opaque
  every number: Int {
    every frame in 0..stage.frames {
      age = frame - swarm.birth(number)
      if can_hit(stage, swarm, number, frame) {
        range.holds(swarm.course_x(number).pixel(age), swarm.course_y(number).pixel(age))
      }
    }
  }
}

pub spec fn can_hit(stage: Stage, swarm: Swarm, number: Int, frame: Int) -> Bool {
  opaque

  claim if result { 0 <= frame - swarm.birth(number) < swarm.life }

  any x in 0..stage.width {
    any y in 0..stage.height { spark_hits(stage, swarm, number, frame, x, y) }
  }
}

spec fn has_age(spans: [Span], age: Int) -> Bool {
  any span in spans { span.holds(age) }
}

// Whether the spans have each age below `end` at which a spark can hit.
spec fn has_ages(stage: Stage, swarm: Swarm, number: Int, spans: [Span], end: Int) -> Bool {
  every frame in 0..stage.frames {
    age = frame - swarm.birth(number)
    if can_hit(stage, swarm, number, frame) and age < end { has_age(spans, age) }
  }
}

// Whether these are the spans for some batches from this one on, of the first `fired` sparks.
spec fn are_ages(stage: Stage, swarm: Swarm, batch: Int, fired: Int, found: [List<Span>]) -> Bool {
  every each, spans in found {
    first = (batch + each) * batch_size
    (every span in spans { span.is_within(0, swarm.life) })
      and every number in first..min(first + batch_size, fired) {
        has_ages(stage, swarm, number, spans, swarm.life)
      }
  }
}

spec fn Layer.is_valid(self, stage: Stage) -> Bool {
  @swarm < stage.swarms.size
    and @sparks.is_within(0, stage.swarms[@swarm].size())
    and @sparks.first % batch_size == 0
    and @ages.is_within(0, stage.swarms[@swarm].life)
}

// Whether it's a layer of one swarm's first `count` sparks.
spec fn Layer.is_of(self, stage: Stage, index: Int, count: Int) -> Bool {
  @is_valid(stage) and @swarm == index and @sparks.end <= count
}

spec fn includes(layers: [Layer], inner: Layer) -> Bool {
  any layer in layers {
    layer.swarm == inner.swarm
      and layer.sparks.first <= inner.sparks.first
      and inner.sparks.end <= layer.sparks.end
      and inner.ages.is_within(layer.ages.first, layer.ages.end)
  }
}

spec fn Layer.has_spark(self, index: Int, number: Int, age: Int) -> Bool {
  @swarm == index and @sparks.holds(number) and @ages.holds(age)
}

// Whether a layer has each of one swarm's first `count` sparks, whenever that can hit.
spec fn has_sparks(stage: Stage, layers: [Layer], index: Int, count: Int) -> Bool {
  swarm = stage.swarms.get(index) else return false
  every number in 0..count {
    every frame in 0..stage.frames {
      if can_hit(stage, swarm, number, frame) {
        any layer in layers { layer.has_spark(index, number, frame - swarm.birth(number)) }
      }
    }
  }
}

// Whether they're the layers of one swarm's first `count` batches, of its first `fired` sparks.
spec fn has_batches(stage: Stage, layers: [Layer], index: Int, count: Int, fired: Int) -> Bool {
  end = min(count * batch_size, fired)
  (every layer in layers { layer.is_of(stage, index, end) })
    and has_sparks(stage, layers, index, end)
}

// Whether the layers have the sparks before this batch's, and these are the batch's spans.
spec fn can_add(stage: Stage, layers: [Layer], index: Int, sparks: Span, spans: [Span]) -> Bool {
  swarm = stage.swarms.get(index) else return false
  sparks.is_within(0, swarm.size())
    and sparks.first % batch_size == 0
    and (every layer in layers { layer.is_of(stage, index, sparks.first) })
    and has_sparks(stage, layers, index, sparks.first)
    and (every span in spans { span.is_within(0, swarm.life) })
    and every number in sparks.first..sparks.end {
      has_ages(stage, swarm, number, spans, swarm.life)
    }
}

spec fn are_layers(stage: Stage, layers: [Layer]) -> Bool {
  (every layer in layers { layer.is_valid(stage) })
    and every index, swarm in stage.swarms { has_sparks(stage, layers, index, swarm.size()) }
}

// The frame in which a layer's first spark is taken on, and the one by which its last is over.
spec fn Layer.begins(self, stage: Stage) -> Int {
  swarm = stage.swarms.get(@swarm) else return 0
  swarm.birth(@sparks.first) + @ages.first
}

spec fn Layer.gone(self, stage: Stage) -> Int {
  swarm = stage.swarms.get(@swarm) else return 0
  swarm.birth(@sparks.end - 1) + @ages.end
}

spec fn begin_in_order(stage: Stage, layers: [Layer]) -> Bool {
  every later in 0..layers.size {
    every earlier in 0..later { layers[earlier].begins(stage) <= layers[later].begins(stage) }
  }
}

spec fn are_gone_by(stage: Stage, layers: [Layer], all_gone: [u32]) -> Bool {
  all_gone.size == (layers.size + group_size - 1) / group_size
    and every number, layer in layers { layer.gone(stage) <= all_gone[number / group_size] }
}

pub spec fn Danger.has_key(self, key: BatchKey) -> Bool {
  @layers.get(key.layer) is some(layer) and layer.sparks.holds(key.index * batch_size)
}

// The sparks that a key stands for.
pub spec fn Danger.batch_for(self, key: BatchKey) -> Batch {
  require @has_key(key)
  claim @stage.swarms.has(result.swarm) and is_batch(@stage, result)

  (layer, first) = (@layers[key.layer], key.index * batch_size)
  sparks = Span { first, end: min(first + batch_size, layer.sparks.end) }
  Batch { swarm: @stage.swarms[layer.swarm], sparks, ages: layer.ages }
}

// Whether there's a key for each spark of the first `count` layers that burns in these frames.
spec fn Danger.lists_batches(self, keys: [BatchKey], frames: Span, count: Int) -> Bool {
  every index, layer in @layers {
    every number in layer.sparks.first..layer.sparks.end {
      born = @stage.swarms[layer.swarm].birth(number)
      if index < count
          and born + layer.ages.first < frames.end
          and frames.first < born + layer.ages.end {
        keys.has(BatchKey { layer: index, index: number / batch_size })
      }
    }
  }
}

pub spec fn is_batch(stage: Stage, batch: Batch) -> Bool {
  0 <= batch.sparks.first < batch.sparks.end <= batch.swarm.size()
    and batch.ages.is_within(0, batch.swarm.life)
    and batch.swarm.sprite < stage.sprites.size
}

pub spec fn batch_hits(stage: Stage, batch: Batch, frame: Int, x: Int, y: Int) -> Bool {
  any number in batch.sparks.first..batch.sparks.end {
    batch.is_burning(number, frame) and spark_hits(stage, batch.swarm, number, frame, x, y)
  }
}

pub spec fn Danger.key_hits(self, key: BatchKey, frame: Int, x: Int, y: Int) -> Bool {
  @has_key(key) and batch_hits(@stage, @batch(key), frame, x, y)
}

pub spec fn Visit.is_of(self, batch: Batch) -> Bool {
  @ages.is_within(batch.ages.first, batch.ages.end)
    and any number in batch.sparks.first..batch.sparks.end { batch.swarm.fires(number, @spark) }
}

pub spec fn has_visit(swarm: Swarm, number: Int, visits: [Visit], age: Int) -> Bool {
  any visit in visits { swarm.fires(number, visit.spark) and visit.ages.holds(age) }
}

// Whether a spark has a visit for each age, from `first` up to `end`, at which it's in the range.
spec fn has_visits(
  swarm: Swarm,
  number: Int,
  range: Area,
  visits: [Visit],
  first: Int,
  end: Int,
) -> Bool {
  every age in first..end {
    if range.holds(swarm.course_x(number).pixel(age), swarm.course_y(number).pixel(age)) {
      has_visit(swarm, number, visits, age)
    }
  }
}

// Whether the visits are the batch's, and have each of its sparks whenever that can hit.
pub spec fn are_visits(stage: Stage, batch: Batch, visits: [Visit]) -> Bool {
  (every visit in visits { visit.is_of(batch) })
    and every number in batch.sparks.first..batch.sparks.end {
      every frame in 0..stage.frames {
        if batch.is_burning(number, frame) and can_hit(stage, batch.swarm, number, frame) {
          has_visit(batch.swarm, number, visits, frame - batch.swarm.birth(number))
        }
      }
    }
}

// Whether one of a key's sparks is followed in any frame from `first` up to `end`.
pub spec fn Danger.burns_during(self, key: BatchKey, first: Int, end: Int) -> Bool {
  if not @has_key(key) { return false }

  Batch { swarm, sparks, ages } = @batch_for(key)
  any number in sparks.first..sparks.end {
    swarm.birth(number) + ages.first < end and first < swarm.birth(number) + ages.end
  }
}

pub proof fn hits_are_in_batches(danger: Danger, frame: Int, x: Int, y: Int) {
  spec stage = danger.stage

  require 0 <= frame < stage.frames, 0 <= x < stage.width, 0 <= y < stage.height

  spec is_in_batch = any key: BatchKey { danger.key_hits(key, frame, x, y) }
  claim is_hit(stage, frame, x, y) == is_in_batch

  prove every index, layer in danger.layers {
    every number in layer.sparks.first..layer.sparks.end {
      swarm = stage.swarms[layer.swarm]
      if spark_hits(stage, swarm, number, frame, x, y)
          and layer.ages.holds(frame - swarm.birth(number)) {
        is_in_batch
      }
    }
  } by {
    key = BatchKey { layer: index, index: number / batch_size }
    prove danger.key_hits(key, frame, x, y)
  }
}
