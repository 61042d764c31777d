// Follows a set of positions through a stage, a frame at a time, in either direction.
import ./board { Board }
import ./bookmark { Bookmark }
import ./checkpoint { Checkpoint }
import ./danger { Danger }
import ./geometry { Point }
import ./marking { Half, board_meets, checkpoint_meets }
import ./motion { Flow, Motion }
import ./painter { Painter, frames_at_once, has_hits }
import ./rules { is_hit }
import ./stage { Stage }
import ./stints { Scene, are_scenes, scenes_meet }

// Boards with more pixels than this push each other out of the cache, so they're drawn singly.
const small_field = 200_000

pub type Walker {
  flow: Flow,
  motion: Motion,
  painter: Painter,
  pub readonly frame: Int,
  pub readonly positions: Board,
  // Frame f's are at f modulo the size, from when they're drawn until they're used.
  hits: List<Board>,
  cleared_count: Int = 0,  // how many of those have been used, which leaves them empty
  // Under a hold, this frame's and then those that it has passed, as far as a stint can reach.
  pub readonly scenes: List<Scene> = [],
}

pub spec fn Walker.stage(self) -> Stage { @painter.danger.stage }

pub spec fn Walker.meets(self, half: Half) -> Bool {
  board_meets(half, @stage(), @frame, @positions) and scenes_meet(half, @stage(), @frame, @scenes)
}

// Whether it's going backward, with its boards in order. Nothing is claimed of going forward.
pub spec fn Walker.goes_back(self) -> Bool {
  @has_boards() and @has_hits_below(@slot()) and are_scenes(@stage(), @frame, @scenes)
}

spec fn Walker.slot(self) -> Int {
  if @hits.size == 1 { 0 } else { @frame % frames_at_once }
}

spec fn Walker.has_boards(self) -> Bool {
  stage = @stage()
  @flow is :backward
    and 0 <= @frame < stage.frames
    and @motion.speeds == stage.speeds
    and @positions.has_size(stage.width, stage.height)
    and @positions.is_trimmed()
    and (@hits.size == 1 or @hits.size == frames_at_once)
    and every board in @hits { board.is_like(@positions) }
}

// Whether the slots below `end` have their frames' hits, and the cleared ones come next.
spec fn Walker.has_hits_below(self, end: Int) -> Bool {
  0 <= @cleared_count <= @hits.size - end and every slot, board in @hits {
    frame = @frame - @slot() + slot
    if slot < end {
      frame >= @stage().frames or has_hits(@stage(), frame, board)
    } else {
      slot >= end + @cleared_count or board.is_blank()
    }
  }
}

pub spec fn Walker.is_blank(self) -> Bool {
  @positions.is_blank() and every scene in @scenes { scene.positions.is_blank() }
}

pub spec fn Walker.is_exact(self, stage: Stage) -> Bool {
  @goes_back() and @stage() == stage and every half: Half { @meets(half) }
}

// Whether it has gone back to this frame, and is as right as it was before.
pub spec fn Walker.has_gone_back(self, before: Walker, frame: Int) -> Bool {
  @goes_back() and @stage() == before.stage() and @frame == frame and every half: Half {
    if before.meets(half) { @meets(half) }
  }
}

// Begins with a bookmark's positions.
pub fn Walker.new(
  stage: Stage,
  danger: Danger,
  flow: Flow,
  frame: Int,
  bookmark: Bookmark,
) -> Walker {
  from danger
  claim if flow is :backward and danger.stage == stage and 0 <= frame < stage.frames {
    result.goes_back()
      and result.stage() == stage
      and result.frame == frame
      and every half: Half { result.meets(half) == bookmark.meets(half, stage, frame) }
  }

  at_once = if stage.width * stage.height <= small_field { frames_at_once } else { 1 }
  var walker = Walker {
    flow,
    motion: Motion.new(stage.speeds, stage.height),
    painter: Painter.new(danger),
    frame,
    positions: stage.empty_board(),
    hits: List.filled_by(at_once, _ => stage.empty_board()),
    cleared_count: at_once,
  }

  walker.draw_hits()
  swap(edit walker.positions, edit walker.hits[frame % at_once])
  walker.positions.invert()
  walker.remove_lost(bookmark.lost)
  proof if flow is :backward and danger.stage == stage and 0 <= frame < stage.frames {
    marking.packing_keeps_halves(stage, frame, walker.positions, bookmark.lost)
  }

  walker.scenes = unpack_scenes(edit walker.painter, flow, frame, bookmark.recent)
  walker
}

fn unpack_scenes(
  edit painter: Painter,
  flow: Flow,
  frame: Int,
  recent: [Checkpoint],
) -> List<Scene> {
  spec stage = old painter.danger.stage
  spec is_covered = flow is :backward and 0 <= frame < stage.frames
  claim if is_covered {
    are_scenes(stage, frame, result) and every index, scene in result {
      index < recent.size and scene.is_packed_as(stage, frame + index, recent[index])
    }
  }

  passed = if flow is :forward { frame + 1 } else { painter.danger.stage.frames - frame }
  var scenes = List<Scene>()
  for index in 0..min(painter.danger.stage.scene_count(), passed) {
    invariant scenes.size == index and index <= recent.size
    invariant flow is :forward or every each, scene in scenes {
      scene.is_of(stage, frame + each) and scene.is_packed_as(stage, frame + each, recent[each])
    }

    its_frame = if flow is :forward { frame - index } else { frame + index }
    scenes.push(Scene.unpack(edit painter, its_frame, recent[index]))
  }

  scenes
}

// Takes out the positions that a checkpoint of this frame has lost.
pub fn Walker.remove_lost(edit self, checkpoint: Checkpoint) {
  checkpoint.remove_lost(@positions.height, Point { x: 0, y: 0 }, edit @positions)
}

pub fn Walker.remove_all(edit self) {
  claim @is_blank() and if (old self).goes_back() { @goes_back() }

  @positions.clear()
  for index in 0..@scenes.size {
    invariant every each, scene in @scenes {
      identical(scene.hits, (old @scenes)[each].hits)
        and (each >= index or scene.positions.is_blank())
    }

    @scenes[index].positions.clear()
  }
}

// Returns whether it has no positions, and none to come. Under a hold, one frame can be empty while
// everyone is partway through a stint.
pub fn Walker.has_died(self) -> Bool {
  claim result == @is_blank()

  @positions.is_empty() and @scenes.all(scene => scene.positions.is_empty())
}

// Goes on by one frame, and returns the count that `Motion.advance` does.
pub fn Walker.advance(edit self) -> Int {
  claim if (old self).goes_back() { @has_gone_back(old self, old @frame - 1) }

  @step(@next_frame())
}

pub fn Walker.advance_to(edit self, frame: Int) {
  require if @flow is :forward { frame >= @frame } else { frame <= @frame }
  claim if (old self).goes_back() { @has_gone_back(old self, frame) }

  while @frame != frame {
    invariant if (old self).goes_back() { @has_gone_back(old self, @frame) }

    _ = @advance()
  }
}

// Like `advance`, and also packs the new frame.
pub fn Walker.advance_and_pack(edit self) -> (Int, Checkpoint) {
  claim if (old self).goes_back() {
    @has_gone_back(old self, old @frame - 1) and every half: Half {
      board_meets(half, @stage(), @frame, @positions)
        == checkpoint_meets(half, @stage(), @frame, result.1)
    }
  }

  slot = @next_frame()
  hits = copy @hits[slot]
  count = @step(slot)
  checkpoint = Checkpoint.new(hits, @positions)
  proof if (old self).goes_back() {
    marking.packing_keeps_halves(@stage(), @frame, @positions, checkpoint)
  }

  (count, checkpoint)
}

// Like `advance`, and also packs all that it would take to resume from the new frame.
pub fn Walker.advance_and_mark(edit self) -> (Int, Bookmark) {
  claim if (old self).goes_back() {
    @has_gone_back(old self, old @frame - 1)
      and every half: Half { @meets(half) == result.1.meets(half, @stage(), @frame) }
  }

  (count, lost) = @advance_and_pack()
  recent = @scenes.map(scene => scene.pack())
  (count, Bookmark { lost, recent })
}

pub fn Walker.pack(edit self) -> Checkpoint {
  @draw_hits()
  Checkpoint.new(@hits[@frame % @hits.size], @positions)
}

// Goes on to the next frame, and returns where its hits are.
fn Walker.next_frame(edit self) -> Int {
  require @flow is :forward or @frame > 0
  claim if (old self).goes_back() {
    @frame == old @frame - 1 and result == @slot() and @has_boards() and @has_hits_below(result + 1)
  }

  before = @frame
  @frame += if @flow is :forward { 1 } else { -1 }
  if @frame / @hits.size != before / @hits.size { @draw_hits() }
  @frame % @hits.size
}

fn Walker.draw_hits(edit self) {
  spec can_draw = (old self).has_boards()
    and (old @cleared_count < old @hits.size or every board in old @hits { board.is_blank() })
  claim if can_draw { @has_boards() and @has_hits_below(@hits.size) }

  if @cleared_count < @hits.size {
    for slot in 0..@hits.size {
      invariant every each, board in @hits {
        board.is_like((old @hits)[each]) and (each >= slot or board.is_blank())
      }

      @hits[slot].clear()
    }
  }

  first = @frame.round_down(@hits.size)
  prove if can_draw { first == @frame - @slot() }
  @painter.draw(first, edit @hits)
  @cleared_count = 0
}

// Whether it's in a new frame, with the positions and the scenes of the one after.
spec fn Walker.can_step(self, slot: Int) -> Bool {
  @has_boards()
    and slot == @slot()
    and @has_hits_below(slot + 1)
    and @frame < @stage().frames - 1
    and are_scenes(@stage(), @frame + 1, @scenes)
}

spec fn Walker.has_stepped(self, before: Walker) -> Bool {
  @goes_back()
    and (every x: Int {
      every y: Int {
        not (@positions.holds(x, y) and is_hit(@stage(), @frame, x, y))
      }
    })
    and every half: Half {
      if board_meets(half, @stage(), @frame + 1, before.positions)
          and scenes_meet(half, @stage(), @frame + 1, before.scenes) {
        @meets(half)
      }
    }
}

fn Walker.step(edit self, slot: Int) -> Int {
  claim if (old self).can_step(slot) { @has_stepped(old self) }

  if @painter.danger.stage.has_hold() { @move_held(slot) } else { @move(slot) }
}

fn Walker.move_held(edit self, slot: Int) -> Int {
  spec can_move = (old self).can_step(slot)
  claim if can_move { @has_stepped(old self) }

  stage = @painter.danger.stage
  hits = replace(edit @hits[slot], stage.empty_board())
  @cleared_count += 1
  @positions = stints.spread(stage, @flow, stage.hold, hits, @scenes)
  prove if can_move { has_hits(stage, @frame, hits) }
  prove if can_move { Scene { hits, positions: @positions }.is_of(stage, @frame) }
  prove every half: Half {
    if can_move and scenes_meet(half, stage, @frame + 1, @scenes) {
      board_meets(half, stage, @frame, @positions)
    }
  } by {
    stints.spreading_keeps_half(half, stage, @frame, @scenes, hits, @positions)
  }

  unhit = stage.width * stage.height - hits.count()
  @scenes.insert(0, Scene { hits, positions: @positions })
  @scenes.truncate(stage.scene_count())
  if @flow is :forward { @positions.count() } else { unhit - @positions.count() }
}

fn Walker.move(edit self, slot: Int) -> Int {
  spec can_move = (old self).can_step(slot) and (old @scenes).size == 0
  claim if can_move { @has_boards() and @has_hits_below(@slot()) }
  claim if can_move {
    every x: Int {
      every y: Int {
        not (@positions.holds(x, y) and is_hit(@stage(), @frame, x, y))
      }
    }
  }

  claim every half: Half {
    if can_move and board_meets(half, @stage(), @frame + 1, old @positions) {
      board_meets(half, @stage(), @frame, @positions)
    }
  } by {
    marking.stepping_keeps_half(
      half,
      @stage(),
      @frame,
      old @positions,
      (old @hits)[slot],
      @positions,
    )
  }

  count = @motion.advance(@flow, edit @positions, edit @hits[slot], :cleared)
  swap(edit @positions, edit @hits[slot])
  @cleared_count += 1
  count
}
