// All that it takes to resume a walk through a stage.
import ./checkpoint { Checkpoint }
import ./marking { Half, checkpoint_meets }
import ./stage { Stage }

// `lost` is the frame's own checkpoint. `recent` has one for each of a walker's scenes, so it's
// empty if there's no hold.
pub data Bookmark { lost: Checkpoint, recent: List<Checkpoint> }

// Whether each of its checkpoints does, going backward.
pub spec fn Bookmark.meets(self, half: Half, stage: Stage, frame: Int) -> Bool {
  opaque
  checkpoint_meets(half, stage, frame, @lost)
    and every index in 0..min(stage.scene_count(), stage.frames - frame) {
      index < @recent.size and checkpoint_meets(half, stage, frame + index, @recent[index])
    }
}

// Has the same positions lost in every frame.
pub fn Bookmark.filled(stage: Stage, lost: Checkpoint) -> Bookmark {
  Bookmark { lost, recent: List.filled(stage.scene_count(), lost) }
}

pub fn Bookmark.nothing_lost(stage: Stage) -> Bookmark {
  Bookmark.filled(stage, Checkpoint.nothing_lost())
}

pub fn Bookmark.size(self) -> Int { @lost.size() + @recent.sum(each => each.size()) }
