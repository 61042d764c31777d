// A swarm's sparks are followed and drawn a batch at a time. Batch 0 has its first 64, and so on.
import ./span { Span }
import ./stamps
import ./swarm { Swarm }

pub const batch_size = stamps.max_places

// One batch's sparks, each of which is followed at these ages.
pub data Batch { swarm: Swarm, sparks: Span, ages: Span }

pub spec fn Batch.is_burning(self, number: Int, frame: Int) -> Bool {
  @sparks.holds(number) and @ages.holds(frame - @swarm.birth(number))
}

pub spec fn Batch.x(self, number: Int, frame: Int) -> Int {
  @swarm.course_x(number).pixel(frame - @swarm.birth(number))
}

pub spec fn Batch.y(self, number: Int, frame: Int) -> Int {
  @swarm.course_y(number).pixel(frame - @swarm.birth(number))
}

// Returns the sparks of the batch with this index, leaving out any from number `end` on.
pub fn sparks_of_batch(index: Int, end: Int) -> Span {
  Span { first: index * batch_size, end: min((index + 1) * batch_size, end) }
}
