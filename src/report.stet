// Words a survey for a designer.
import ./geometry { Area, Point }
import ./hand { Hand }
import ./respawns { Respawn }
import ./squeezes { Squeeze }
import ./stage { Stage }
import ./survey { Survey }

pub fn write(stage: Stage, hand: Hand, survey: Survey) -> Text {
  var text = "{verdict(stage, survey)}\n"
  if hand != Hand {} {
    text.add("Judged with hold {hand.hold} and margin {hand.margin}.\n")
  }

  if survey.outcome is :survivable(_) {
    text.add("A recording gets through, and was replayed without a hit. --record FILE saves it.\n")
  }

  add_section(edit text, "Tightest moments", survey.squeezes.map(describe_squeeze))
  add_section(edit text, "Places to respawn", survey.respawns.map(describe_respawn))
  add_section(edit text, "Unfair starting spots", survey.unfair.areas().map(describe_area))
  text
}

fn verdict(stage: Stage, survey: Survey) -> Text {
  if survey.outcome is :impossible(frame) {
    return "IMPOSSIBLE: whatever they do, every player is hit by frame {frame}."
  }

  if survey.unfair.is_empty() {
    return "FAIR: the stage can be survived from every starting spot."
  }

  share = "{survey.unfair.count()} of {stage.start_board().count()}"
  "UNFAIR: the stage can't be survived from {share} starting spots."
}

// A section with no lines is left out.
fn add_section(edit text: Text, heading: Str, lines: [Text]) {
  if lines.is_empty() { return }

  text.add("\n{heading}\n")
  for line in lines { text.add("  {line}\n") }
}

fn describe_squeeze(squeeze: Squeeze) -> Text {
  dip = squeeze.dip
  frames = if dip.first == dip.last {
    "frame {dip.first}"
  } else {
    "frames {dip.first} to {dip.last}"
  }

  place = if dip.room == 1 { "position, at" } else { "positions, within" }
  "{frames}: {dip.room} {place} {describe_area(squeeze.bounds)}"
}

fn describe_respawn(respawn: Respawn) -> Text {
  best = respawn.best else return "frame {respawn.frame}: nowhere to keep still"
  clearance = best.clearance.with_noun("pixel", "pixels")
  detail = match best.tile {
    some(tile) => "tile {tile.column},{tile.row}"
    none => "best of {respawn.calm_count}"
  }

  "frame {respawn.frame}: {best.position}, with {clearance} to spare ({detail})"
}

// Writes an area as a stage's `start` statement does.
fn describe_area(area: Area) -> Text {
  last = Point { x: area.right, y: area.bottom }
  if last == area.corner() { "{last}" } else { "{area.corner()} to {last}" }
}
