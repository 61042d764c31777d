// dodge: works backward through an arcade stage, to find where the player can still survive.
import cli
import io
import system
import ./board
import ./chart { Chart }
import ./hand { Hand, Hold, Margin }
import ./lines { Mistake }
import ./recording { Recording }
import ./referee
import ./report
import ./rules
import ./stage { Stage }
import ./stage_file { is_stage_file }
import ./survey { Survey, Wanted }
import ./swarm
import ./sweep { Plan }
import ./tiling { TileSize }

// Finds out whether an arcade stage can be survived.
data Arguments {
  hold: Hold = 1,      // keep each input for at least N frames
  margin: Margin = 0,  // make the player larger by N pixels all around
  command: Command,
}

type Command =
  | check(stage: cli.File, CheckOptions)          // report on the whole stage
  | map(stage: cli.File, MapOptions)              // draw the safe positions in one frame
  | replay(stage: cli.File, recording: cli.File)  // play a recording, and report any hit

data CheckOptions {
  record: cli.File?,  // save a recording that gets through, if there is one
  moments: Size = 5,  // how many of the tightest moments to list
  respawn_every: swarm.Count = 600,  // find a place to respawn every N frames
  grace: Size = 30,  // how many frames a respawned player may keep still
  tile: TileSize?,  // respawn in the middle of the nearest safe tile, N pixels square
}

data MapOptions {
  frame: swarm.Frame = 0,  // which frame to draw
  picture: cli.File?,      // save a BMP picture, and don't print
}

Arguments is cli.Cli { command as "COMMAND" }
CheckOptions is cli.Cli
MapOptions is cli.Cli

// Each case holds the message for the user.
type Failure = bad_input(Text) | write_failed(Text)

// Nothing but help is printed or saved until a stage has been read, with no mistake in it.
claim before print(_) { read_stage returned _ }
claim before save(_, _) { read_stage returned _ }
claim never uses Stdout except [print, print_help, save, cli.read, cli.report]
claim never uses files except [files.read, save, check_output]

// No stage is solved until its output has been checked.
claim before Survey.new(_, _, _) { check_output returned _ }
claim before Chart.new(_, _) { check_output returned _ }

fn unreadable(error: io.Error) -> Failure { :bad_input("{error.unquoted()}") }
fn unwritable(error: io.Error) -> Failure { :write_failed("{error.unquoted()}") }

fn read_text(file: cli.File) -> Text {
  io.read_text(file.path()) catch e { fail unreadable(e) }
}

fn mistake_in(file: cli.File, mistake: Mistake) -> Failure {
  place = if mistake.line is some(line) { "{file.text()}:{line}" } else { "{file.text()}" }
  :bad_input("{place}: {mistake.message}")
}

fn read_stage(file: cli.File, hand: Hand) -> Stage {
  claim if succeeds {
    any Stage.parse(_) returned parsed { result.is_for(parsed, hand) }
  }

  text = read_text(file)
  written = Stage.parse(text) catch mistake { fail mistake_in(file, mistake) }
  written.for_hand(hand)
}

// An answer and help each have a function, so that the claims above can tell them apart.
fn print(answer: [u8]) { write_output(answer) }
fn print_help(help: [LogLine]) { write_output(help.map(line => "{line}\n").join("")) }

fn write_output(bytes: [u8]) {
  io.with_stdout(add => add(bytes)) catch e { fail unwritable(e) }
}

fn save(file: cli.File, contents: [u8]) {
  claim before io.save_or_print(_, _) { last is_stage_file(file) returned false }

  // A designer may have saved a stage there while this one was being solved.
  refuse_if_any_stage(file)
  io.save_or_print(file.path(), add => add(contents)) catch e { fail unwritable(e) }
}

// Runs before any solving, so that a slip in the output's name costs no time.
fn check_output(input: cli.File, output: cli.File?) {
  file = output else return
  refuse_if_same_file(input, file)
  refuse_if_any_stage(file)
}

fn refuse_if_same_file(input: cli.File, output: cli.File) {
  is_same = io.is_same_file(input.path(), output.path()) catch e { fail unreadable(e) }
  if is_same {
    fail Failure.bad_input("{output.text()} is the stage, and can't be the output too")
  }
}

fn refuse_if_any_stage(output: cli.File) {
  is_stage = is_stage_file(output) catch e { fail unreadable(e) }
  if is_stage {
    fail Failure.bad_input(
      "{output.text()} has a field line, as a stage does, and can't be the output"
    )
  }
}

fn run_check(file: cli.File, hand: Hand, options: CheckOptions) -> u8 {
  // The exit code is 0 exactly if the stage can be survived from every starting spot.
  claim if succeeds {
    any read_stage(_, _) returned read { (result == 0) == rules.is_fair(read) }
  }

  // What's saved is a recording that wins, in a file that was checked not to be the stage.
  claim before save(_, contents) {
    any read_stage(_, _) returned read {
      any Survey.new(_, _, _) returned survey {
        survey.outcome is :survivable(text)
          and text.bytes == contents
          and Recording.parse(text, read).wins(read)
      }
    }
  }

  claim before save(output, _) {
    any check_output(kept, asked) returned _ {
      identical(kept, file) and asked is some(named) and identical(named, output)
    }
  }

  claim before read_stage(_, used) { used == hand }
  claim before report.write(_, named, _) { named == hand }

  // The places that are reported allow the grace period that was asked for.
  claim before report.write(_, _, survey) {
    any read_stage(_, _) returned read {
      every respawn in survey.respawns { respawn.is_calm(read, options.grace) }
    }
  }

  // They're the middles of the tiles that they name, at the size that was asked for.
  claim before report.write(_, _, survey) {
    every respawn in survey.respawns { respawn.fits_tiles(options.tile) }
  }

  stage = read_stage(file, hand)
  check_output(file, options.record)
  wanted = Wanted {
    squeeze_count: options.moments,
    respawn_every: options.respawn_every,
    grace: options.grace,
    tile_size: options.tile,
  }

  found = Survey.new(stage, wanted, Plan.new(stage))
  if options.record is some(output) {
    match found.outcome {
      :survivable(recording) => save(output, recording)
      :impossible(_) => Log.line("dodge: nothing gets through, so no recording was saved")
    }
  }

  print(report.write(stage, hand, found))
  proof board.blank_holds_nothing(found.unfair)
  if found.unfair.is_empty() { 0 } else { 1 }
}

fn run_map(file: cli.File, hand: Hand, options: MapOptions) -> u8 {
  claim before read_stage(_, used) { used == hand }

  // What's drawn is the frame that was asked for.
  claim before Chart.to_text(shown) {
    any read_stage(_, _) returned read { shown.shows(read, options.frame) }
  }

  claim before Chart.to_bmp(shown) {
    any read_stage(_, _) returned read { shown.shows(read, options.frame) }
  }

  claim before save(output, _) {
    any check_output(kept, asked) returned _ {
      identical(kept, file) and asked is some(named) and identical(named, output)
    }
  }

  stage = read_stage(file, hand)
  if options.frame >= stage.frames {
    fail Failure.bad_input("--frame is past the stage's last frame, which is {stage.frames - 1}")
  }

  check_output(file, options.picture)
  drawn = Chart.new(stage, options.frame)
  if options.picture is some(output) {
    save(output, drawn.to_bmp())
  } else {
    print(drawn.to_text())
  }

  0
}

fn run_replay(stage_file: cli.File, recording_file: cli.File, hand: Hand) -> u8 {
  claim before print(_) { Recording.parse returned _ }
  claim before Recording.parse(_, judged) {
    any read_stage(_, used) returned read { used == hand and read == judged }
  }

  // The exit code is 0 exactly if the recording is never hit.
  claim if succeeds {
    any Recording.parse(_, read) returned played {
      (result == 0) == every frame in 0..read.frames { not played.is_hit(read, frame) }
    }
  }

  stage = read_stage(stage_file, hand)
  text = read_text(recording_file)
  recording = Recording.parse(text, stage) catch mistake {
    fail mistake_in(recording_file, mistake)
  }

  if referee.first_hit(stage, recording) is some(hit) {
    print("Hit in frame {hit.frame} at {hit.position}, by swarm {hit.swarm + 1}.\n")
    return 1
  }

  print("Got through frames 0 to {stage.frames - 1} without a hit.\n")
  0
}

fn run(arguments: Arguments) -> u8 {
  // Every command judges the stage for the hand that was asked for.
  claim before read_stage(_, used) {
    used.hold == arguments.hold and used.margin == arguments.margin
  }

  hand = Hand { hold: arguments.hold, margin: arguments.margin }
  match arguments.command {
    :check(stage, options) => run_check(stage, hand, options)
    :map(stage, options) => run_map(stage, hand, options)
    :replay(stage, recording) => run_replay(stage, recording, hand)
  }
}

fn run_command_line() -> u8 {
  arguments = cli.read<Arguments>("dodge", prints_help: false) catch e {
    if e.reason is not :help { return cli.report(e) }
    print_help(e.help)
    return 0
  }

  run(arguments)
}

fn main() -> u8 {
  claim if mistake_in called { result == 2 }

  run_command_line() catch failure {
    match failure {
      :bad_input(message) => io.report(2, "dodge: {system.unquoted_line(message)}")
      :write_failed(message) => io.report(3, "dodge: {system.unquoted_line(message)}")
    }
  }
}
