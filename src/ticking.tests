// A slow model of a whole run, which visits every millisecond and has no timers. It follows the
// spec and NOTES.md, and calls none of the program's code.
import ./simulation { Stop }
import ./wording { path_words, time_words }
import ./worlds { Block, Cue, Script, Trial, World }

// An empty path is a withdrawal, or no route.
pub data Letter { due: Int, path: List<u32> }

// One direction of a session. The penalty is the receiver's, in millionths of a point.
pub data Channel {
  is_up: Bool = true,
  delay: Int = 10,
  sent: List<u32> = [],
  letters: List<Letter> = [],
  held: List<u32> = [],
  looped: List<u32> = [],  // the latest path, if it was rejected
  penalty: Int = 0,
  penalized_at: Int = 0,
  is_muted: Bool = false,
}

// Each network's path, and the muted channels, at the end of one millisecond.
pub data Snapshot { paths: Map<u32, List<u32>> = Map(), muted: Set<(u32, u32)> = Set() }

// A line that the log has to have. Stages come in order, and so do a stage's lines about one
// channel or network. Nothing says how a stage interleaves those about different ones.
pub data Line { stage: Int, about: (u32, u32), text: Text }

pub type Diary { pub readonly lines: List<Line> = [], stage: Int = 0, time: Int = 0 }

fn Diary.begin_stage(edit self, time: Int) {
  @stage += 1
  @time = time
}

fn Diary.note(edit self, from: u32, to: u32, news: Str) {
  @lines.push(Line { stage: @stage, about: (from, to), text: "{time_words(@time)} {to} {news}" })
}

// A step has a stage to itself, and then one for what it causes.
fn Diary.note_step(edit self, cue: Cue, was_up: Bool) {
  ends = "{cue.tie.a} and {cue.tie.b}"
  words = match cue.act {
    :drop if was_up => "the session between {ends} drops"
    :drop => "the session between {ends} is already down"
    :restore if was_up => "the session between {ends} is already up"
    :restore => "the session between {ends} is restored"
    :delay(delay) => "messages between {ends} now take {time_words(delay)}"
  }

  @begin_stage(cue.time)
  @lines.push(Line {
    stage: @stage,
    about: (cue.tie.a, cue.tie.b),
    text: "{time_words(@time)} * {words}",
  })

  @begin_stage(cue.time)
}

pub type Model {
  pub readonly world: World,
  pub readonly block: Block,
  pub readonly script: Script,
  pub readonly now: Int = 0,
  channels: Map<(u32, u32), Channel> = Map(),  // by sender and receiver
  announced: Map<u32, List<u32>> = Map(),
  pub readonly diary: Diary = Diary {},
  notes: List<Text> = [],  // those that every report has under its heading
}

// The run at the end of its first moment.
pub fn start(trial: Trial) -> Model {
  var model = Model { world: trial.world, block: trial.block, script: trial.script }
  for tie in trial.world.ties {
    model.channels[(tie.a, tie.b)] = Channel {}
    model.channels[(tie.b, tie.a)] = Channel {}
  }

  model.play()
  model
}

pub fn run(trial: Trial, stop: Stop) -> Model {
  var model = start(trial)
  while not model.has_reached(stop) { model.tick() }
  model
}

pub fn Model.tick(edit self) {
  @now += 1
  @play()
}

pub fn Model.snapshot(self) -> Snapshot {
  muted = Set.of(@channels.filter((_, channel) => channel.is_muted).keys())
  Snapshot { paths: @paths(), muted }
}

fn Model.has_letters(self) -> Bool {
  @channels.any((_, channel) => not channel.letters.is_empty())
}

// What `show`, `explain` and `log` have above their first blank line.
pub fn Model.heading(self) -> List<Text> { ["{@block.prefix} at {time_words(@now)}"] + @notes }

pub fn Model.has_reached(self, stop: Stop) -> Bool {
  is_quiet = @now >= @script.end and not @has_letters()
  match stop {
    :at(moment) => @now == moment
    :when_quiet => is_quiet
    :when_settled => is_quiet and not @channels.any((_, channel) => channel.is_muted)
  }
}

fn Model.play(edit self) {
  if @script.end_of_starting_up() == @now and @has_letters() {
    @notes.push(
      "note: starting up ended at {time_words(@now)}, "
        + "while this block's first spread was still under way"
    )
  }

  @end_mutes()
  @follow_script()
  loop {
    @deliver()
    @send()
    if not @channels.any((_, channel) => channel.has_due_letter(@now)) { break }
  }
}

pub fn Model.channel(self, from: u32, to: u32) -> read Channel {
  @channels.get((from, to)) else panic("they're neighbors")
}

pub fn Model.paths(self) -> Map<u32, List<u32>> {
  var paths = Map<u32, List<u32>>()
  for owner in @block.owners { paths[owner] = [owner] }
  for (from, to), channel in @channels {
    if channel.held.is_empty() or channel.is_muted or @block.owners.has(to) { continue }
    path = [to] + channel.held
    if paths.get(to) is some(rival)
        and (@world.role(to, rival[1]).rank, rival.size, rival[1])
          < (@world.role(to, from).rank, path.size, from) {
      continue
    }

    paths[to] = path
  }

  paths
}

fn Model.end_mutes(edit self) {
  muting = @script.muting else return
  @diary.begin_stage(@now)
  for (from, to), edit channel in @channels {
    if channel.is_muted and channel.faded(@script, @now) < muting.reuse * 1_000_000 {
      channel.is_muted = false
      @diary.note(from, to, "unmutes {from}'s route")
    }
  }
}

fn Model.follow_script(edit self) {
  for cue in @script.cues.filter(cue => cue.time == @now) {
    @diary.note_step(cue, @channel(cue.tie.a, cue.tie.b).is_up)
    for (from, to) in [(cue.tie.a, cue.tie.b), (cue.tie.b, cue.tie.a)] {
      edit channel = @channels.get((from, to)) else panic("the script uses the world's ties")
      match cue.act {
        :delay(delay) => channel.delay = delay
        :restore => channel.is_up = true
        :drop => {
          for news in channel.hold([], @script, @now) { @diary.note(from, to, news) }
          channel = Channel { ..channel, is_up: false, sent: [], letters: [], looped: [] }
        }
      }
    }
  }
}

fn Model.deliver(edit self) {
  @diary.begin_stage(@now)
  for (from, to), edit channel in @channels {
    while channel.has_due_letter(@now) {
      path = channel.letters.remove(0).path
      @diary.note(from, to, arrival_words(from, to, path))
      channel.looped = if path.has(to) { path } else { [] }
      for news in channel.hold(if path.has(to) { [] } else { path }, @script, @now) {
        @diary.note(from, to, news)
      }
    }
  }
}

fn arrival_words(from: u32, to: u32, path: [u32]) -> Text {
  if path.is_empty() { return "hears {from} withdraw its route" }
  if path.has(to) {
    "rejects {path_words(path)} as a loop"
  } else {
    "is offered {path_words(path)}"
  }
}

fn Model.note_choices(edit self, paths: Map<u32, List<u32>>) {
  @diary.begin_stage(@now)
  for network in @world.numbers {
    if paths.get(network) == @announced.get(network) { continue }
    @diary.note(network, network, match paths.get(network) {
      none => "now has no route"
      some([_]) => "announces its block"
      some(path) => "now uses {path_words(path)}"
    })
  }

  @announced = paths
}

fn Model.send(edit self) {
  paths = @paths()
  @note_choices(paths)
  for (from, to), edit channel in @channels {
    if @block.leaves_off(from, to) { continue }
    var path = paths.get(from) else []
    if path.size > 1 and not @world.pays(path[1], from) and not @world.pays(to, from) { path = [] }
    if channel.is_up and path != channel.sent {
      channel.letters.push(Letter { due: @now + channel.delay, path })
      channel.sent = path
    }
  }
}

// The latest path that arrived, whether it was accepted or not.
pub fn Channel.heard(self) -> List<u32> { @held + @looped }

fn Channel.has_due_letter(self, now: Int) -> Bool {
  @letters.first() is some(letter) and letter.due <= now
}

pub fn Channel.faded(self, script: Script, now: Int) -> Int {
  muting = script.muting else return 0
  left = F64(@penalty) * F64(0.5).pow(F64(now - @penalized_at) / F64(muting.half_life))
  left.floor().to_int() else panic("it's finite")
}

// A mute may last for hours, so a logarithm skips to just before its end.
pub fn Channel.mute_end(self, script: Script) -> Int {
  muting = script.muting else panic("it's muted")
  reuse = muting.reuse * 1_000_000
  half_lives = (F64(@penalty) / F64(reuse)).log2()
  wait = (half_lives * F64(muting.half_life)).floor().to_int() else panic("it's finite")
  var end = @penalized_at + max(wait - 2, 0)
  while @faded(script, end) >= reuse { end += 1 }
  end
}

// Takes this path in place of the last, and returns what the log says of any penalty for that.
fn Channel.hold(edit self, path: [u32], script: Script, now: Int) -> List<Text> {
  lost = replace(edit @held, copy path)
  muting = script.muting else return []
  cost = if path.is_empty() { muting.withdrawal } else { muting.change }
  if lost.is_empty() or path == lost or cost == 0 { return [] }
  if not (script.end_of_starting_up() is some(end) and end <= now) { return [] }
  if @faded(script, now) == muting.ceiling * 1_000_000 { return [] }

  @penalty = min(@faded(script, now) + cost * 1_000_000, muting.ceiling * 1_000_000)
  @penalized_at = now
  var news: List<Text> = ["puts {lost[0]}'s penalty at {@penalty / 1_000_000}"]
  if @penalty > muting.mute * 1_000_000 and not @is_muted {
    @is_muted = true
    news.push("mutes {lost[0]}'s route")
  }

  news
}
