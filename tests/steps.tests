// The steps that a history is made of, and the ways of drawing one.
import random

// There are few names and few bytes, so that steps often collide.
pub type Name = a | b | c | d | e
pub type Lane = Int where 0 <= it < 3
pub type Payload = nothing | x | y | long

// An offset or a size. These fall inside a file, at its end, across two blocks and past any file.
pub table Extent | bytes: Size {
  zero           | 0
  one            | 1
  block_edge     | 511
  far            | 1300
}

pub type Call = read | read_at | save | append | write_at | finish

pub type Step =
  | read(Lane, Name)
  | read_at(Lane, Name, Extent, Extent)
  | save(Lane, Name, Payload)
  | append(Lane, Name, Payload)
  | write_at(Lane, Name, Extent, Payload)
  | restart(Lane)
  | after_finishing(Call, Name)
  | rename(Name, Name)
  | remove(Name)
  | withdraw(Name)
  | reopen

pub fn Payload.bytes(self) -> List<u8> {
  match self {
    :nothing => []
    :x => ['x']
    :y => ['y']
    :long => List.filled(600, u8('x'))
  }
}

// One name is too long for a single record.
pub fn Name.text(self) -> Text {
  @name.repeat(if self is :e { 70 } else { 1 })
}

// Generated lists are short, so this makes longer ones in which most steps succeed.
pub fn busy_day(seed: Int) -> List<Step> {
  var rng = random.new(seed)
  List.filled_by(60, _ => {
    lane = rng.below(3)
    name = Name.all[rng.below(5)]
    payload = Payload.all[rng.below(4)]
    offset = Extent.all[rng.below(4)]
    match rng.below(21) {
      0..=2 => Step.read(lane, name)
      3..=5 => :read_at(lane, name, offset, Extent.all[rng.below(4)])
      6..=7 => :save(lane, name, payload)
      8..=11 => :append(lane, name, payload)
      12..=13 => :write_at(lane, name, offset, payload)
      14..=17 => :restart(lane)
      18 => :rename(name, Name.all[rng.below(5)])
      19 => :remove(name)
      else => :after_finishing(Call.all[rng.below(6)], name)
    }
  })
}

// A busy day soon leaves most files stale, and seldom has a file take the name of its source. This
// one has fewer names, and changes them more often.
pub fn day_of_corrections(seed: Int) -> List<Step> {
  var rng = random.new(seed)
  List.filled_by(60, _ => {
    lane = rng.below(2)
    name = Name.all[rng.below(3)]
    payload = Payload.all[rng.below(3)]
    match rng.below(16) {
      0..=2 => Step.read(lane, name)
      3..=7 => :save(lane, name, payload)
      8 => :append(lane, name, payload)
      9 => :write_at(lane, name, :zero, payload)
      10..=11 => :restart(lane)
      12..=14 => :rename(name, Name.all[rng.below(3)])
      else => :remove(name)
    }
  })
}

pub fn either_day(seed: Int) -> List<Step> {
  if seed % 2 == 0 { busy_day(seed) } else { day_of_corrections(seed) }
}
