// Generates pieces, and the faults of their transfers.
import ../takes { inverted, looped, noise, silence }

pub const block = 8

// Pieces are made of a few kinds of part, so that they often repeat within and across channels.
pub type Part = quiet | tone | motif | click | fresh
pub type Score = List<(Part, Part, Part)> where 1 <= it.size <= 8
pub type Channel = Int where 0 <= it < 3

fn played(part: Part, seed: Int) -> List<Int> {
  match part {
    :quiet => silence(13)
    :tone => looped([0, 5, 0, -5], 12) + [0]
    :motif => noise(0, 13)
    :click => silence(12) + [1]
    :fresh => noise(seed, 13)
  }
}

pub fn perform(score: Score) -> List<List<Int>> {
  var channels = List.filled(3, List<Int>())
  for at, parts in score {
    for c, part in [parts.0, parts.1, parts.2] { channels[c].append(played(part, 1 + 3 * at + c)) }
  }

  channels
}

// Gives each channel a distinctive start and end, so that there's only one right answer.
pub fn framed(master: [List<Int>]) -> List<List<Int>> {
  List.filled_by(3, c => noise(-1 - c, 2 * block) + master[c] + noise(-4 - c, 2 * block))
}

// These repeat from start to end, so no block of theirs can settle an offset.
pub type Drone = still | hum | buzz

pub fn droned(drones: (Drone, Drone, Drone)) -> List<List<Int>> {
  [drones.0, drones.1, drones.2].map(drone => match drone {
    :still => silence(43)
    :hum => looped([0, 5, 0, -5], 43)
    :buzz => looped([3, 1, -2], 43)
  })
}

pub type Fault =
  | lead_in(u8)
  | run_out(u8)
  | exchange(Channel, Channel)
  | invert(Channel)
  | mute(Channel)
  | nudge(Channel, u8)
  | drop_frame(u8)
  | repeat_frame(u8)
  | drop_sample(Channel, u8)

pub type Faults = List<Fault> where it.size <= 4

pub fn transfer(take channels: List<List<Int>>, faults: [Fault]) -> List<List<Int>> {
  for fault in faults {
    frames = channels[0].size
    match fault {
      :lead_in(n) => channels = channels.map(samples => silence(n % 32) + samples)
      :run_out(n) => channels = channels.map(samples => samples + silence(n % 32))
      :exchange(a, b) => channels.swap(a, b)
      :invert(c) => channels[c] = inverted(channels[c])
      :mute(c) => channels[c] = silence(frames)
      :nudge(c, at) => channels[c][Int(at) % frames] += 1
      :drop_frame(at) => for edit samples in channels { _ = samples.remove(Int(at) % frames) }
      :repeat_frame(at) => for edit samples in channels {
        samples.insert(Int(at) % frames, samples[Int(at) % frames])
      }
      :drop_sample(c, at) => {
        _ = channels[c].remove(Int(at) % frames)
        channels[c].push(0)
      }
    }
  }

  channels
}

pub type Clicks = List<(Channel, u8)> where it.size <= 4
