// A short way for tests to write combinations, targets and dates.
import time
import ./playback { Combination, Kind, Name, Target }

fn name(text: Str?) -> Name { Name.of(text else "") else panic("that isn't a name") }

// Reads "mpeg2/hls h264/dash".
pub fn combinations(text: Str) -> List<Combination> {
  text.words().map(word => {
    (format, delivery) = word.cut('/')
    Combination { format: name(format), delivery: name(delivery) }
  })
}

// Reads "format/mpeg2" or "delivery/hls".
pub fn target(text: Str) -> Target {
  (kind, rest) = text.cut('/')
  Target { kind: Kind.from_name(kind) else panic("that isn't a kind"), name: name(rest) }
}

pub fn date(text: Str) -> time.Date { time.Date.read(text) else panic("that isn't a date") }
