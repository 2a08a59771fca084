// The provider's own monitor, which keeps each port's counter readings.
import json { Json }
import web
import ./counters { Reading }
import ./days
import ./download

pub data Monitor { api: web.Client }

// A poll that failed has nulls.
data Poll { time: Moment, uptime_seconds: Size?, in_octets: u64?, out_octets: u64? }

data Page { readings: List<Poll> }
Page is Json

fn Poll.reading(self) -> Reading? {
  claim (result is none) == (@uptime_seconds is none or @in_octets is none or @out_octets is none)
  claim if result is some(reading) {
    reading.at_us == @time.micros()
      and reading.uptime_seconds == @uptime_seconds
      and reading.in_octets == @in_octets
      and reading.out_octets == @out_octets
  }

  Reading {
    at_us: @time.micros(),
    uptime_seconds: try @uptime_seconds,
    in_octets: try @in_octets,
    out_octets: try @out_octets,
  }
}

// Returns the readings from `from` up to `to`. Any failure is passed on, even a 404, since a day
// that wasn't downloaded mustn't pass for a day without readings.
pub fn Monitor.readings(self, port: Str, from: Moment, to: Moment) -> List<Reading> {
  claim if succeeds { download.whole never failed }

  claim if succeeds { download.whole.calls.size == days.split(from, to).size }
  claim if from >= to { succeeds and download.whole never called }

  // No complete poll that was sent is lost, and no reading is made up.
  claim if succeeds {
    every download.whole<Page>(_, _) returned sent {
      every poll in sent.readings {
        if poll.reading() is some(reading) { result.has(reading) }
      }
    }
  }

  claim if succeeds {
    every reading in result {
      any download.whole<Page>(_, _) returned sent {
        any poll in sent.readings { poll.reading() == reading }
      }
    }
  }

  var readings = List<Reading>()
  for (start, end) in days.split(from, to) {
    page = download.whole<Page>(@api, "/readings?port={port}&from={start}&to={end}")
    readings.append(page.readings.filter_map(poll => poll.reading()))
  }

  readings
}
