// The provider's own monitor, which keeps each port's counter readings.
import json { Json }
import web
import ./counters { Reading }
import ./days

pub data Monitor { api: web.Client }

// A poll that failed has nulls.
data Poll { time: Moment, uptime_seconds: Size?, in_octets: u64?, out_octets: u64? }

data Page { readings: List<Poll> }
Page is Json

fn Poll.reading(self) -> Reading? {
  Reading {
    at_ms: @time.ms(),
    uptime_seconds: try @uptime_seconds,
    in_octets: try @in_octets,
    out_octets: try @out_octets,
  }
}

// Returns the readings from `from` up to `to`. Any failure is passed on, even a 404, since a day
// that wasn't downloaded mustn't pass for a day without readings.
pub fn Monitor.readings(self, port: Str, from: Moment, to: Moment) -> List<Reading> {
  var readings = List<Reading>()
  for (start, end) in days.split(from, to) {
    page = @api.get_json<Page>("/readings?port={port}&from={start}&to={end}")
    readings.append(page.readings.filter_map(poll => poll.reading()))
  }

  readings
}
