// Follows a link from its old port to its new one, if it moved.
import ./contract { Link }
import ./counters { Reading }
import ./failure { Failure }
import ./monitor { Monitor }

// If all of the time is on one side of a move, the other port has no day to be asked for.
pub fn link_readings(monitor: Monitor, link: Link, from: Moment, to: Moment) -> List<Reading> {
  claim if succeeds and link.moved is none {
    any Monitor.readings(_, port, start, end) returned fetched {
      port == link.port and start == from and end == to and identical(fetched, result)
    }
  }

  // These are the old port's readings from before the move, and the new port's from then on.
  claim if succeeds and link.moved is some(moved) {
    any Monitor.readings(_, old_port, old_start, old_end) returned old_readings {
      any Monitor.readings(_, new_port, new_start, new_end) returned new_readings {
        old_port == moved.from_port
          and old_start == from
          and old_end == min(to, moved.at)
          and new_port == link.port
          and new_start == max(moved.at, from)
          and new_end == to
          and every reading: Reading {
            result.has(reading)
              == if reading.at_us < moved.at.micros() {
                old_readings.has(reading)
              } else {
                new_readings.has(reading)
              }
          }
      }
    }
  }

  // No port is asked about a time that isn't needed, or when it didn't have the link.
  claim before Monitor.readings(_, port, start, end) {
    every moment: Moment {
      if start <= moment < end {
        from <= moment < to
          and port
            == if link.moved is some(moved) and moment < moved.at {
              moved.from_port
            } else {
              link.port
            }
      }
    }
  }

  move = link.moved else return port_readings(monitor, link.port, from, to)
  earlier = port_readings(monitor, move.from_port, from, min(move.at, to))
  later = port_readings(monitor, link.port, max(from, move.at), to)

  // The monitor may send more than it was asked for.
  earlier.filter(reading => reading.at_us < move.at.micros())
    + later.filter(reading => reading.at_us >= move.at.micros())
}

fn port_readings(monitor: Monitor, port: Str, from: Moment, to: Moment) -> List<Reading> {
  monitor.readings(port, from, to) catch e { fail Failure.no_readings(port, "{e}") }
}
