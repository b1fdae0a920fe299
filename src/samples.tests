// What the tests of several modules share.
import ./plan { Plan }

pub const station_text: Str = embed "../examples/station.plan"

pub fn station() -> Plan { Plan.parse(station_text) }
