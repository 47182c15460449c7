// A log that's ready to be compared.
import ./noise { Noise }
import ./probe { Probe }
import ./roast_log { Events, RoastLog }

// `probe` holds the log and says where its curve is known, and `noise` says how far to trust it.
pub type Curve { pub readonly probe: Probe, pub readonly noise: Noise }

pub fn Curve.new(take log: RoastLog) -> Curve {
  claim identical(result.probe.log, old log)

  probe = Probe(log)
  noise = Noise(probe)
  Curve { probe, noise }
}

pub fn Curve.events(self) -> Events { @probe.log.events }
