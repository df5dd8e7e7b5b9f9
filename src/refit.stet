// Fits again with one parameter pinned, and keeps the lesser peaks that such a fit may start from.
import ./background { Background }
import ./climb { Peak }
import ./estimate { Estimate }
import ./landscape { Landscape, Pin }
import ./measurement { Measurement }
import ./model { Parameters }

// Pins one parameter, and climbs from a peak to the most likely values of the others.
pub fn from_peak(measurement: Measurement, peak: Parameters<F64>, pin: Pin) -> Parameters<F64> {
  claim keeps_pin(measurement.background, pin, result) and measurement.background.is_kept_by(result)

  pinned = Landscape(measurement).pinning(pin)
  climb.to_peak(pinned, pinned.estimate_of(peak)).parameters
}

// Only a fitted background can be pinned.
pub spec fn keeps_pin(background: Background, pin: Pin, parameters: Parameters<F64>) -> Bool {
  match pin {
    :half_life(pinned) => identical(parameters.half_life, pinned)
    :background(pinned) =>
      background is not :fitted(_) or identical(parameters.get(:background), pinned)
  }
}

const same_peak = 1e-3  // Most climbs end on one peak, and much closer together than this.

// Returns each place other than the best where a climb ended, once.
pub fn rivals_of(
  landscape: Landscape,
  best: Parameters<F64>,
  peaks: [Peak],
) -> List<Parameters<F64>> {
  var seen: List<Estimate> = [landscape.estimate_of(best)]
  var rivals = List<Parameters<F64>>()
  for peak in peaks {
    here = landscape.estimate_of(peak.parameters)
    if seen.any(other => (here - other).length() <= same_peak) { continue }

    seen.push(here)
    rivals.push(peak.parameters)
  }

  rivals
}
