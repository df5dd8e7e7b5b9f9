# deadtime

Fits dead time, half-life and initial rate to the counts from a decaying source.
