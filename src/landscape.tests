import ./samples
import ./series { Series }

test "a step leaves a held axis alone, and moves along the others" {
  axis = each(Axis.all)
  truth = samples.with_background(samples.source(2e4, 153.0, 1e-4), 40.0)
  measurement = Measurement(samples.noiseless(truth, 10, 200.0), :fitted(Series()))
  landscape = Landscape(measurement).holding(axis)

  near = landscape.estimate_of(samples.with_background(samples.source(2.01e4, 153.5, 1e-4), 41.0))
  step = landscape.expand(near).newton_step(damping: 0.0) else panic("it curves upward")
  for i, change in step.components() { expect (change == 0.0) == (i == Int(axis)) }
}
