// A series and the way to allow for its background, which is all that a fit is made from.
import ./background { Background }
import ./series { Series }

pub type Measurement { pub readonly series: Series, pub readonly background: Background }

pub fn Measurement.new(take series: Series, take background: Background) -> Measurement {
  claim identical(result.series, old series) and identical(result.background, old background)

  Measurement { series, background }
}

pub fn Measurement.degrees_of_freedom(self) -> Int {
  @series.intervals.size + @background.blank_intervals().size - @background.fitted_parameters().size
}

// These two add up the series and any blank.
pub fn Measurement.total_count(self) -> F64 {
  @series.total_count() + if @background is :fitted(blank) { blank.total_count() } else { 0.0 }
}

pub fn Measurement.total_live(self) -> F64 {
  @series.total_live() + if @background is :fitted(blank) { blank.total_live() } else { 0.0 }
}
