// Works out all that a report says of a fit, so that the report has only to put it into words.
import ./fit { Fit, is_usable_error_spec }
import ./quote { Quote }
import ./warning { Warning }

// Only this module can make these, so the quote and the warnings are always this fit's.
pub type Findings {
  pub readonly fit: Fit,
  pub readonly quote: Quote,
  pub readonly warnings: List<Warning>,
}
  claim @quote.is_of(@fit)

  // However far off the time is, a source never reads as gone, as infinite or as exactly known.
  claim @quote.rate > 0.0
    and @quote.rate.is_finite()
    and is_usable_error_spec(@quote.standard_error)

// Quotes the rate at the chosen time, or else at the first start. This can take a while, since some
// warnings rest on refits.
pub fn of(take fit: Fit, chosen: F64?) -> Findings {
  spec given = old fit
  spec wanted = chosen else given.first_start()

  // The time changes nothing in the fit.
  claim if succeeds { identical(result.fit, given) and result.quote.time == wanted }
  claim if succeeds { result.warnings == warning.of(result.fit, result.quote) }

  // Only a time that has no quote is refused.
  claim if quote.at(given, wanted) fails reason {
    fails refusal and identical(refusal, reason)
  } else {
    succeeds
  }

  quoted = quote.at(fit, chosen else fit.first_start())
  warnings = warning.of(fit, quoted)
  Findings { fit, quote: quoted, warnings }
}
