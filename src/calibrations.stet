// What a calibration certificate says about an instrument.
import time
import ./limits { show, Uncertainty }
import ./signatures { Signature }
import ./words { Id, Prose, Symbol }

// An instrument that measures in several units has a certificate entered for each.
pub data Certificate {
  instrument: Id,
  uncertainty: Uncertainty,
  symbol: Symbol,
  due: time.Date,  // The last day on which it's good, in UTC.
  reference: Prose,
}

pub data Calibration {
  number: Int,
  certificate: Certificate,
  signed: Signature,
  only_corrects: Bool = false,  // It's of an older certificate, and so never comes into force.
}

// What all of a certificate's entries have in common.
pub fn Certificate.key(self) -> (Text, Text, Text) { (@instrument, @symbol, @reference) }

pub fn Certificate.has_expired(self, now: Moment) -> Bool { time.date(now) > @due }

pub fn Calibration.text(self) -> Text {
  Certificate { instrument, uncertainty, symbol, due, reference } = @certificate
  "{instrument} +/-{show(uncertainty)} {symbol}, calibration {@number} ({reference}), due {due}"
}
