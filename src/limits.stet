// Judges a reading against written limits, narrowed by the instrument's uncertainty.
must not panic

pub type Exact = Decimal(9)
pub type Amount = Exact where -1_000_000_000 <= it <= 1_000_000_000

// How far the true value may be from a reading, on either side.
pub type Uncertainty = Exact where 0 <= it <= 1_000_000_000

// Both ends are included, and a missing one is open.
pub data Limits { low: Amount?, high: Amount? }

// A marginal reading is within the written limits, but too near one for its instrument to tell.
pub type Verdict = passed | marginal | failed

pub spec fn Limits.allows(self, value: Exact) -> Bool {
  (if @low is some(low) { low <= value }) and (if @high is some(high) { value <= high })
}

pub fn Limits.judge(self, value: Amount, uncertainty: Uncertainty) -> Verdict {
  // A reading passes exactly when the limits allow both ends of what the true value could be.
  claim (result is :passed) == (@allows(value - uncertainty) and @allows(value + uncertainty))
  claim (result is :failed) == not @allows(value)

  // So a unit that's really out of its limits never passes.
  claim every truth: Exact {
    if result is :passed and value - uncertainty <= truth <= value + uncertainty { @allows(truth) }
  }

  if @narrowed(uncertainty).has(value) { return :passed }
  if @narrowed(0).has(value) { :marginal } else { :failed }
}

// The readings that pass.
pub data Window { low: Exact?, high: Exact? }

pub fn Limits.narrowed(self, uncertainty: Uncertainty) -> Window {
  Window { low: @low.map(low => low + uncertainty), high: @high.map(high => high - uncertainty) }
}

fn Window.has(self, value: Exact) -> Bool {
  if @low is some(low) and value < low { return false }
  not (@high is some(high) and value > high)
}

pub fn Window.is_empty(self) -> Bool { @low is some(low) and @high is some(high) and low > high }

pub fn Window.text(self) -> Text {
  match (@low, @high) {
    (some(low), some(high)) => "{show(low)} to {show(high)}"
    (some(low), none) => "at least {show(low)}"
    (none, some(high)) => "at most {show(high)}"
    (none, none) => "any"
  }
}

pub fn show(value: Exact) -> Text { value.text().without_trailing_zeros() }
