// Enters and revokes calibrations, and says which one is in force.
part of state

pub fn State.current_calibration(self, instrument: Id, symbol: Symbol) -> Calibration? {
  claim if result is some(found) {
    any number: Int {
      @is_in_force(number, instrument, symbol) and @calibrations.row(number) == found
    }
  }

  claim every number: Int {
    if @is_in_force(number, instrument, symbol) { result == @calibrations.row(number) }
  }

  latest = try @calibrations.get(try @last_in_force(instrument, symbol))
  if @has_revocation(latest) { none } else { latest }
}

// Returns the number of the last entry to come into force, even if it has been revoked since.
pub fn State.last_in_force(self, instrument: Id, symbol: Symbol) -> Int? {
  claim if result is some(last) { @came_into_force(last, instrument, symbol) }
  claim every number: Int {
    if @came_into_force(number, instrument, symbol) { result is some(last) and number <= last }
  }

  var history = @calibrations.all_with_key(it => it.once_in_force, (instrument, symbol)).reversed()
  (try history.next()).key()
}

// They're in the order that they were entered.
pub fn State.entries_of(
  self,
  certificate: Certificate,
) -> store.Iter<Int, Calibration, store.InMemory, store.ByIndex<Int>> {
  @calibrations.all_with_key(it => it.by_certificate, certificate.key())
}

// Returns the number of a certificate's first entry, or none if it has never been entered.
fn State.first_entry(self, certificate: Certificate) -> Int? {
  claim if result is some(first) { @is_entry_of(first, certificate) }
  claim every number: Int {
    if @is_entry_of(number, certificate) { result is some(first) and first <= number }
  }

  var entries = @entries_of(certificate)
  (try entries.next()).key()
}

// Returns the number of the same certificate's entry before this one.
pub fn State.previous_entry(self, entry: Calibration) -> Int? {
  var earlier = @entries_of(entry.certificate).before(entry.number).reversed()
  (try earlier.next()).key()
}

// A certificate keeps the place that its first entry gave it, however often it's corrected.
fn State.is_older(self, certificate: Certificate, other: Certificate) -> Bool {
  @first_entry(certificate) is some(first) and @first_entry(other) is some(later) and first < later
}

// Sending the entry that's in force again saves nothing.
pub type Calibrated = saved(Calibration) | already_in_force(number: Int)

pub fn State.calibrate(edit self, certificate: Certificate, signed: Signature) -> Calibrated {
  claim if succeeds {
    (result is :saved(_)) == (@calibrations.size() > old @calibrations.size())
  }

  claim if succeeds and result is :saved(entry) {
    @calibrations.row(entry.number) == entry
      and entry.certificate == certificate
      and entry.only_corrects == (old self).predates_one_in_force(certificate)
  }

  current = @current_calibration(certificate.instrument, certificate.symbol)
  if current is some(same) and same.certificate == certificate {
    return :already_in_force(same.number)
  }

  if @calibrations.size() >= max_calibrations { fail Rejection.full }
  number = @calibrations.size() + 1
  only_corrects = current is some(in_force) and @is_older(certificate, in_force.certificate)
  entry = Calibration { number, certificate, signed, only_corrects }
  @calibrations.insert(number, entry)
  :saved(entry)
}

// They're in the order that they were made. Each reading asks for them, so this goes through the
// certificate's entries or the lab's revocations, whichever are fewer.
pub fn State.revocations_on(self, certificate: Certificate) -> List<Note> {
  claim @are_revocations_on(result, certificate.key())

  key = certificate.key()
  numbers = if @calibrations.count_by(it => it.by_certificate, key) <= @revocations.size() {
    @entries_of(certificate).keys()
  } else {
    @revocations.all().keys().filter(it => @calibrations.get(it)?.certificate.key() == key)
  }

  prove every named: Int {
    if @revocations.row(named) is not none {
      numbers.has(named) == (@calibrations.row(named)?.certificate.key() == key)
    }
  }

  numbers.filter_map(number => @revocations.get(number)).sorted_by(reason => reason.signed.number)
}

// Returns the entry's own revocation, or else the first that reached it.
pub fn State.revocation_among(self, reasons: [Note], calibration: Calibration) -> Note? {
  proved require @are_revocations_on(reasons, calibration.certificate.key())
  claim (result is not none) == @is_revoked(calibration)

  if @revocations.get(calibration.number) is some(own) { return own }
  reasons.first_where(reason => reason.signed.number > calibration.signed.number)
}

fn State.has_revocation(self, calibration: Calibration) -> Bool {
  claim result == @is_revoked(calibration)

  @revocation_among(@revocations_on(calibration.certificate), calibration) is not none
}

// This is for a certificate that can't be trusted, or an instrument that's found to be out of
// tolerance. The passes that were read under it stop counting, and its failures stay.
pub fn State.revoke(edit self, number: Int, reason: Note) {
  named = @calibrations.get(number) else fail Rejection.no_calibration
  if @has_revocation(named) { fail Rejection.no_calibration }
  @revocations.insert(number, reason)
}
