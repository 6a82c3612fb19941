// A plan to verify requirements on a sample of units. Other modules can't write its fields, so the
// claims on Plan hold for every plan that there is.
import server/store
import ./rejection { Rejection }
import ./signatures { Note, Signature }
import ./words { Id }

const max_enrolments = 1_000
const max_approvals = 100

pub type SampleSize = Int where 1 <= it <= 500
pub type Requirements = List<Id> where 1 <= it.size <= 100 and Set.of(it).size == it.size

// `allowed` is how many units may fail each requirement.
pub data Terms { size: SampleSize, allowed: Int, requirements: Requirements }
  where 0 <= allowed < size

// A unit that's withdrawn leaves the sample but stays enrolled, so that its failures still count.
pub data Enrolment { unit: Id, signed: Signature, withdrawn: Note? = none }

pub fn Enrolment.is_in_sample(self) -> Bool { @withdrawn is none }

// What an approval is signed for. An attempt is named by its run's number and its position there.
pub data Basis { sample: Set<Id>, evidence: Set<(Int, Int)>, failures: Set<(Int, Int)> }

pub type Plan {
  pub readonly terms: Terms,
  pub readonly planned: Signature,
  pub readonly enrolments: List<Enrolment> = [],
  pub readonly approvals: List<Note> = [],
  pub readonly signed_for: Basis? = none,  // By the latest approval, since no other can stand.
}
  // No unit counts twice, and the sample is never larger than was planned.
  // allow(slow-guard): a plan has at most 1,000 enrolments, and is only read at startup.
  claim every i in 0..@enrolments.size {
    every j in 0..i { @enrolments[i].unit != @enrolments[j].unit }
  }
  claim @enrolments.count(it => it.withdrawn is none) <= @terms.size
  claim (@signed_for is none) == @approvals.is_empty()
  claim every method { @preserves(old self) }

pub Plan is store.Row
pub Plan is Equal

pub fn Plan.new(terms: Terms, planned: Signature) -> Plan { Plan { terms, planned } }

// Whether this has the terms of `earlier`, and all of its enrolments, withdrawals and approvals.
pub spec fn Plan.preserves(self, earlier: Plan) -> Bool {
  (@terms, @planned) == (earlier.terms, earlier.planned)
    and (every at, was in earlier.enrolments {
      at < @enrolments.size
        and (@enrolments[at].unit, @enrolments[at].signed) == (was.unit, was.signed)
        and if was.withdrawn is not none { @enrolments[at].withdrawn == was.withdrawn }
    })
    and every at, was in earlier.approvals { at < @approvals.size and @approvals[at] == was }
}

pub fn Plan.heading(self, id: Id) -> Text {
  Terms { size, allowed, requirements } = @terms
  "{id}, sample {size}, allowing {allowed}, planned {@planned.text()}: {requirements.join(" ")}"
}

pub fn Plan.names_any(self, requirements: [Id]) -> Bool {
  claim result == any id in @terms.requirements { requirements.has(id) }

  requirements.any(id => @terms.requirements.has(id))
}

// ## The sample

pub fn Plan.units(self) -> List<Id> { @enrolments.map(it => it.unit) }

pub fn Plan.sample(self) -> List<Id> {
  @enrolments.filter(it => it.is_in_sample()).map(it => it.unit)
}

pub fn Plan.has_enrolled(self, unit: Id) -> Bool { @enrolments.any(it => it.unit == unit) }

pub fn Plan.has_full_sample(self) -> Bool {
  @enrolments.count(it => it.is_in_sample()) == @terms.size
}

pub fn Plan.enrol(edit self, unit: Id, signed: Signature) {
  proved require not @has_enrolled(unit)

  if @has_full_sample() { fail Rejection.sample_full }
  if @enrolments.size >= max_enrolments { fail Rejection.full }
  @enrolments.push(Enrolment { unit, signed })
}

// Returns the position of the unit's enrolment, or none unless it's in the sample.
pub fn Plan.find_in_sample(self, unit: Id) -> Int? {
  @enrolments.find_where(it => it.unit == unit and it.is_in_sample())
}

pub fn Plan.withdraw(edit self, at: Int, reason: Note) {
  proved require 0 <= at < @enrolments.size and @enrolments[at].is_in_sample()

  @enrolments[at].withdrawn = reason
}

// ## Approvals

pub fn Plan.approve(edit self, reason: Note, take basis: Basis) {
  if @approvals.size >= max_approvals { fail Rejection.full }
  @approvals.push(reason)
  @signed_for = basis
}
