// Why a well-formed request was refused. A refused request changes nothing.

// A case's name is the code that the client is sent.
pub type Rejection =
  | forbidden
  | exists
  | full
  | no_requirement
  | no_procedure
  | no_calibration
  | no_unit
  | no_run
  | in_progress
  | no_slot
  | no_instrument
  | uncalibrated
  | expired
  | too_coarse
  | not_engineer(is_handed_over: Bool)
  | wrong_step
  | wrong_kind
  | wrong_unit
  | no_witness
  | own_work(Involvement)
  | not_awaited
  | deviation
  | unexplained
  | unapproved
  | ended
  | no_plan
  | tested
  | sample_full
  | not_enrolled
  | not_accepted
  | no_person

// How the work is someone's own: as a run's engineer, or as the one who made an attempt.
pub type Involvement = engineer | maker

pub fn Rejection.message(self) -> Str {
  match self {
    :forbidden => "your role doesn't allow that"
    :exists => "that id is already in use"
    :full => "the server has no room for another of those"
    :no_requirement => "a requirement that this names isn't registered"
    :no_procedure => "there's no such procedure or revision"
    :no_calibration => "there's no such calibration, or it's revoked already"
    :no_unit => "there's no such test unit"
    :no_run => "there's no such run"
    :in_progress => "the unit already has an open run of that procedure"
    :no_slot => "the procedure has no instrument by that name"
    :no_instrument => "every instrument has to be identified first"
    :uncalibrated => "the instrument has no valid calibration in the step's unit of measure"
    :expired => "the instrument is past its calibration date"
    :too_coarse => "the instrument's uncertainty leaves no reading that could pass"
    :not_engineer(false) => "only the engineer who started the run can do that"
    :not_engineer(true) => "the run has been handed over, and only its present engineer can do that"
    :wrong_step => "that isn't the next step"
    :wrong_kind => "a measurement takes READ, and an inspection takes CHECK"
    :wrong_unit => "that isn't the step's unit of measure"
    :no_witness => "the last step is waiting for its witness"
    :own_work(:engineer) => "that has to come from someone other than the run's engineer"
    :own_work(:maker) => "that has to come from someone other than the person who made the attempt"
    :not_awaited => "the run isn't waiting for that"
    :deviation => "the run is in deviation mode"
    :unexplained => "the engineer has to explain the failure first"
    :unapproved => "the unit failed that procedure, and quality hasn't approved a retest"
    :ended => "the run has ended"
    :no_plan => "there's no such plan"
    :tested => "the unit has already been tested for one of the plan's requirements"
    :sample_full => "the plan's sample is full"
    :not_enrolled => "the unit isn't in the plan's sample"
    :not_accepted => "not all of the plan's requirements are accepted"
    :no_person => "no engineer, and nobody in quality, has that name"
  }
}
