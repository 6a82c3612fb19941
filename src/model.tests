// Plays random working days against the real server, and against a plain model that's written from
// NOTES.md and shares none of its code. They have to accept the same requests and give the same
// reports. The model counts amounts in tenths.
import random
import time
import server/scenarios { checkpoint, move_clock }
import ./scenes { accept, send, status, with_server }

with scenarios

// REQ-1 rests on both steps, and REQ-2 on just the second.
fn procedure_text(revision: Int) -> Text {
  """
    PROCEDURE TP-1 Draft {revision}
    STEP Read the flow
      MEASURE METER mL/h MIN 95 MAX 105
      VERIFIES REQ-1
      WITNESSED
    STEP Look for leaks
      INSPECT
      VERIFIES REQ-1 REQ-2
    END
    """
}

type Stage = ready | witness | explain | rule | complete | aborted

// The model's run, and its attempt.
data Sheet { unit: Text, engineer: Text, revision: Int, step: Int = 1, stage: Stage = :ready }

data Trial {
  run: Int,
  step: Int,
  turn: Int,
  is_good: Bool,
  calibration: Int?,
  approved_on_turn: Int? = none,
}

data Model {
  turn: Int = 0,
  revision: Int = 1,
  calibration: Int = 0,
  uncertainty: Int = 0,
  days_left: Int = 0,
  revoked: List<Int> = [],
  sheets: List<Sheet> = [],
  trials: List<Trial> = [],
}

fn tenths(amount: Int) -> Text { "{amount / 10}.{amount % 10}" }

// Sends a request, expects it to be accepted exactly if `is_allowed`, and returns that.
fn offer(name: Str, request: Str, is_allowed: Bool) -> Bool {
  expect status(name, request).starts_with("OK") == is_allowed
  is_allowed
}

fn Model.can_measure(self) -> Bool { @days_left >= 0 and not @revoked.has(@calibration) }

fn Model.calibrate(edit self, uncertainty: Int) {
  tomorrow = time.date(Moment.from_ms(checkpoint().at) + 24h)
  accept("quinn", ["CALIBRATE FM-1 {tenths(uncertainty)} mL/h {tomorrow} C-{@turn}"])
  @calibration += 1
  @uncertainty = uncertainty
  @days_left = 1
}

fn Model.start(edit self, name: Str, unit: Str) {
  if not @can_measure() { return }
  is_busy = @sheets.any(sheet => sheet.unit == unit and sheet.stage is not :complete | :aborted)
  is_barred = @trials.any(trial => {
    @sheets[trial.run].unit == unit and not trial.is_good and trial.approved_on_turn is none
  })

  if offer(name, "START TP-1 {unit}", not is_busy and not is_barred) {
    @sheets.push(Sheet { unit, engineer: name, revision: @revision })
    accept(name, ["USE {@sheets.size} METER FM-1"])
  }
}

fn Model.go_on(edit self, run: Int) {
  edit sheet = @sheets[run]
  sheet.step += 1
  sheet.stage = if sheet.step > 2 { :complete } else { :ready }
}

fn Model.perform(edit self, name: Str, run: Int, step: Int, value: Int) {
  sheet = @sheets[run]
  is_due = sheet.stage is :ready and sheet.step == step and sheet.engineer == name
  is_good = 950 <= value - @uncertainty and value + @uncertainty <= 1050
  was_accepted = if step == 1 {
    offer(name, "READ {run + 1} 1 {tenths(value)} mL/h", is_due and @can_measure())
  } else {
    offer(name, "CHECK {run + 1} {step} {if is_good { "PASS" } else { "FAIL" }}", is_due)
  }

  if not was_accepted { return }
  calibration: Int? = if step == 1 { @calibration } else { none }
  @trials.push(Trial { run, step, turn: @turn, is_good, calibration })
  if not is_good {
    @sheets[run].stage = :explain
  } else if step == 1 {
    @sheets[run].stage = :witness
  } else {
    @go_on(run)
  }
}

// Sends one of the requests that name an attempt.
fn Model.sign(edit self, name: Str, verb: Str, at: Int) {
  trial = @trials[at]
  run = trial.run
  round = @trials[..at + 1].count(other => other.run == run and other.step == trial.step)
  is_last = not @trials[at + 1..].any(later => later.run == run)
  stage = @sheets[run].stage
  is_own = @sheets[run].engineer == name
  may_rule = name is "quinn" | "rita" and not is_own
  is_allowed = match verb {
    "WITNESS" | "DISPUTE" => is_last and stage is :witness and not is_own
    "EXPLAIN" => is_last and stage is :explain and is_own
    "CONTINUE" => is_last and stage is :rule and may_rule
    else => may_rule
      and not trial.is_good
      and trial.approved_on_turn is none
      and not (is_last and stage is :explain)
  }

  reason = if verb == "WITNESS" { "" } else { " A reason" }
  if not offer(name, "{verb} {run + 1} {trial.step}.{round}{reason}", is_allowed) { return }
  match verb {
    "WITNESS" | "CONTINUE" => @go_on(run)
    "DISPUTE" => {
      @trials[at].is_good = false
      @sheets[run].stage = :explain
    }
    "EXPLAIN" => @sheets[run].stage = :rule
    else => {
      @trials[at].approved_on_turn = @turn
      if is_last and stage is :rule { @sheets[run].stage = :ready }
    }
  }
}

fn Model.abort(edit self, name: Str, run: Int) {
  sheet = @sheets[run]
  may_abort = name is "quinn" | "rita" or name == sheet.engineer
  if offer(
    name,
    "ABORT {run + 1} A reason",
    may_abort and sheet.stage is not :complete | :aborted,
  ) {
    @sheets[run].stage = :aborted
  }
}

fn Model.status(self, unit: Str, steps: [Int]) -> Text {
  trials = @trials.filter(trial => steps.has(trial.step))
  passes = trials.filter(trial => {
    sheet = @sheets[trial.run]
    is_revoked = trial.calibration is some(number) and @revoked.has(number)
    sheet.unit == unit
      and sheet.stage is :complete
      and sheet.revision == @revision
      and trial.is_good
      and not is_revoked
  })

  failures = trials.filter(trial => not trial.is_good and @sheets[trial.run].unit == unit)
  are_answered = failures.all(failure => passes.any(pass => {
    is_retest = pass.step == failure.step or @sheets[failure.run].revision != @revision
    is_retest and failure.approved_on_turn is some(turn) and pass.turn > turn
  }))

  passed_steps = steps.count(step => passes.any(pass => pass.step == step))
  word = if not are_answered {
    "failed"
  } else if passed_steps < steps.size {
    "incomplete"
  } else if failures.is_empty() {
    "passed"
  } else {
    "passed-on-retest"
  }

  elsewhere = trials.count(trial => not trial.is_good) - failures.size
  "{word} (steps {passed_steps}/{steps.size}, failures {failures.size}, on other units {elsewhere})"
}

fn pick<T: Copy + Owned>(edit rng: random.Rng, choices: [T]) -> T {
  choices[rng.below(choices.size)]
}

fn pick_word(edit rng: random.Rng, words: Str) -> Text {
  pick(edit rng, words.words().map(word => Text(word)))
}

// Most turns go to a recent run, or the day would seldom get anywhere.
fn Model.take_turn(edit self, edit rng: random.Rng) {
  @turn += 1
  name = pick_word(edit rng, "ann quinn rita")
  roll = rng.below(100)
  if roll < 1 {
    @revision += 1
    accept("quinn", [procedure_text(@revision)])
  } else if roll < 3 {
    move_clock(24h)
    @days_left -= 1
  } else if roll < 5 {
    number = 1 + rng.below(@calibration)
    if offer("rita", "REVOKE {number} It drifted", not @revoked.has(number)) {
      @revoked.push(number)
    }
  } else if roll < 10 {
    @calibrate(pick(edit rng, [0, 1, 5]))
  } else if roll < 20 or @sheets.is_empty() {
    @start(name, pick_word(edit rng, "SN-1 SN-2"))
  } else {
    run = max(@sheets.size - 1 - rng.below(3), 0)
    if roll < 22 { return @abort(name, run) }
    if roll < 30 and not @trials.is_empty() {
      verb = pick_word(edit rng, "WITNESS DISPUTE EXPLAIN CONTINUE RETEST RETEST")
      return @sign(name, verb, rng.below(@trials.size))
    }

    @work_on(run, name, edit rng)
  }
}

// Usually does what the run is waiting for, though not always as the right person.
fn Model.work_on(edit self, run: Int, anyone: Str, edit rng: random.Rng) {
  sheet = @sheets[run]
  engineer: Text = if rng.below(8) == 0 { anyone } else { sheet.engineer }
  value = pick(edit rng, [949, 950, 951, 955, 1000, 1000, 1000, 1000, 1045, 1046, 1050])
  last = @trials.find_last_where(trial => trial.run == run)
  if last is some(at) and sheet.stage is not :ready and rng.below(8) != 0 {
    return match sheet.stage {
      :witness => @sign(anyone, pick_word(edit rng, "WITNESS WITNESS WITNESS DISPUTE"), at)
      :explain => @sign(engineer, "EXPLAIN", at)
      else => @sign(anyone, pick_word(edit rng, "RETEST RETEST RETEST CONTINUE"), at)
    }
  }

  step = if rng.below(8) == 0 { 1 + rng.below(2) } else { sheet.step }
  @perform(engineer, run, step, value)
}

test "the server agrees with the model" {
  set_time_limit(120s)
  var rng = random.new(each(0..40)), model = Model {}
  with_server(() => {
    accept("quinn", ["REQUIREMENT REQ-1 Flow", "REQUIREMENT REQ-2 Leaks", procedure_text(1)])
    accept("ann", ["UNIT SN-1 Pump", "UNIT SN-2 Pump"])
    model.calibrate(5)
    for _ in 0..200 {
      model.take_turn(edit rng)
      unit = pick_word(edit rng, "SN-1 SN-2")
      expect send("audrey", "REPORT {unit}").starts_with("""
        - REQ-1 {model.status(unit, [1, 2])}: Flow
        - REQ-2 {model.status(unit, [2])}: Leaks
        """)
    }
  })
}
