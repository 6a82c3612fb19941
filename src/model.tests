// Plays random working days against the real server, and against a plain model that's written from
// NOTES.md and shares none of its code. They have to accept the same requests and give the same
// reports, records, traces and verdicts. The model counts amounts in tenths, and its ids begin
// alike so that a mix-up would show.
import random
import time
import server/scenarios { move_clock }
import ./scenes {
  accept, answer_to, cut_power_and_restart, send, status, with_server, without_times,
}

with scenarios

const requirements: List<Text> = ["REQ-1", "REQ-10"]
const procedures: List<Text> = ["TP-1", "TP-10"]
const units: List<Text> = ["SN-1", "SN-10"]
const instruments: List<Text> = ["FM-1", "FM-10"]
const symbols: List<Text> = ["mL/h", "mL"]

// A written step. An inspection has no gauging.
data Gauging { slot: Text, symbol: Text, low: Int, high: Int }
data Item { text: Text, gauging: Gauging?, verifies: List<Text>, is_witnessed: Bool }
data Edition { procedure: Text, items: List<Item> }

// The model's calibration.
data Sticker {
  instrument: Text,
  symbol: Text,
  certificate: Text,
  uncertainty: Int,
  last_day: Int,
  revoked_on_turn: Int? = none,
}

fn Sticker.is_same_certificate(self, other: Sticker) -> Bool {
  (@instrument, @symbol, @certificate) == (other.instrument, other.symbol, other.certificate)
}

type Stage = ready | witness | explain | rule | complete | aborted

// The model's run, and its attempt. They name an edition, a run or a sticker by its position.
data Sheet {
  unit: Text,
  starter: Text,
  engineer: Text,
  edition: Int,
  slots: Map<Text, Text> = Map(),
  step: Int = 1,
  stage: Stage = :ready,
  handovers: List<Text> = [],  // As a record should print them.
}

data Trial {
  run: Int,
  maker: Text,
  step: Int,
  turn: Int,
  day: Int,
  value: Int,
  is_good: Bool,
  sticker: Int?,
  approved_on_turn: Int? = none,
  signatures: List<Text> = [],  // What was added to it, as a record should print it.
}

data Model {
  turn: Int = 0,
  day: Int = 0,
  editions: List<Edition> = [],
  stickers: List<Sticker> = [],
  in_force: Map<(Text, Text), Int> = Map(),  // The last to come into force, even if it's revoked.
  sheets: List<Sheet> = [],
  trials: List<Trial> = [],
}

fn tenths(amount: Int) -> Text { "{amount / 10}.{amount % 10}" }

// Sends a request, expects it to be accepted exactly if `is_allowed`, and returns that.
fn offer(name: Str, request: Str, is_allowed: Bool) -> Bool {
  expect status(name, request).starts_with("OK") == is_allowed
  is_allowed
}

// ## Procedures and instruments

fn Model.release(edit self, edition: Edition) {
  var text = "PROCEDURE {edition.procedure} Draft {@editions.size}\n"
  for item in edition.items {
    text.add("STEP {item.text}\n")
    text.add(match item.gauging {
      some(it) => "MEASURE {it.slot} {it.symbol} MIN {tenths(it.low)} MAX {tenths(it.high)}\n"
      none => "INSPECT\n"
    })

    for id in item.verifies { text.add("VERIFIES {id}\n") }
    if item.is_witnessed { text.add("WITNESSED\n") }
  }

  accept("quinn", [text + "END"])
  @editions.push(edition)
}

fn Model.latest_edition(self, procedure: Str) -> Int {
  @editions.find_last_where(it => it.procedure == procedure) else panic("each has been released")
}

fn Model.is_current(self, edition: Int) -> Bool {
  edition == @latest_edition(@editions[edition].procedure)
}

fn Model.items(self, run: Int) -> List<Item> { @editions[@sheets[run].edition].items }

fn Model.gaugings(self, run: Int) -> List<Gauging> { @items(run).filter_map(item => item.gauging) }

fn Model.sticker_in_force(self, instrument: Text, symbol: Text) -> Int? {
  at = try @in_force.get((instrument, symbol))
  if @stickers[at].revoked_on_turn is none { at } else { none }
}

// Sending the one that's in force again changes nothing, and an older certificate is only
// corrected.
fn Model.enter(edit self, sticker: Sticker) {
  Sticker { instrument, symbol, certificate, uncertainty, last_day, .. } = sticker
  in_force = @sticker_in_force(instrument, symbol).map(at => @stickers[at])
  var reply = ""
  if in_force == sticker {
    reply.add("OK calibration {@in_force[(instrument, symbol)] + 1}")
  } else {
    reply.add(match @stickers.find_last_where(it => it.is_same_certificate(sticker)) {
      some(at) => "- Corrects calibration {at + 1}\n"
      none => "- New certificate, corrects nothing\n"
    })

    history = @stickers
      .filter(it => it.instrument == instrument and it.symbol == symbol)
      .map(it => it.certificate)
    is_older = history.find_where(it => it == in_force?.certificate) is some(at)
      and history[..at].has(certificate)
    if is_older {
      reply.add("- Calibration {@in_force[(instrument, symbol)] + 1} stays in force\n")
    } else {
      @in_force[(instrument, symbol)] = @stickers.size
    }

    @stickers.push(sticker)
    reply.add("OK calibration {@stickers.size}")
  }

  first_day = time.parse("2027-03-01T00:00:00Z") else panic("that's a time")
  due = time.date(first_day + 24h * last_day)
  request = "CALIBRATE {instrument} {tenths(uncertainty)} {symbol} {due} {certificate}"
  expect send("quinn", request) == reply
}

fn Model.calibrate(edit self, instrument: Text, symbol: Text, uncertainty: Int, days: Int) {
  certificate = "C-{@stickers.size}"
  @enter(Sticker { instrument, symbol, certificate, uncertainty, last_day: @day + days })
}

fn Model.revoke(edit self, at: Int) {
  named = @stickers[at]
  if not offer("rita", "REVOKE {at + 1} Turn {@turn}", named.revoked_on_turn is none) { return }
  for edit sticker in @stickers {
    if sticker.is_same_certificate(named) and sticker.revoked_on_turn is none {
      sticker.revoked_on_turn = @turn
    }
  }
}

// The calibration under which the instrument may take this reading today.
fn Model.sticker_for(self, instrument: Str, gauging: Gauging) -> Int? {
  at = try @sticker_in_force(instrument, gauging.symbol)
  sticker = @stickers[at]
  is_fine_enough = 2 * sticker.uncertainty <= gauging.high - gauging.low
  if is_fine_enough and @day <= sticker.last_day { at } else { none }
}

// ## Runs

fn Model.runs(self) -> List<Int> { List.filled_by(@sheets.size, run => run) }

fn Sheet.is_open(self) -> Bool { @stage is not :complete | :aborted }

fn Model.start(edit self, name: Str, procedure: Str, unit: Str) {
  is_held_up = @runs().any(run => {
    sheet = @sheets[run]
    is_barred = @trials.any(it => it.run == run and not it.is_good and it.approved_on_turn is none)
    sheet.unit == unit
      and @editions[sheet.edition].procedure == procedure
      and (sheet.is_open() or is_barred)
  })

  if offer(name, "START {procedure} {unit}", not is_held_up) {
    @sheets.push(Sheet { unit, starter: name, engineer: name, edition: @latest_edition(procedure) })
  }
}

fn Model.use(edit self, name: Str, run: Int, slot: Text, instrument: Text) {
  gaugings = @gaugings(run).filter(gauging => gauging.slot == slot)
  is_allowed = @sheets[run].is_open()
    and @sheets[run].engineer == name
    and not gaugings.is_empty()
    and gaugings.all(gauging => @sticker_for(instrument, gauging) is not none)
  if offer(name, "USE {run + 1} {slot} {instrument}", is_allowed) {
    @sheets[run].slots[slot] = instrument
  }
}

fn Model.go_on(edit self, run: Int) {
  steps = @items(run).size
  edit sheet = @sheets[run]
  sheet.step += 1
  sheet.stage = if sheet.step > steps { :complete } else { :ready }
}

// An inspection passes if the value is within 95 to 105.
fn Model.perform(edit self, name: Str, run: Int, step: Int, value: Int) {
  sheet = @sheets[run]
  item = @items(run)[step - 1]
  is_due = sheet.stage is :ready
    and sheet.step == step
    and sheet.engineer == name
    and @gaugings(run).all(gauging => sheet.slots.has(gauging.slot))

  is_good = 950 <= value <= 1050
  var trial = Trial {
    run,
    maker: name,
    step,
    turn: @turn,
    day: @day,
    value,
    is_good,
    sticker: none,
  }

  if item.gauging is some(gauging) {
    trial.sticker = @sticker_for(sheet.slots.get(gauging.slot) else "", gauging)
    request = "READ {run + 1} {step} {tenths(value)} {gauging.symbol}"
    if not offer(name, request, is_due and trial.sticker is not none) { return }
    uncertainty = @stickers[trial.sticker else panic("it was accepted")].uncertainty
    trial.is_good = gauging.low <= value - uncertainty and value + uncertainty <= gauging.high
  } else {
    word = if trial.is_good { "PASS" } else { "FAIL" }
    if not offer(name, "CHECK {run + 1} {step} {word}", is_due) { return }
  }

  @trials.push(trial)
  if not trial.is_good {
    @sheets[run].stage = :explain
  } else if item.is_witnessed {
    @sheets[run].stage = :witness
  } else {
    @go_on(run)
  }
}

table printed(verb: Str) -> Str {
  "WITNESS"  => "witnessed"
  "DISPUTE"  => "disputed"
  "EXPLAIN"  => "explained"
  "CONTINUE" => "continued"
  else       => "retest approved"
}

// Sends one of the requests that name an attempt.
fn Model.sign(edit self, name: Str, verb: Str, at: Int) {
  trial = @trials[at]
  run = trial.run
  round = @trials[..at + 1].count(other => other.run == run and other.step == trial.step)
  is_last = not @trials[at + 1..].any(later => later.run == run)
  stage = @sheets[run].stage
  is_engineer = @sheets[run].engineer == name
  is_own = is_engineer or trial.maker == name
  may_rule = name is "quinn" | "rita" and not is_own
  is_allowed = match verb {
    "WITNESS" | "DISPUTE" => is_last and stage is :witness and not is_own
    "EXPLAIN" => is_last and stage is :explain and is_engineer
    "CONTINUE" => is_last and stage is :rule and may_rule
    else => may_rule
      and not trial.is_good
      and trial.approved_on_turn is none
      and not (is_last and stage is :explain)
  }

  reason = if verb == "WITNESS" { "" } else { " Turn {@turn}" }
  if not offer(name, "{verb} {run + 1} {trial.step}.{round}{reason}", is_allowed) { return }
  ending = if verb == "WITNESS" { "" } else { ":{reason}" }
  @trials[at].signatures.push("{printed(verb)} by {name} at T{ending}")
  match verb {
    "WITNESS" | "CONTINUE" => @go_on(run)
    "DISPUTE" => {
      @trials[at].is_good = false
      @sheets[run].stage = :explain
    }
    "EXPLAIN" => @sheets[run].stage = :rule
    else => {
      @trials[at].approved_on_turn = @turn
      if is_last and stage is :rule { @sheets[run].stage = :ready }
    }
  }
}

fn Model.abort(edit self, name: Str, run: Int) {
  sheet = @sheets[run]
  is_own = name == sheet.engineer or @trials.last_where(it => it.run == run)?.maker == name
  may_abort = (name == sheet.engineer or name is "quinn" | "rita")
    and not (is_own and sheet.stage is :witness)
  if offer(name, "ABORT {run + 1} A reason", may_abort and sheet.is_open()) {
    @sheets[run].stage = :aborted
  }
}

fn Model.hand_over(edit self, name: Str, run: Int, to: Text) {
  edit sheet = @sheets[run]
  refusals = [
    ("forbidden", name == "audrey"),
    ("not_engineer", name != sheet.engineer and name is not "quinn" | "rita"),
    ("ended", not sheet.is_open()),
    ("no_person", to[..] is not "ann" | "bob" | "quinn" | "rita"),
  ]
  code = refusals.first_where(it => it.1)?.0
  expect answer_to(name, "HANDOVER {run + 1} {to} Turn {@turn}") == (code else "OK")
  if code is none and to != sheet.engineer {
    sheet.handovers.push("Handed to {to} by {name} at T: Turn {@turn}")
    sheet.engineer = to
  }
}

// ## Reports

// The latest entry to show that a pass was late or could be outside, unless the figures that it was
// read with have been entered since.
fn Model.correction(self, trial: Trial) -> Int? {
  used = @stickers[try trial.sticker]
  gauging = try @items(trial.run)[trial.step - 1].gauging
  margin = min(trial.value - gauging.low, gauging.high - trial.value)
  var found: Int? = none
  for at, it in @stickers {
    if not it.is_same_certificate(used) { continue }
    if trial.day > it.last_day or margin < it.uncertainty { found = at }
    if (it.uncertainty, it.last_day) == (used.uncertainty, used.last_day) { found = none }
  }

  if trial.is_good { found } else { none }
}

fn Model.label(self, trial: Trial) -> Text {
  sheet = @sheets[trial.run]
  needs_witness = @items(trial.run)[trial.step - 1].is_witnessed
  if not trial.is_good { return "failure" }
  if trial.sticker is some(at) and @stickers[at].revoked_on_turn is not none { return "revoked" }
  if @correction(trial) is not none { return "corrected" }
  if needs_witness and trial.signatures.is_empty() { return "unwitnessed" }
  if sheet.is_open() { return "unfinished" }
  if sheet.stage is :aborted { return "aborted" }
  if @is_current(sheet.edition) { "evidence" } else { "superseded" }
}

fn Model.is_evidence(self, trial: Trial) -> Bool { @label(trial) == "evidence" }

// A trial's edition and step.
fn Model.spot(self, trial: Trial) -> (Int, Int) { (@sheets[trial.run].edition, trial.step) }

// What the trial's step verifies, in its own edition and any later one that has it word for word.
fn Model.subjects(self, trial: Trial) -> List<Text> {
  editions = @editions[@sheets[trial.run].edition..]
  var found = List<Text>()
  for edition in editions {
    if edition.procedure == editions[0].procedure
        and edition.items.get(trial.step - 1) is some(item)
        and item.text == editions[0].items[trial.step - 1].text {
      found.extend(item.verifies)
    }
  }

  found
}

fn Model.is_setup(self, trial: Trial) -> Bool { @subjects(trial).is_empty() }

fn Model.trials_of(self, requirement: Text) -> List<Trial> {
  @trials.filter(trial => @subjects(trial).has(requirement))
}

fn Model.status(self, unit: Str, requirement: Text) -> Text {
  var spots = List<(Int, Int)>()
  for at, edition in @editions {
    for index, item in edition.items {
      if @is_current(at) and item.verifies.has(requirement) { spots.push((at, index + 1)) }
    }
  }

  trials = @trials_of(requirement)
  passes = trials.filter(trial => @is_evidence(trial) and @sheets[trial.run].unit == unit)
  failures = trials.filter(trial => not trial.is_good and @sheets[trial.run].unit == unit)
  are_answered = failures.all(failure => passes.any(pass => {
    is_retest = @spot(pass) == @spot(failure) or not @is_current(@sheets[failure.run].edition)
    is_retest and failure.approved_on_turn is some(turn) and pass.turn > turn
  }))

  passed_steps = spots.count(spot => passes.any(pass => @spot(pass) == spot))
  word = if not are_answered {
    "failed"
  } else if spots.is_empty() {
    "uncovered"
  } else if passed_steps < spots.size {
    "incomplete"
  } else if failures.is_empty() {
    "passed"
  } else {
    "passed-on-retest"
  }

  elsewhere = trials.count(trial => not trial.is_good) - failures.size
  "{word} (steps {passed_steps}/{spots.size}, failures {failures.size}, on other units {elsewhere})"
}

fn Model.check_report(self, unit: Str) {
  statuses = requirements.map(id => @status(unit, id))
  expect send("audrey", "REPORT {unit}") == """
    - REQ-1 {statuses[0]}: Flow
    - REQ-10 {statuses[1]}: Leaks
    OK {statuses.count(it => it.starts_with("passed"))} of 2 verified
    """
}

fn calibration_in(line: Str) -> Text { line.cut_text(" (").0.cut_text(", ").1 else "" }

// The lines of a reply that say who was handed a run, who made each attempt, how it was measured,
// and who has signed for it since.
fn signature_lines(request: Str) -> List<Text> {
  beginnings = [
    "Handed",
    "witnessed",
    "disputed",
    "explained",
    "continued",
    "retest",
    "calibration revoked",
  ]
  var lines = List<Text>()
  for line in without_times(send("audrey", request)).lines() {
    text = line.trim_prefix("-").trim()
    if text.cut_text(", by ").1 is some(maker) { lines.push("made by {maker}") }
    if text.starts_with("with ") { lines.push(calibration_in(text)) }
    if text.starts_with("calibration corrected by quinn at T: ") {
      lines.push("corrected by {calibration_in(text)}")
    }

    if beginnings.any(it => text.starts_with(it)) { lines.push(text) }
  }

  lines
}

fn Model.signatures_of(self, trials: [Trial]) -> List<Text> {
  var lines = List<Text>()
  for trial in trials {
    lines.push("made by {trial.maker} at T")
    if trial.sticker is some(at) {
      lines.push("calibration {at + 1}")
      if @stickers[at].revoked_on_turn is some(turn) {
        lines.push("calibration revoked by rita at T: Turn {turn}")
      }
    }

    if @correction(trial) is some(at) { lines.push("corrected by calibration {at + 1}") }
    lines.extend(trial.signatures)
  }

  lines
}

fn Model.check_records(self) {
  for run in @runs() {
    trials = @trials.filter(trial => trial.run == run)
    expect signature_lines("RECORD {run + 1}") == @sheets[run].handovers + @signatures_of(trials)
  }
}

// A trace has the unit's own attempts and every other unit's failures. It also has each setup that
// went wrong before one of the unit's own, in the same run.
fn Model.check_trace(self, requirement: Text, unit: Str) {
  bearing = @trials_of(requirement)
  setups = @trials.filter(trial => {
    @is_setup(trial)
      and @sheets[trial.run].unit == unit
      and @label(trial)[..] is "failure" | "revoked" | "corrected"
      and bearing.any(later => later.run == trial.run and later.turn > trial.turn)
  })

  trials = (
    setups + bearing.filter(trial => @sheets[trial.run].unit == unit or not trial.is_good)
  ).sorted_by(trial => (trial.run, trial.turn))
  request = "TRACE {requirement} {unit}"
  expect signature_lines(request) == @signatures_of(trials)

  labels = send("audrey", request)
    .lines()
    .filter(line => line.starts_with("- Run "))
    .map(line => Text(line.cut_text(": ").1 else ""))
  expect labels
    == trials.map(trial => if @is_setup(trial) { "setup {@label(trial)}" } else { @label(trial) })
}

// ## A random day

fn pick<T: Copy + Owned>(edit rng: random.Rng, choices: [T]) -> T {
  choices[rng.below(choices.size)]
}

fn pick_word(edit rng: random.Rng, words: Str) -> Text {
  pick(edit rng, words.words().map(word => Text(word)))
}

// A revision's steps are drawn afresh, though they often have the same text as before.
fn random_edition(edit rng: random.Rng, procedure: Text) -> Edition {
  var items = List<Item>()
  for _ in 0..=rng.below(3) {
    (low, high) = pick(edit rng, [(950, 1050), (950, 1050), (990, 1010)])
    slot = pick_word(edit rng, "INLET OUTLET")
    gauging = Gauging { slot, symbol: pick_word(edit rng, "mL/h mL/h mL"), low, high }
    items.push(Item {
      text: pick_word(edit rng, "Look Look Look look"),
      gauging: if rng.below(4) == 0 { none } else { gauging },
      verifies: requirements.filter(_ => rng.below(2) == 0),
      is_witnessed: rng.below(3) == 0,
    })
  }

  Edition { procedure, items }
}

// Enters a certificate that a reading was taken under again, or one that's nearly the same, up to
// three times.
fn Model.correct(edit self, edit rng: random.Rng) {
  used = @trials.filter_map(trial => trial.sticker)
  if used.is_empty() { return }
  var sticker = Sticker { ..@stickers[pick(edit rng, used)], revoked_on_turn: none }
  match rng.below(8) {
    0 => sticker.instrument = pick(edit rng, instruments)
    1 => sticker.symbol = pick(edit rng, symbols)
    2 => sticker.certificate = pick(edit rng, [sticker.certificate.lower_ascii(), "C-1"])
    3 => sticker.certificate.add(pick_word(edit rng, "\u{a0} 0"))
    else => {}
  }

  for _ in 0..=rng.below(3) {
    var entry = copy sticker
    if rng.below(2) == 0 {
      entry.uncertainty = pick(edit rng, [0, 1, 5, 6, 10, 11, 50, 51])
    }

    if rng.below(2) == 0 { entry.last_day = @day + rng.below(6) - 2 }
    @enter(entry)
  }
}

// Most turns go to an open run, or the day would seldom get anywhere.
fn Model.take_turn(edit self, edit rng: random.Rng, on_bench: [Text] = units) {
  @turn += 1
  if rng.below(25) == 0 { @correct(edit rng) }

  name = pick_word(edit rng, "ann quinn rita")
  open_runs = @runs().filter(run => @sheets[run].is_open())
  roll = rng.below(100)
  if roll < 1 {
    @release(random_edition(edit rng, pick(edit rng, procedures)))
  } else if roll < 3 {
    move_clock(24h)
    @day += 1
  } else if roll < 5 {
    @revoke(rng.below(@stickers.size))
  } else if roll < 12 {
    (instrument, symbol) = (pick(edit rng, instruments), pick(edit rng, symbols))
    @calibrate(instrument, symbol, pick(edit rng, [0, 1, 5, 10, 11]), days: rng.below(4))
  } else if roll < 20 and not @trials.is_empty() {
    verb = pick_word(edit rng, "WITNESS DISPUTE EXPLAIN CONTINUE RETEST RETEST")
    unapproved = @trials.find_where(trial => not trial.is_good and trial.approved_on_turn is none)
    @sign(
      name,
      verb,
      if roll < 16 and unapproved is some(at) { at } else { rng.below(@trials.size) },
    )
  } else if roll < 28 or open_runs.is_empty() {
    @start(name, pick(edit rng, procedures), pick(edit rng, on_bench))
  } else {
    run = if rng.below(10) == 0 { rng.below(@sheets.size) } else { pick(edit rng, open_runs) }
    if rng.below(6) == 0 {
      sender = pick_word(edit rng, "ann bob quinn rita audrey")
      @hand_over(sender, run, pick_word(edit rng, "ann bob quinn quinn rita rita audrey Ann"))
    }

    if roll < 30 { @abort(name, run) } else { @work_on(run, name, edit rng) }
  }
}

// Usually does what the run is waiting for, though not always as the right person.
fn Model.work_on(edit self, run: Int, anyone: Str, edit rng: random.Rng) {
  sheet = @sheets[run]
  engineer: Text = if rng.below(8) == 0 { anyone } else { sheet.engineer }
  last = @trials.find_last_where(trial => trial.run == run)
  if last is some(at) and sheet.stage is not :ready and rng.below(8) != 0 {
    return match sheet.stage {
      :witness => @sign(anyone, pick_word(edit rng, "WITNESS WITNESS WITNESS DISPUTE"), at)
      :explain => @sign(engineer, "EXPLAIN", at)
      else => @sign(anyone, pick_word(edit rng, "RETEST RETEST RETEST CONTINUE"), at)
    }
  }

  unfilled = @gaugings(run).first_where(gauging => not sheet.slots.has(gauging.slot))?.slot
  if (unfilled is not none) == (rng.below(8) != 0) {
    slot = unfilled else pick_word(edit rng, "INLET OUTLET")
    return @use(engineer, run, slot, pick(edit rng, instruments))
  }

  steps = @items(run).size
  step = if sheet.step > steps or rng.below(8) == 0 { 1 + rng.below(steps) } else { sheet.step }
  near_a_limit = pick(edit rng, [949, 950, 951, 955, 991, 1005, 1010, 1045, 1046, 1050])
  @perform(engineer, run, step, if rng.below(3) == 0 { near_a_limit } else { 1000 })
}

test "the server agrees with the model" {
  set_time_limit(120s)
  var rng = random.new(each(0..40)), model = Model {}
  with_server(() => {
    accept("quinn", ["REQUIREMENT REQ-1 Flow", "REQUIREMENT REQ-10 Leaks"])
    for unit in units { accept("ann", ["UNIT {unit} Pump"]) }
    for procedure in procedures { model.release(random_edition(edit rng, procedure)) }
    for instrument in instruments {
      for symbol in symbols { model.calibrate(instrument, symbol, 5, days: 1) }
    }

    for _ in 0..3 {
      for _ in 0..100 {
        model.take_turn(edit rng)
        model.check_report(pick(edit rng, units))
      }

      cut_power_and_restart()
      model.check_records()
      for requirement in requirements {
        for unit in units { model.check_trace(requirement, unit) }
      }
    }
  })
}

// ## Plans

// The model's plan. Its history has a line for each unit, as a verdict should print it.
data Study {
  id: Text,
  size: Int,
  allowed: Int,
  requirements: List<Text>,
  history: Map<Text, Text> = Map(),
  sample: List<Text> = [],
  approvals: List<Text> = [],
  signed_for: List<Text> = [],
}

// Sends a request, expects the first refusal that applies, and returns whether none does.
fn offer_in_order(name: Str, request: Str, refusals: [(Str, Bool)]) -> Bool {
  code = if name is "quinn" | "rita" { refusals.first_where(it => it.1)?.0 } else { "forbidden" }
  expect answer_to(name, request) == (code else "OK")
  code is none
}

fn Model.is_own_work(self, name: Str, unit: Str) -> Bool {
  @sheets.any(sheet => sheet.unit == unit and (sheet.starter == name or sheet.engineer == name))
    or @trials.any(trial => trial.maker == name and @sheets[trial.run].unit == unit)
}

fn Model.trials_for(self, study: Study, unit: Str) -> List<Trial> {
  study.requirements.flat_map(id => @trials_of(id)).filter(it => @sheets[it.run].unit == unit)
}

fn Model.count(self, among: [Text], requirement: Text, beginning: Str) -> Int {
  among.count(unit => @status(unit, requirement).starts_with(beginning))
}

fn Model.withdrawn_with_failures(self, study: Study, id: Text) -> List<Text> {
  study.history.keys().filter(unit => {
    not study.sample.has(unit)
      and @trials_of(id).any(it => not it.is_good and @sheets[it.run].unit == unit)
  })
}

fn Model.count_failed(self, study: Study, id: Text) -> Int {
  withdrawn = @withdrawn_with_failures(study, id)
  @count(study.sample, id, "failed") + withdrawn.size - @count(withdrawn, id, "passed-on-retest")
}

fn Model.outcome(self, study: Study, id: Text) -> Text {
  if @count_failed(study, id) > study.allowed { return "rejected" }
  decided = @count(study.sample, id, "passed") + @count(study.sample, id, "failed")
  if decided == study.size { "accepted" } else { "incomplete" }
}

fn Model.accepts(self, study: Study) -> Bool {
  study.requirements.all(id => @outcome(study, id) == "accepted")
}

// The three things that an approval is signed for.
fn Model.dossier(self, study: Study) -> List<Text> {
  var pages = copy study.sample
  for unit, _ in study.history {
    for trial in @trials_for(study, unit) {
      if not trial.is_good or (study.sample.has(unit) and @is_evidence(trial)) {
        pages.push("{@label(trial)} on turn {trial.turn}")
      }
    }
  }

  pages
}

fn Model.enrol(self, edit study: Study, name: Str, unit: Text) {
  refusals = [
    ("exists", study.history.has(unit)),
    ("tested", not @trials_for(study, unit).is_empty()),
    ("sample_full", study.sample.size == study.size),
  ]
  if offer_in_order(name, "ENROL {study.id} {unit}", refusals) {
    study.history[unit] = "- {unit}, enrolled by {name} at T"
    study.sample.push(unit)
  }
}

fn Model.withdraw(self, edit study: Study, name: Str, unit: Text) {
  refusals = [("not_enrolled", not study.sample.has(unit)), ("own_work", @is_own_work(name, unit))]
  if offer_in_order(name, "WITHDRAW {study.id} {unit} Dropped", refusals) {
    study.history[unit].add(", withdrawn by {name} at T: Dropped")
    study.sample.retain(it => it != unit)
  }
}

fn Model.approve(self, edit study: Study, name: Str) {
  refusals = [
    ("own_work", study.history.any((unit, _) => @is_own_work(name, unit))),
    ("not_accepted", not @accepts(study)),
  ]
  if offer_in_order(name, "APPROVE {study.id} Turn {@turn}", refusals) {
    study.approvals.push("- approved by {name} at T: Turn {@turn}")
    study.signed_for = @dossier(study)
  }
}

fn Model.requirement_lines(self, study: Study, id: Text, registered: [Text]) -> List<Text> {
  counts = "passed {@count(study.sample, id, "passed")}/{study.size}, "
    + "on retest {@count(study.sample, id, "passed-on-retest")}, "
    + "failed {@count_failed(study, id)}, "
    + "failed outside {@count(registered.filter(it => not study.history.has(it)), id, "failed")}"
  text = if id == "REQ-1" { "Flow" } else { "Leaks" }
  var lines: List<Text> = ["- {id} {@outcome(study, id)} ({counts}): {text}"]
  withdrawn = @withdrawn_with_failures(study, id)
  for unit, _ in study.history {
    word: Text = @status(unit, id).cut(' ').0
    if withdrawn.has(unit) or (word != "passed" and study.sample.has(unit)) {
      lines.push("-   {unit} {word}")
    }
  }

  lines
}

fn Model.check_verdict(self, study: Study, registered: [Text]) {
  accepted = study.requirements.count(id => @outcome(study, id) == "accepted")
  ending = if study.approvals.is_empty() {
    "unapproved"
  } else if @accepts(study) and @dossier(study) == study.signed_for {
    "approved"
  } else {
    "lapsed"
  }

  var lines = study.history.values()
  for id in study.requirements { lines.append(@requirement_lines(study, id, registered)) }

  lines.extend(study.approvals)
  lines.push("OK {accepted} of {study.requirements.size} accepted, {ending}")
  expect without_times(send("audrey", "VERDICT {study.id}")).cut('\n').1 == lines.join("\n")
}

// Clears the way for a new run of each procedure, in which Ann enters that value at every step.
// Now and then Quinn is handed the run for a step. Random turns alone would seldom get a whole
// sample through.
fn Model.test_afresh(edit self, unit: Text, value: Int, edit rng: random.Rng) {
  for run in @runs().filter(run => @sheets[run].unit == unit) {
    if @sheets[run].is_open() {
      @abort(if @sheets[run].engineer == "rita" { "quinn" } else { "rita" }, run)
    }

    for at in 0..@trials.size {
      if @trials[at].run == run and not @trials[at].is_good { @sign("rita", "RETEST", at) }
    }
  }

  for symbol in symbols { @calibrate("FM-1", symbol, 5, days: 1) }
  for procedure in procedures {
    run = @sheets.size
    @start("ann", procedure, unit)
    if @sheets.size == run { continue }
    for gauging in @gaugings(run) { @use("ann", run, gauging.slot, "FM-1") }
    for step in 1..=@items(run).size {
      @turn += 1
      @hand_over("rita", run, if rng.below(12) == 0 { "quinn" } else { "ann" })
      @perform(@sheets[run].engineer, run, step, value)
      if @sheets[run].stage is :witness { @sign("bob", "WITNESS", @trials.size - 1) }
    }
  }
}

fn random_study(edit rng: random.Rng, id: Text) -> Study {
  size = 1 + rng.below(3)
  allowed = rng.below(size)
  named = pick(edit rng, [requirements.reversed(), [requirements[0]], [requirements[1]]])
  accept("quinn", ["PLAN {id} {size} {allowed} {named.join(" ")}"])
  Study { id, size, allowed, requirements: named }
}

fn Model.work_on_study(edit self, edit study: Study, registered: [Text], edit rng: random.Rng) {
  @turn += 1
  name = pick_word(edit rng, "ann quinn quinn rita rita")
  unit = pick(edit rng, registered)
  match rng.below(20) {
    0 => @withdraw(edit study, name, unit)
    1 => if not study.sample.is_empty() {
      @withdraw(edit study, name, pick(edit rng, study.sample))
    }
    2..=5 => @enrol(edit study, name, unit)
    6..=9 => @approve(edit study, name)
    10..=15 => if not study.history.is_empty() {
      @test_afresh(
        pick(edit rng, study.history.keys()),
        if rng.below(5) == 0 { 900 } else { 1000 },
        edit rng,
      )
    }
    else => {
      for _ in 0..3 { @take_turn(edit rng, registered) }
    }
  }
}

test "the server's verdicts agree with the model" {
  set_time_limit(120s)
  var rng = random.new(each(0..40)), model = Model {}
  with_server(() => {
    registered = List.filled_by(8, zeros => "SN-1{"0".repeat(zeros)}")
    accept("quinn", ["REQUIREMENT REQ-1 Flow", "REQUIREMENT REQ-10 Leaks"])
    for unit in registered { accept("ann", ["UNIT {unit} Pump"]) }
    for procedure in procedures { model.release(random_edition(edit rng, procedure)) }
    for symbol in symbols { model.calibrate("FM-10", symbol, 5, days: 9) }

    var studies = [random_study(edit rng, "DV-1"), random_study(edit rng, "DV-10")]
    for _ in 0..2 {
      for _ in 0..60 {
        edit study = studies[rng.below(2)]
        model.work_on_study(edit study, registered, edit rng)
        model.check_verdict(study, registered)
      }

      cut_power_and_restart()
      for study in studies { model.check_verdict(study, registered) }
    }
  })
}
