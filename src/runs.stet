// Follows a pendulum at one step size, and collects the evidence about its motion.
import ./cycles { Period }
import ./pendulum { Pendulum }
import ./swing { Push, Simulator, State, StepSize }

// The motion is watched in stretches of this many pushes.
pub const stretch_length = 256

// The first stretch is always discarded, and a run that never settles stops after this many.
const most_stretches = 24

// Separation is judged over this many stretches at the end of the run.
pub const judged_stretches = 8

pub const tolerance = 1e-6
const loose_tolerance = 1e-3

// How far from the pendulum its twin starts.
const nudge = 1e-8

// A rate says how quickly nearby starts separate: by a factor of e^rate with each push.
pub data Run {
  step_size: StepSize,
  discarded: Int,            // The number of pushes before the samples.
  samples: List<State>,      // The state after each push of the last stretch.
  push_rates: List<F64>,     // The rate in each of those pushes.
  stretch_rates: List<F64>,  // The mean rate in each of the last stretches, up to judged_stretches.
}

// Returns the period, if the motion has settled into a stable cycle.
pub fn Run.period(self) -> Period? {
  claim if result is some(period) { cycles.smallest_period(@samples, tolerance) == period }
  claim if result is some(period) { cycle_rate(self, period) < 0.0 }

  period = try cycles.smallest_period(@samples, tolerance)

  // Just short of a doubling, a wobble dies away so slowly that it passes for the doubled cycle.
  // So a cycle isn't trusted while a shorter one nearly fits.
  if cycles.smallest_period(@samples, loose_tolerance) != period { return none }

  // Just past a doubling, the motion can linger on the old cycle, which is no longer stable.
  if @rate_over_cycles(period) < 0.0 { period } else { none }
}

// Returns the mean rate over the last stretch's latest whole cycles. Separation grows in some
// pushes of a cycle and shrinks in others, so a part of one would skew the mean.
fn Run.rate_over_cycles(self, period: Period) -> F64 {
  claim identical(result, cycle_rate(self, period))

  mean(@push_rates[@push_rates.size % period..])
}

// The mean over the latest whole cycles of the last stretch, as many as fit.
pub spec fn cycle_rate(run: Run, period: Period) -> F64 {
  opaque

  whole_cycles = run.push_rates.size / period
  pushes = run.push_rates.last_items(whole_cycles * period)
  pushes.sum() / F64(pushes.size)
}

// Returns an estimate of the Lyapunov exponent, per push. Once a run has settled, its earlier
// stretches were early motion, so only its cycle counts.
pub fn Run.rate(self) -> F64 {
  claim if @period() is some(period) { result == cycle_rate(self, period) }

  if @period() is some(period) { @rate_over_cycles(period) } else { mean(@stretch_rates) }
}

// Returns the rate of the slowest stretch, or the cycle's rate if the run has settled.
pub fn Run.slowest_rate(self) -> F64 {
  claim if @period() is some(period) { result == cycle_rate(self, period) }

  if @period() is some(period) { return @rate_over_cycles(period) }
  @stretch_rates.min_by(rate => rate) else panic("a run has at least one stretch")
}

fn mean(values: [F64]) -> F64 {
  // The proof that rate_over_cycles equals cycle_rate needs this spelled out.
  claim identical(result, values.sum() / F64(values.size))

  values.sum() / F64(values.size)
}

pub fn follow(pendulum: Pendulum, push: Push, step_size: StepSize) -> Run {
  claim result.step_size == step_size
  claim before Simulator.new(simulated, strength, size) {
    simulated == pendulum and strength == push and size == step_size
  }

  // Early motion is always discarded, and a run only stops early once it has settled.
  claim result.samples.size == 256 and 256 <= result.discarded <= 23 * 256
  claim result.push_rates.size == 256
  claim if result.period() is none {
    result.discarded == 23 * 256 and result.stretch_rates.size == 8
  }

  simulator = Simulator.new(pendulum, push, step_size)
  var twins = Twins.new()
  _ = twins.watch_stretch(simulator)

  var run = Run { step_size, discarded: 0, samples: [], push_rates: [], stretch_rates: [] }
  for stretch in 1..most_stretches {
    // The run hasn't settled yet, and holds only its latest stretches.
    invariant run.period() is none and run.stretch_rates.size == min(stretch - 1, 8)

    (samples, push_rates) = twins.watch_stretch(simulator)
    run.discarded = stretch * stretch_length
    run.samples = samples
    run.stretch_rates.push(mean(push_rates))
    run.push_rates = push_rates
    if run.stretch_rates.size > judged_stretches { _ = run.stretch_rates.remove(0) }
    if run.period() is not none { break }
  }

  run
}

// The pendulum, and a twin that's a nudge away from it.
type Twins { state: State, twin: State }

fn Twins.new() -> Twins {
  Twins { state: swing.start, twin: State { ..swing.start, angle: swing.start.angle + nudge } }
}

// Returns the stretch's samples, and the rate in each of its pushes.
fn Twins.watch_stretch(edit self, simulator: Simulator) -> (List<State>, List<F64>) {
  var samples = List<State>(), push_rates = List<F64>()
  for _ in 0..stretch_length {
    push_rates.push(@take_push(simulator).ln())
    samples.push(@state)
  }

  (samples, push_rates)
}

// Returns the factor by which the separation grew. The twin is then moved back to a nudge away, in
// the same direction, since otherwise the separation would stop growing at the size of a swing.
fn Twins.take_push(edit self, simulator: Simulator) -> F64 {
  [state, twin] = simulator.after_push([@state, @twin])
  @state = state
  factor = swing.distance(twin, @state) / nudge
  @twin = State {
    angle: @state.angle + swing.without_turns(twin.angle - @state.angle) / factor,
    speed: @state.speed + (twin.speed - @state.speed) / factor,
  }

  factor
}
