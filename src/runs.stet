// Follows a pendulum at one step size, and collects the evidence about its motion.
import ./cycles { Period }
import ./pendulum { Pendulum }
import ./swing { Push, Simulator, State, StepSize }

// The motion is watched in stretches of this many pushes.
pub const stretch_length = 256

// The first stretch is always discarded, and a run that never settles stops after this many.
const most_stretches = 24

// Separation is judged over this many stretches at the end of the run.
pub const judged_stretches = 8

pub const tolerance = 1e-6
const loose_tolerance = 1e-3

// How far from the pendulum its twin starts.
const nudge = 1e-8

pub data Run {
  step_size: StepSize,
  discarded: Int,          // The number of pushes before the samples.
  samples: List<State>,    // The state after each push of the last stretch.
  push_growth: List<F64>,  // For each of those pushes, ln(separation's growth).
  growth: List<F64>,       // Its mean in each judged stretch, or if settled, just the cycle's rate.
}

// Returns the period, if the motion has settled into a stable cycle.
pub fn Run.period(self) -> Period? {
  claim if result is some(period) { cycles.smallest_period(@samples, tolerance) == period }
  claim if result is some(period) { cycle_rate(self, period) < 0.0 }

  period = try cycles.smallest_period(@samples, tolerance)

  // Just short of a doubling, a wobble dies away so slowly that it passes for the doubled cycle.
  // So a cycle isn't trusted while a shorter one nearly fits.
  if cycles.smallest_period(@samples, loose_tolerance) != period { return none }

  // Just past a doubling, the motion can linger on the old cycle, which is no longer stable.
  if @cycle_growth(period) < 0.0 { period } else { none }
}

// Returns the mean growth over the last stretch's latest whole cycles. Separation grows in some
// pushes of a cycle and shrinks in others, so a part of one would skew the mean.
fn Run.cycle_growth(self, period: Period) -> F64 {
  claim identical(result, cycle_rate(self, period))

  mean(@push_growth[@push_growth.size % period..])
}

// The mean over the latest whole cycles of the last stretch, as many as fit.
pub spec fn cycle_rate(run: Run, period: Period) -> F64 {
  opaque

  whole_cycles = run.push_growth.size / period
  pushes = run.push_growth.last_items(whole_cycles * period)
  pushes.sum() / F64(pushes.size)
}

// Returns how quickly nearby starts separate: an estimate of the Lyapunov exponent, per push.
pub fn Run.mean_growth(self) -> F64 {
  claim if @growth is [only] and only < 0.0 { result == only }

  mean(@growth)
}

fn mean(values: [F64]) -> F64 {
  // The proof that cycle_growth equals cycle_rate needs this spelled out.
  claim identical(result, values.sum() / F64(values.size))

  values.sum() / F64(values.size)
}

pub fn follow(pendulum: Pendulum, push: Push, step_size: StepSize) -> Run {
  claim result.step_size == step_size
  claim before Simulator.new(simulated, strength, size) {
    simulated == pendulum and strength == push and size == step_size
  }

  // Early motion is always discarded, and a run only stops early once it has settled.
  claim result.samples.size == 256 and 256 <= result.discarded <= 23 * 256
  claim result.push_growth.size == 256
  claim if result.period() is none { result.discarded == 23 * 256 and result.growth.size == 8 }
  claim if result.period() is some(period) { result.growth == [cycle_rate(result, period)] }

  simulator = Simulator.new(pendulum, push, step_size)
  var twins = Twins.new()
  _ = twins.watch_stretch(simulator)

  var run = Run { step_size, discarded: 0, samples: [], push_growth: [], growth: [] }
  for stretch in 1..most_stretches {
    // The run hasn't settled yet, and holds only its latest stretches.
    invariant run.period() is none and run.growth.size == min(stretch - 1, 8)

    (samples, push_growth) = twins.watch_stretch(simulator)
    run.discarded = stretch * stretch_length
    run.samples = samples
    run.growth.push(mean(push_growth))
    run.push_growth = push_growth
    if run.growth.size > judged_stretches { _ = run.growth.remove(0) }
    if run.period() is some(period) {
      run.growth = [run.cycle_growth(period)]  // The earlier stretches were early motion.
      break
    }
  }

  run
}

// The pendulum, and a twin that's a nudge away from it.
type Twins { state: State, twin: State }

fn Twins.new() -> Twins {
  Twins { state: swing.start, twin: State { ..swing.start, angle: swing.start.angle + nudge } }
}

// Returns the stretch's samples, and ln(separation's growth) in each of its pushes.
fn Twins.watch_stretch(edit self, simulator: Simulator) -> (List<State>, List<F64>) {
  var samples = List<State>(), push_growth = List<F64>()
  for _ in 0..stretch_length {
    push_growth.push(@take_push(simulator).ln())
    samples.push(@state)
  }

  (samples, push_growth)
}

// Returns the factor by which the separation grew. The twin is then moved back to a nudge away, in
// the same direction, since otherwise the separation would stop growing at the size of a swing.
fn Twins.take_push(edit self, simulator: Simulator) -> F64 {
  [state, twin] = simulator.after_push([@state, @twin])
  @state = state
  factor = swing.distance(twin, @state) / nudge
  @twin = State {
    angle: @state.angle + swing.without_turns(twin.angle - @state.angle) / factor,
    speed: @state.speed + (twin.speed - @state.speed) / factor,
  }

  factor
}
