// Simulates a pendulum, one push at a time.
import math { pi, tau }
import ./pendulum { Pendulum }

// The strength of the push, as a multiple of the torque that holds the pendulum out sideways. A
// stronger push than this would spin it too fast for the step sizes to follow.
pub type Push = Strength where 0 <= it <= 3, "must be from 0 to 3"
pub type Strength = Decimal(5)

// The number of steps that the simulation takes during each push.
pub table StepSize | steps: Int {
  coarse           | 64
  fine             | 128
}

// The angle is in radians from straight down.
pub data State { angle: F64, speed: F64 }

// These pendulums can have several lasting motions at one push. This start leads to the one that
// doubles its way to chaos. A start from rest hops between that, its mirror image and a period 3.
pub const start = State { angle: 0.0, speed: 1.9 }

// Returns the distance between two states. Angles that differ by whole turns are the same.
pub fn distance(a: State, b: State) -> F64 {
  without_turns(a.angle - b.angle).hypot(a.speed - b.speed)
}

// Returns the same direction as an angle from -pi to pi.
pub fn without_turns(angle: F64) -> F64 { angle - tau * (angle / tau).round() }

pub type Simulator {
  damping: F64,
  step: F64,
  torques: List<F64>,  // The push's torque at each half step, including both ends of its cycle.
}

pub fn Simulator.new(pendulum: Pendulum, push: Push, step_size: StepSize) -> Simulator {
  steps = step_size.steps
  Simulator {
    damping: F64(pendulum.damping),
    step: tau / F64(pendulum.rhythm) / F64(steps),
    torques: List.filled_by(2 * steps + 1, i => F64(push) * (pi * F64(i) / F64(steps)).cos()),
  }
}

// Returns two states one whole push later. They don't affect each other, but most of the time goes
// in waiting for each sine, so the processor can work on both at once.
pub fn Simulator.after_push(self, before: [State; 2]) -> [State; 2] {
  var states = before
  for step in 0..@torques.size / 2 { states = @after_step(states, step) }
  for edit state in states { state.angle = without_turns(state.angle) }
  states
}

// Takes one step by the classical Runge-Kutta method.
fn Simulator.after_step(self, states: [State; 2], step: Int) -> [State; 2] {
  a = @rates(states, @torques[2 * step])
  b = @rates(moved(states, a, @step / 2.0), @torques[2 * step + 1])
  c = @rates(moved(states, b, @step / 2.0), @torques[2 * step + 1])
  d = @rates(moved(states, c, @step), @torques[2 * step + 2])
  moved(states, moved(moved(moved(a, b, 2.0), c, 2.0), d, 1.0), @step / 6.0)
}

fn Simulator.rates(self, states: [State; 2], torque: F64) -> [State; 2] {
  [@rate(states[0], torque), @rate(states[1], torque)]
}

fn moved(states: [State; 2], rates: [State; 2], time: F64) -> [State; 2] {
  [states[0].moved(rates[0], time), states[1].moved(rates[1], time)]
}

// The equation of motion, which gives how fast each part of the state changes.
fn Simulator.rate(self, state: State, torque: F64) -> State {
  State { angle: state.speed, speed: torque - @damping * state.speed - state.angle.sin() }
}

fn State.moved(self, rate: State, time: F64) -> State {
  State { angle: @angle + rate.angle * time, speed: @speed + rate.speed * time }
}
