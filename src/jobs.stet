// Customers' wheels. Each is drawn from its job's number alone, so that a class can share it.
//
// Any change to what's drawn here, or to the order of the draws, gives the jobs other wheels. So
// can a change to the coach. Run slow/every_job.stet after either.
import random { Rng }
import ./coach
import ./inspection { passes }
import ./wheel { Hub, Nipple, Spoke, Wheel, all_spokes, side_of, spoke_count }

pub const last_job = 9999

pub type Job = Int where 1 <= it <= last_job

pub fn hub_for(job: Job) -> Hub {
  if job % 2 == 1 { :front } else { :rear }
}

// Draws wheels until one is a fair amount of work. That runs the coach, so keep the result.
pub fn starting_wheel(job: Job) -> Wheel {
  claim result.hub == if job % 2 == 1 { :front } else { :rear }

  // **A job fails at first, and the coach passes it** in 8 to 80 turns.
  claim not passes(result) and 8 <= coach.turns_to_pass(result) <= 80

  var rng = random.new(job)
  loop {
    wheel = draw_wheel(edit rng, hub_for(job)) else continue
    if 8 <= coach.turns_to_pass(wheel) <= 80 { return wheel }
  }
}

type Trouble = loose_spokes | tight_spokes | wobble | high_or_flat_spot | slackness | off_center

// Quarter turns tighter than perfect, for each spoke.
type Turns = [Int; spoke_count]

// Puts one to three troubles on top of slightly uneven tension. Returns none if together they'd
// take a nipple past the end of its thread.
fn draw_wheel(edit rng: Rng, hub: Hub) -> Wheel? {
  claim if result is some(wheel) { wheel.hub == hub }

  var turns: Turns = [0; spoke_count]
  for edit turn in turns {
    if rng.below(3) == 0 { turn = either_way(edit rng) }
  }

  trouble_count = 1 + rng.below(3)
  for trouble in rng.sample(Trouble.all, trouble_count) {
    add_trouble(edit turns, edit rng, trouble)
  }

  var wheel = Wheel { hub }
  for spoke in all_spokes { wheel.nipples[spoke] = try Nipple.of(turns[spoke]) }
  wheel
}

fn add_trouble(edit turns: Turns, edit rng: Rng, trouble: Trouble) {
  match trouble {
    :loose_spokes => for spoke in a_few_spokes(edit rng) { turns[spoke] -= 4 + rng.below(5) }
    :tight_spokes => for spoke in a_few_spokes(edit rng) { turns[spoke] += 4 + rng.below(4) }
    :wobble => {
      way = either_way(edit rng)
      add_bump(edit turns, edit rng, left: way, right: -way)
    }
    :high_or_flat_spot => {
      way = either_way(edit rng)
      add_bump(edit turns, edit rng, left: way, right: way)
    }
    :slackness => {
      looseness = 3 + rng.below(2)
      for edit turn in turns { turn -= looseness }
    }
    :off_center => {
      way = either_way(edit rng)
      (left, right) = (way * (1 + rng.below(2)), -way * (1 + rng.below(2)))
      for spoke in all_spokes {
        turns[spoke] += if side_of(spoke) is :left { left } else { right }
      }
    }
  }
}

// Turns a run of six to ten spokes anywhere on the rim, most in its middle. `left` and `right` are
// the directions for each side's spokes.
fn add_bump(edit turns: Turns, edit rng: Rng, left: Int, right: Int) {
  (first, length, depth) = (rng.below(spoke_count), 6 + 2 * rng.below(3), 2 + rng.below(2))
  for step in 0..length {
    spoke = (first + step) % spoke_count
    way = if side_of(spoke) is :left { left } else { right }
    turns[spoke] += way * min(depth, min(step + 1, length - step))
  }
}

fn a_few_spokes(edit rng: Rng) -> List<Spoke> {
  count = 1 + rng.below(3)
  rng.sample(all_spokes, count)
}

fn either_way(edit rng: Rng) -> Int { 2 * rng.below(2) - 1 }
