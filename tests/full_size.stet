// Compares the built package with the plain version, on whole screens and on many small copies.
// test/optimized.sh builds and runs it.

import blitter { Anchor, Plan, Rect, Surface, Turn }
import random { Rng }
import ./jobs {
  agrees, agrees_in_parallel, any_job, any_layout, depths, dithered, has_no_seams, pick,
  survives_moving, updates_agree, with_any_target,
}
import ./layouts { rgb565, xrgb8888 }
import ./plain { Job }

fn made_up_job(edit rng: Rng, width: Int, height: Int) -> Job {
  from = any_layout(edit rng, pick(edit rng, depths))
  to = if rng.chance(0.3) { copy from } else { any_layout(edit rng, pick(edit rng, depths)) }
  any_job(edit rng, from, to, pick(edit rng, Turn.all), width, height)
}

// Returns what went wrong, if anything did.
fn try_dithering(anchor: Anchor) -> Text? {
  var rng = random.new(2)
  frame = Plan(
    Surface(blitter.xrgb8888, 1920, 1080),
    Surface(blitter.gray4, 1080, 1920),
    :clockwise,
    dither: true,
    anchor: anchor,
  )
  if not has_no_seams(edit rng, frame, 37, 23, 13) {
    return "a frame has seams, with the pattern on the {anchor}"
  }

  var all_jobs: List<Job> = [any_job(edit rng, xrgb8888, rgb565, :clockwise, 1920, 1080)]
  for _ in 0..500 {
    (long, short) = (rng.below(2600), rng.below(12))
    all_jobs.push(made_up_job(edit rng, long, short))
    all_jobs.push(made_up_job(edit rng, short, long))
    all_jobs.push(made_up_job(edit rng, rng.below(150), rng.below(150)))
  }

  for job in all_jobs {
    placed = dithered(edit rng, job, anchor)
    if not agrees(edit rng, placed) { return "differs from the plain version: {placed}" }
    if anchor is :picture and not survives_moving(edit rng, placed) {
      return "changes when it's moved: {placed}"
    }
  }

  for _ in 0..60 {
    job = made_up_job(edit rng, rng.between(500, 2500), rng.between(500, 1500))
    if not agrees_in_parallel(edit rng, Job { ..job, dither: true, anchor }) {
      return "differs on several cores, with the pattern on the {anchor}: {job}"
    }
  }

  none
}

fn main() -> u8 {
  for anchor in Anchor.all {
    if try_dithering(anchor) is some(problem) {
      Console.print(problem)
      return 1
    }
  }

  var rng = random.new(1)
  var all_jobs: List<Job> = [any_job(edit rng, xrgb8888, rgb565, :clockwise, 3840, 2160)]
  for depth in depths {
    layout = any_layout(edit rng, depth)
    all_jobs.push(any_job(edit rng, layout, layout, :counterclockwise, 1280, 720))
  }

  for _ in 0..1000 {
    (long, short) = (rng.below(2600), rng.below(12))
    all_jobs.push(made_up_job(edit rng, long, short))
    all_jobs.push(made_up_job(edit rng, short, long))
    all_jobs.push(made_up_job(edit rng, rng.below(150), rng.below(150)))
  }

  for job in all_jobs {
    if not agrees(edit rng, job) {
      Console.print("differs from the plain version: {job}")
      return 1
    }
  }

  for _ in 0..200 {
    job = made_up_job(edit rng, rng.between(500, 2500), rng.between(500, 1500))
    if not agrees_in_parallel(edit rng, job) {
      Console.print("differs on several cores: {job}")
      return 1
    }
  }

  for _ in 0..24 {
    fitting = made_up_job(edit rng, rng.between(700, 1600), rng.between(700, 1200))
    job = with_any_target(edit rng, fitting)
    if not updates_agree(edit rng, job) {
      Console.print("an update differs from the plain version: {job}")
      return 1
    }
  }

  0
}
