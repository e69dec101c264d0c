// Compares the built package with the plain version, on whole screens and on many small copies.
// test/optimized.sh builds and runs it.

import blitter { Anchor, Plan, Surface, Turn }
import random { Rng }
import ./jobs {
  agrees, agrees_in_parallel, any_job, any_layout, depths, dithered, has_no_seams, pick,
  survives_moving, updates_agree, with_any_target,
}
import ./layouts { rgb565, xrgb8888 }
import ./plain { Job }

type Problem =
  | blit_differs_from_plain(Job)
  | update_differs_from_plain(Job)
  | differs_on_several_cores(Job)
  | changes_when_moved(Job)
  | frame_has_seams(Anchor)

fn made_up_job(edit rng: Rng, width: Int, height: Int) -> Job {
  from = any_layout(edit rng, pick(edit rng, depths))
  to = if rng.chance(0.3) { copy from } else { any_layout(edit rng, pick(edit rng, depths)) }
  any_job(edit rng, from, to, pick(edit rng, Turn.all), width, height)
}

// The shapes are wide, tall and roughly square.
fn small_jobs(edit rng: Rng, of_each_shape: Int) -> List<Job> {
  var all = List<Job>()
  for _ in 0..of_each_shape {
    (long, short) = (rng.below(2600), rng.below(12))
    all.push(made_up_job(edit rng, long, short))
    all.push(made_up_job(edit rng, short, long))
    all.push(made_up_job(edit rng, rng.below(150), rng.below(150)))
  }

  all
}

fn check_blit(edit rng: Rng, job: Job) {
  if not agrees(edit rng, job) { fail Problem.blit_differs_from_plain(job) }
  if job.anchor is :picture and not survives_moving(edit rng, job) {
    fail Problem.changes_when_moved(job)
  }
}

fn check_several_cores(edit rng: Rng, count: Int, dither: Bool = false, anchor: Anchor = :screen) {
  for _ in 0..count {
    large = made_up_job(edit rng, rng.between(500, 2500), rng.between(500, 1500))
    job = Job { ..large, dither, anchor }
    if not agrees_in_parallel(edit rng, job) { fail Problem.differs_on_several_cores(job) }
  }
}

fn check_undithered() {
  var rng = random.new(1)
  var frames: List<Job> = [any_job(edit rng, xrgb8888, rgb565, :clockwise, 3840, 2160)]
  for depth in depths {
    layout = any_layout(edit rng, depth)
    frames.push(any_job(edit rng, layout, layout, :counterclockwise, 1280, 720))
  }

  for job in frames + small_jobs(edit rng, of_each_shape: 1000) { check_blit(edit rng, job) }
  check_several_cores(edit rng, count: 200)
  for _ in 0..24 {
    fitting = made_up_job(edit rng, rng.between(700, 1600), rng.between(700, 1200))
    job = with_any_target(edit rng, fitting)
    if not updates_agree(edit rng, job) { fail Problem.update_differs_from_plain(job) }
  }
}

fn check_dithered(anchor: Anchor) {
  var rng = random.new(2)
  (canvas, panel) = (Surface(blitter.xrgb8888, 1920, 1080), Surface(blitter.gray4, 1080, 1920))
  plan = Plan(canvas, panel, :clockwise, dither: true, anchor: anchor)
  if not has_no_seams(edit rng, plan, width: 37, height: 23, rows: 13) {
    fail Problem.frame_has_seams(anchor)
  }

  frame = any_job(edit rng, xrgb8888, rgb565, :clockwise, 1920, 1080)
  for job in [frame] + small_jobs(edit rng, of_each_shape: 500) {
    check_blit(edit rng, dithered(edit rng, job, anchor))
  }

  check_several_cores(edit rng, count: 60, dither: true, anchor: anchor)
}

fn main() -> u8 {
  {
    check_undithered()
    for anchor in Anchor.all { check_dithered(anchor) }
  } catch problem {
    Console.print("{problem}")
    return 1
  }

  0
}
