// What's kept between visits: the jobs that are done, and the layout that was left in each.
import json { Json }
import ./blueprints
import ./jobs { Job }
import ./layout { Layout, Target }

data Draft { job: Job, layout: Layout }
Draft is Json

pub type Career {
  pub readonly job: Job = :open_floor,
  pub readonly done: List<Job> = [],
  drafts: List<Draft> = [],
}

pub Career is Json

pub fn Career.new() -> Career { Career {} }

// The page opens on the job that was last chosen or worked on.
pub fn Career.turn_to(edit self, job: Job) { @job = job }

pub fn Career.keep(edit self, job: Job, built: Layout) {
  // What's kept is what the player gets back, and every other job's layout stays as it was.
  claim if is_allowed(built, job) { @layout_for(job) == built }
  claim @drafts.filter(draft => draft.job != job) == old @drafts.filter(draft => draft.job != job)
  claim @done == old @done

  @job = job
  @drafts.retain(draft => draft.job != job)
  @drafts.push(Draft { job, layout: built })
}

pub fn Career.finish(edit self, job: Job) {
  claim every other: Job { @done.has(other) == (other == job or old @done.has(other)) }
  claim @drafts == old @drafts

  if not @done.has(job) { @done.push(job) }
}

pub fn Career.has_done_every_job(self) -> Bool {
  Job.all.all(job => job == :open_floor or @done.has(job))
}

// What's saved may have been written by hand, or by a version whose jobs were different.
pub fn Career.layout_for(self, job: Job) -> Layout {
  claim result == blueprints.first_layout(job)
    or (result.machines().size <= job.machines and result.tune_ups() <= job.tune_ups)

  draft = @drafts.first_where(saved => saved.job == job and is_allowed(saved.layout, job))
  draft?.layout else blueprints.first_layout(job)
}

pub fn is_allowed(built: Layout, job: Job) -> Bool {
  machines = built.machines()
  machines.size <= job.machines
    and built.tune_ups() <= job.tune_ups
    and machines.all(((_, machine)) => machine.at.is_site())
    and machines.all(((slot, machine)) => built.has_room_at(machine.at, moving: slot))
    and built.belts().all(belt => is_in_job(built.target(belt), job))
}

fn is_in_job(target: Target?, job: Job) -> Bool {
  if target is some(:press(material)) { job.products().has(material) } else { true }
}
