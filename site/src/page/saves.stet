// The player's career, which is kept between visits and shared with other tabs. The bests are kept
// apart, in records.stet.
import storage
import ../rules/career { Career }
import ../rules/jobs { Job }
import ../rules/layout { Layout }
import ./edits

live saved = storage.slot("career", Career(), on.outside_change: edits.follow_other_tab())

// The page opens on the job that was last chosen or worked on, in any tab.
pub live opening_job = @saved.value.job
pub live jobs_done = @saved.value.done
pub live is_every_job_done = @saved.value.has_done_every_job()

pub fn layout_for(job: Job) -> Layout { @saved.value.layout_for(job) }

pub fn turn_to(job: Job) { @saved.change(career => career.turn_to(job)) }

pub fn keep(job: Job, built: Layout) { @saved.change(career => career.keep(job, built)) }

pub fn finish(job: Job) { @saved.change(career => career.finish(job)) }
