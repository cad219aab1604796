// The bar over the stage, for choosing a job and the speed.
import icons { Icon }
import ../rules/blueprints
import ../rules/jobs { Job }
import ../rules/medals
import ./edits
import ./game
import ./keys
import ./labels
import ./records
import ./runner { Speed }
import ./saves

pub view TopBar() {
  <header>
    <h1>"Good Sorting From Bad Sorters"</h1>
    <select aria-label="Job" value={game.job} on.change={game.start(value)}>
      for job in Job.all {
        <option value={job.name}>"{title(job)}{medal_won(job)}"</option>
      }
    </select>
    <button class="ghost" on.click={edits.rebuild(blueprints.first_layout(game.job))}>
      <Icon name={icons.rotate_ccw}/>
      "Start over"
    </button>
    <label class="end">
      <input
        type="checkbox"
        role="switch"
        checked={labels.shows_tags}
        on.change={labels.show_tags(checked)}
      />
      "Belt tags"
    </label>
    <div class="segmented" role="group" aria-label="Speed">
      for speed in Speed.all {
        <button aria-pressed={runner.speed == speed} on.click={runner.set_speed(speed)}>
          {speed.title}
        </button>
      }
    </div>
    <button class="ghost icon" aria-label="Help" data-tip="Help" on.click={keys.show_help()}>
      <Icon name={icons.circle_question_mark}/>
    </button>
  </header>
}

fn title(job: Job) -> Text {
  if job == :open_floor { return job.title }
  "{Int(job)}. {job.title}{if saves.jobs_done.has(job) { " ✓" } else { "" }}"
}

fn medal_won(job: Job) -> Text {
  best = records.best(job) else return ""
  medal = medals.earned(job, best.profit) else return ""
  " · {medal.name}"
}
