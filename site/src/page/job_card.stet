// The job in hand, and how its orders are coming along.
import fields
import icons { Icon }
import extra/data_table { column }
import ../rules/jobs { Order }
import ../rules/materials { Material }
import ./delivery_choice { DeliveryChoice }
import ./earnings { BestProfit, ExpectedProfit }
import ./game
import ./runner
import ./saves
import ./swatch { Swatch }
import ./words

pub view JobCard() {
  <div class="job stack">
    <h2>{game.job.title}</h2>
    <p>{jobs.brief(game.job)}</p>
    if game.job == :open_floor {
      <button class="primary" on.click={game.start(:tins)}>
        "Take the first job" <Icon name={icons.arrow_right}/>
      </button>
      <DeliveryChoice/>
    } else {
      <Orders key={game.job}/>
      <Progress/>
    }
    <ExpectedProfit/>
    <BestProfit/>
  </div>
}

view Progress() {
  is_finished = runner.snapshot.has_finished(game.job)

  if is_finished {
    next = if saves.is_every_job_done { none } else { game.job.next() }
    <div class="done row" role="status">
      <b>
        if saves.is_every_job_done { "That's every job done." } else { "Job done." }
      </b>
      <button class="primary end" on.click={game.start(next else :open_floor)}>
        if next is none { "Back to the open floor" } else { "Next job" }
      </button>
    </div>
  }

  // A finished job can have a trap too, if it was built during a pause.
  if game.plan.is_trap_filling() {
    <p class="muted">"Bales don't count until the loop has a way out."</p>
  } else if not is_finished {
    <NextStep/>
  }
}

view NextStep() {
  if game.job.orders().all(order => order.is_met_by(game.plan.forecast)) {
    <p class="muted">
      "The figures are good. Now each press has to make {jobs.bales_per_order} bales that are pure enough."
    </p>
  } else {
    <p class="muted">
      "Recovery is how much of a material reaches its press. Bales count once both figures are good."
    </p>
  }
}

data Line { material: Material, purity: Figure, recovery: Figure, bales: Int }
data Figure { share: F64, needed: Int, is_enough: Bool }
Line is fields.Fields
Figure is fields.Fields

fn line_for(order: Order) -> Line {
  (expected, material) = (game.plan.forecast, order.material)
  Line {
    material,
    purity: Figure {
      share: expected.at_press(material).purity(material),
      needed: order.purity,
      is_enough: order.is_pure_enough(expected),
    },
    recovery: Figure {
      share: expected.recovery(material),
      needed: order.recovery,
      is_enough: order.recovers_enough(expected),
    },
    bales: runner.snapshot.accepted.of(material),
  }
}

view Orders() {
  live lines = game.job.orders().map(order => line_for(order))
  live columns = [
    column("material", "Order", sortable: false),
    column("purity.share", "Purity", sortable: false),
    column("recovery.share", "Recovery", sortable: false),
    column("bales", "Bales", sortable: false),
  ]
  live table = data_table.table(@lines, line => "{line.material.name}", @columns)

  <data_table.Table table={@table} label="Orders" cards={false} class="orders">
    view cell(line, field) {
      match field {
        "material" => {
          <Swatch material={line.material}/>
          {line.material.title}
        }
        "purity.share" => <Measure figure={line.purity}/>
        "recovery.share" => <Measure figure={line.recovery}/>
        else => "{line.bales}/{jobs.bales_per_order}"
      }
    }
  </data_table.Table>
}

view Measure(figure: Figure) {
  <b class={if figure.is_enough { "enough" } else { "short" }}>
    {words.percent(figure.share)}
  </b>
  <small>" {if figure.is_enough { "≥" } else { "<" }} {figure.needed}"</small>
}
