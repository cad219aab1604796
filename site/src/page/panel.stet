// The panel beside the stage.
import widgets/tabs
import ./belt_list { BeltList }
import ./game
import ./inspector { Inspector }
import ./job_card { JobCard }
import ./ledger { Ledger }
import ./notices { Advice, Warnings }

table Section | title: Str {
  inspect     | "Inspect"
  belts       | "Belts"
  ledger      | "Ledger"
}

var section = Section.inspect

// Selecting something brings its details to the front.
task show_selection {
  restart on game.selected

  if game.selected is not none { @section = :inspect }
}

pub view Panel() {
  <aside>
    <JobCard/>
    <Warnings/>
    <Advice/>
    <tabs.Tabs
      id="figures"
      aria-label="Figures"
      items={Section.all}
      selected={@section}
      on.select={@section = value}
    >
      view label(tab) { {tab.title} }
    </tabs.Tabs>
    <tabs.Panel id="figures" class="stack">
      match @section {
        :inspect => <Inspector/>
        :belts => <BeltList/>
        :ledger => <Ledger/>
      }
    </tabs.Panel>
  </aside>
}
