// The panel beside the stage.
import widgets/tabs
import ./belt_list { BeltList }
import ./ledger { Ledger }

table Section | title: Str {
  belts       | "Belts"
  ledger      | "Ledger"
}

var section = Section.belts

pub view Panel() {
  <aside aria-label="Figures">
    <tabs.Tabs
      id="figures"
      aria-label="Figures"
      items={Section.all}
      selected={@section}
      on.select={@section = value}
    >
      view label(tab) { {tab.title} }
    </tabs.Tabs>
    <tabs.Panel id="figures" class="stack">
      match @section {
        :belts => <BeltList/>
        :ledger => <Ledger/>
      }
    </tabs.Panel>
  </aside>
}
