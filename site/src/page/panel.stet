// The panel beside the stage.
import widgets/tabs
import ./accounts { Accounts }
import ./belt_list { BeltList }
import ./inspector { Inspector }
import ./job_card { JobCard }
import ./ledger { Ledger }
import ./notices { Advice, Warnings }
import ./selection { Section }

pub view Panel() {
  <aside>
    <JobCard/>
    <Warnings/>
    <Advice/>
    <tabs.Tabs
      id="figures"
      aria-label="Figures"
      items={Section.all}
      selected={selection.section}
      on.select={selection.show_section(value)}
    >
      view label(tab) { {tab.title} }
    </tabs.Tabs>
    <tabs.Panel id="figures" class="stack">
      match selection.section {
        :inspect => <Inspector/>
        :belts => <BeltList/>
        :ledger => <Ledger/>
        :books => <Accounts/>
      }
    </tabs.Panel>
  </aside>
}
