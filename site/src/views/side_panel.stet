// The page's title, and the tabs for the chart and the challenge.
import icons { Icon }
import widgets/tabs
import ../state/nursery
import ./challenge_panel { ChallengePanel }
import ./chart_panel { ChartPanel }
import ./help { Help }
import ./planting_panel { PlantingPanel }
import ./sharing
import ./steady { NeverShorter }

table Tab   | label: Str {
  chart     | "Your avenues"
  challenge | "Map and challenge"
}

pub view SidePanel() {
  var selected = Tab.chart
  var shows_help = false

  task follow_link {
    if sharing.open_link() { @selected = :challenge }
  }

  <aside id="side" class="stack">
    <header>
      <h1>"The Endless Almond Orchard"</h1>
      <button class="ghost icon" aria-label="Help" on.click={@shows_help = true}>
        <Icon name={icons.info}/>
      </button>
    </header>
    if @shows_help { <Help on.close={@shows_help = false}/> }
    <tabs.Tabs
      id="panel"
      aria-label="Notebook"
      items={Tab.all}
      selected={@selected}
      on.select={@selected = value}
    >
      view label(tab) { {tab.label} }
    </tabs.Tabs>
    <tabs.Panel id="panel">
      match @selected {
        :chart => <ChartPanel/>
        :challenge => <NeverShorter>
          if nursery.draft is some(planted) and nursery.judged is some(judged) {
            <PlantingPanel planted={planted} judged={judged}/>
          } else {
            <ChallengePanel/>
          }
        </NeverShorter>
      }
    </tabs.Panel>
  </aside>
}
