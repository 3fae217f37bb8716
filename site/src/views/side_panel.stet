// The page's title, and the tabs for the chart and the challenge.
import widgets/tabs
import ./challenge_panel { ChallengePanel }
import ./chart_panel { ChartPanel }

table Tab   | label: Str {
  chart     | "Your avenues"
  challenge | "Map and challenge"
}

pub view SidePanel() {
  var selected = Tab.chart

  <aside class="stack">
    <h1>"The Endless Almond Orchard"</h1>
    <tabs.Tabs
      id="panel"
      aria-label="Notebook"
      items={Tab.all}
      selected={@selected}
      on.select={@selected = value}
    >
      view label(tab) { {tab.label} }
    </tabs.Tabs>
    <tabs.Panel id="panel">
      match @selected {
        :chart => <ChartPanel/>
        :challenge => <ChallengePanel/>
      }
    </tabs.Panel>
  </aside>
}
