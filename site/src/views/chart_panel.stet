// The chart, which follows the visitor to whichever sheet has the avenue that she stops at.
import icons { Icon }
import ../rules/branch { Branch }
import ../rules/chart
import ../state/notebook
import ../state/visit
import ./chart_tree { ChartTree }
import ./dives { Dives }

pub view ChartPanel() {
  var base = Branch.trunk()

  task follow {
    restart on visit.settled_on

    if visit.settled_on is some(name) and name != @base.fork() { @base = chart.sheet_of(name) }
  }

  task come_down_when_cleared {
    run while notebook.charted.is_empty()

    @base = Branch.trunk()
  }

  <section class="stack" tabindex="-1">
    <hgroup>
      <h2>
        if notebook.charted.is_empty() {
          "No avenues yet"
        } else {
          "{notebook.charted.size.with_noun("avenue", "avenues")} found"
        }
      </h2>
      <p>"Stop at an avenue, and it flowers on this chart. Pick a bud to turn toward its gap."</p>
    </hgroup>
    <ChartTree base={@base} on.climb={@base = chart.sheet_above(value, notebook.charted)}/>
    if @base != Branch.trunk() {
      <div class="row centered">
        <button class="small" on.click={@base = chart.sheet_below(@base, notebook.charted)}>
          <Icon name={icons.chevron_down}/>"Climb down"
        </button>
        <button class="small" on.click={@base = Branch.trunk()}>
          <Icon name={icons.chevrons_down}/>"Back to the trunk"
        </button>
      </div>
    }
    <p id="lineage" class="note">{lineage()}</p>
    <Dives/>
  </section>
}

fn lineage() -> Text {
  general = "Between any two neighboring avenues lies a narrower one. Add their tops and their bottoms to get its name."
  name = visit.settled_on else return general
  gap = branch.path_to(name).last() else return general
  "{name.name()} is the widest avenue between {gap.left.name()} and {gap.right.name()}: "
    + "{gap.left.across} + {gap.right.across} rows across, and {gap.left.along} + {gap.right.along} along."
}
