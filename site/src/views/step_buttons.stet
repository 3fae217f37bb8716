// The arrow buttons. A pick can't reach past the map's edge, and these can.
import icons { Icon }
import ./commands { Command }

pub view StepButtons() {
  <div class="steps" role="group" aria-label="Walking">
    <Step command={:west}><Icon name={icons.arrow_left}/></Step>
    <Step command={:north}><Icon name={icons.arrow_up}/></Step>
    <Step command={:south}><Icon name={icons.arrow_down}/></Step>
    <Step command={:east}><Icon name={icons.arrow_right}/></Step>
  </div>
}

view Step(command: Command, children: view()) {
  <button
    class="small icon {command.name}"
    aria-label={command.label}
    on.click={commands.run(command)}
  >
    children()
  </button>
}
