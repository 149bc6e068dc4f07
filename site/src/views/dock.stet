// The controls that float on the water while a picture is being made.
import icons { Icon }
import ../rules/drawing { Ink }
import ../state/draft
import ../state/planner
import ../state/toolbox { Tool }
import ./plan { PlanButton }
import ./tray { Tray }

pub view Dock() {
  <footer class="dock">
    <Tray/>
    <div class="panel main-panel">
      <div class="tools" role="group" aria-label="Tool">
        <ToolButton tool={:pen} label="Pen"><Icon name={icons.pencil}/></ToolButton>
        <ToolButton tool={:words} label="Words"><Icon name={icons.type}/></ToolButton>
        <ToolButton tool={:stamp} label="Stamps"><Icon name={icons.cake}/></ToolButton>
        <ToolButton tool={:eraser} label="Eraser"><Icon name={icons.eraser}/></ToolButton>
      </div>
      <div class="inks" role="group" aria-label="Color">
        for ink in Ink.all {
          <button
            class="plain swatch"
            style.color={ink.color}
            aria-label={ink.label}
            aria-pressed={toolbox.ink == ink}
            data-tip={ink.label}
            on.click={toolbox.choose_ink(ink)}
          ></button>
        }
      </div>
      <PlanButton/>
      <button class="primary launch" disabled={draft.card.is_empty()} on.click={planner.launch()}>
        <Icon name={icons.rocket}/>"Launch"
      </button>
    </div>
  </footer>
}

view ToolButton(tool: Tool, label: Str, children: view()) {
  <button class="ghost" aria-pressed={toolbox.tool == tool} on.click={toolbox.choose_tool(tool)}>
    children()
    <span>{label}</span>
  </button>
}
