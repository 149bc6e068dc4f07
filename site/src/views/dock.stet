// The controls that float on the water while a picture is being made.
import icons { Icon }
import ../rules/drawing { Ink }
import ../state/studio { Tool }

pub view Dock() {
  <footer class="dock">
    <div class="panel">
      <div class="tools" role="group" aria-label="Tool">
        <ToolButton tool={:pen} label="Pen"><Icon name={icons.pencil}/></ToolButton>
        <ToolButton tool={:eraser} label="Eraser"><Icon name={icons.eraser}/></ToolButton>
      </div>
      <div class="inks" role="group" aria-label="Color">
        for ink in Ink.all {
          <button
            class="plain swatch"
            style.color={ink.color}
            aria-label={ink.label}
            aria-pressed={studio.ink == ink}
            data-tip={ink.label}
            on.click={studio.choose_ink(ink)}
          ></button>
        }
      </div>
      <button
        class="primary launch"
        disabled={studio.drawing.is_empty()}
        on.click={studio.launch()}
      >
        <Icon name={icons.rocket}/>"Launch"
      </button>
    </div>
  </footer>
}

view ToolButton(tool: Tool, label: Str, children: view()) {
  <button class="ghost" aria-pressed={studio.tool == tool} on.click={studio.choose_tool(tool)}>
    children()
    <span>{label}</span>
  </button>
}
