// The tools, and the kinds of thing that can be placed.
import icons { Icon }
import ../plan/plan { Symbol }
import ../rules/thing { Kind }
import ../state/session { Tool }

pub view Toolbox() {
  <div class="toolbox" role="group" aria-label="Tools">
    <ToolButton tool={:select} label="Move"><Icon name={icons.mouse_pointer_2}/></ToolButton>
    <ToolButton tool={:tape} label="Measure"><Icon name={icons.ruler}/></ToolButton>
    <ToolButton tool={:sight} label="Sight line"><Icon name={icons.scan_eye}/></ToolButton>
    <h2>"Place"</h2>
    for kind in Kind.all {
      <ToolButton tool={:place(kind)} label={kind.label} aria-label="Place {kind.label}">
        <svg viewBox="-13 -11 26 22" aria-hidden="true">
          <Symbol
            kind={kind}
            length={24.0}
            width={24.0 * kind.width / max(kind.length, 1.0) + 2.0}
          />
        </svg>
      </ToolButton>
    }
  </div>
}

view ToolButton(tool: Tool, label: Str, children: view(), ...button) {
  fn pick() {
    session.use_tool(if session.tool == tool { :select } else { tool })
    Window.focus("plan")
  }

  <button class="ghost" aria-pressed={session.tool == tool} on.click={pick()} ...>
    <span class="glyph">children()</span>
    {label}
  </button>
}
