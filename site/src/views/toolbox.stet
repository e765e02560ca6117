// The bar below the desk, with the tools and a line about what's going on.
import icons { Icon }
import ../state/tools { Tool }
import ./message { Message }

table icon_of(tool: Tool) -> icons.Drawing {
  :pen    => icons.pen_tool
  :belt   => icons.infinity
  :eraser => icons.eraser
  :cord   => icons.plug
  :hand   => icons.hand
  :lens   => icons.search
}

pub view Toolbox() {
  <footer>
    <div class="tools" role="group" aria-label="Tools">
      for tool in tools.offered {
        <button aria-pressed={tools.tool == tool} on.click={tools.choose(tool)}>
          <Icon name={icon_of(tool)}/>
          {tool.label}
        </button>
      }
    </div>
    <Message/>
  </footer>
}
