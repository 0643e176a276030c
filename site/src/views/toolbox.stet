// The tools to build with.
import browser
import icons { Icon }
import ../paint/thumbnail
import ../rules/tools { Tool }
import ../words
import ../workshop

pub view Toolbox() {
  <div class="toolbox" role="group" aria-label="Tools">
    for tool in Tool.all key tool {
      <button
        class="plain tool"
        aria-pressed={workshop.tool == tool}
        disabled={not workshop.tools_on_offer.has(tool)}
        data-tip={words.hint(tool, workshop.village)}
        on.click={workshop.choose(tool)}
      >
        match tool {
          :move => <span class="picture"><Icon name={icons.hand}/></span>
          :clear => <span class="picture"><Icon name={icons.shovel}/></span>
          else => <canvas
            class="picture"
            aria-hidden="true"
            on.mount={thumbnail.show_tool(element, tool)}
          ></canvas>
        }
        {tool.title}
      </button>
    }
    <button class="plain" disabled={not workshop.can_undo} on.click={workshop.step_back()}>
      <Icon name={icons.undo_2}/>"Undo"
    </button>
    <button class="plain" disabled={not workshop.can_redo} on.click={workshop.step_forward()}>
      <Icon name={icons.redo_2}/>"Redo"
    </button>
    <p class="hint">
      if workshop.is_in_hand {
        "Now pick its new spot."
      } else {
        {words.hint(workshop.tool, workshop.village)}
      }
    </p>
  </div>
}
