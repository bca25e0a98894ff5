// The tools over the wall, and the deposits to paint with under it.
import icons { Icon }
import ../rules/trench { Kind, Material }
import ../state/easel { Tool }
import ../state/notebook
import ../state/row_keys
import ../state/selection
import ../wording
import ./soils { Soil }

pub view Toolbar() {
  <div class="toolbar">
    <div class="segmented" role="group" aria-label="Tool">
      for tool in Tool.all {
        <button
          aria-pressed={easel.tool == tool}
          data-tip={tool.label}
          data-tip-keys={tool.shortcut.upper_ascii()}
          on.click={easel.take_up(tool)}
        >
          <ToolIcon tool={tool}/>
          <span class="tool-name">{tool.label}</span>
        </button>
      }
    </div>
    if easel.tool is :brush | :eraser {
      <input
        type="range"
        aria-label="Brush size"
        min="2"
        max="16"
        value={easel.brush_size}
        on.input={easel.resize_brush(value)}
      />
    }
    <button
      class="ghost icon magnifier"
      aria-label="Magnify the wall"
      data-tip="Magnify the wall"
      aria-pressed={easel.is_magnified}
      on.click={easel.toggle_magnifier()}
    >
      <Icon name={icons.zoom_in}/>
    </button>
  </div>
  <p class="hint">
    if easel.is_painting {
      <strong>
        if selection.deposit is some(number) {
          "Painting deposit {number}. "
        } else {
          "Painting a new deposit. "
        }
      </strong>
    }
    {easel.tool.hint}
  </p>
}

view ToolIcon(tool: Tool) {
  match tool {
    :select => <Icon name={icons.mouse_pointer_2}/>
    :layer => <Icon name={icons.layers}/>
    :outline => <Icon name={icons.lasso}/>
    :block => <Icon name={icons.brick_wall}/>
    :brush => <Icon name={icons.brush}/>
    :eraser => <Icon name={icons.eraser}/>
    :sample => <Icon name={icons.map_pin}/>
  }
}

pub view Palette() {
  <div class="palette-row" role="group" aria-label="Deposits">
    for kind in Kind.all {
      <button class="small" on.click={easel.begin_deposit(kind)}>
        <Icon name={icons.plus}/>"New {kind.name}"
      </button>
    }
    for number in notebook.record.deposits.keys().sorted() key row_keys.deposit(number) {
      deposit = notebook.record.deposits.get(number) else continue
      <button
        class="plain swatch"
        aria-label="Deposit {number}"
        aria-pressed={selection.deposit == number}
        data-tip={wording.deposit_name(deposit)}
        on.click={selection.choose_deposit(number)}
      >
        <Swatch material={deposit.material}/>
        <span>"{number}"</span>
      </button>
    }
  </div>
}

view Swatch(material: Material) {
  <svg viewBox="0 0 32 30" preserveAspectRatio="none" aria-hidden="true">
    <Soil material={material} d="M0 0h32v30H0z"/>
  </svg>
}
