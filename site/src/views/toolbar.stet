// The controls for drawing: the tools, the bore or the kind of door, and the depth.
import icons { Icon }
import ../rules/doors { Kind }
import ../rules/names
import ../rules/plan { Bore, level_count }
import ../state/brush { Tool }
import ../state/store
import ./board { ZoomButtons }
import ./ink { bed }

pub view Toolbar() {
  <div class="toolbar">
    <div class="segmented" role="group" aria-label="Tool">
      for tool in Tool.all {
        <button
          data-tip={tool.label}
          data-tip-keys={tool.keys.upper_ascii()}
          aria-pressed={brush.tool == tool}
          disabled={store.is_for_players and tool != :move}
          on.click={brush.pick_tool(tool)}
        >
          <ToolIcon tool={tool}/>
          <span class="word">{tool.label}</span>
        </button>
      }
    </div>
    if brush.tool == :door { <DoorKinds/> } else { <Widths/> }
    <ZoomButtons/>
    <div class="history">
      <button
        class="ghost icon"
        aria-label="Undo"
        data-tip="Undo"
        disabled={not store.can_undo}
        on.click={store.undo()}
      >
        <Icon name={icons.undo_2}/>
      </button>
      <button
        class="ghost icon"
        aria-label="Redo"
        data-tip="Redo"
        disabled={not store.can_redo}
        on.click={store.redo()}
      >
        <Icon name={icons.redo_2}/>
      </button>
    </div>
  </div>
}

view Widths() {
  <div class="segmented" role="group" aria-label="Width">
    for bore in Bore.all {
      <button
        aria-label={bore.label}
        data-tip="{bore.label}, {(bore.radius / 2.0).to_fixed(0)} ft wide"
        aria-pressed={brush.bore == bore}
        disabled={not brush.tool.is_brush()}
        on.click={brush.pick_bore(bore)}
      >
        <svg class="bore" viewBox="-22 -22 44 44" aria-hidden="true">
          <circle r={bore.radius}/>
        </svg>
      </button>
    }
  </div>
}

view DoorKinds() {
  <div class="segmented" role="group" aria-label="Kind of door">
    for kind in Kind.all {
      <button aria-pressed={brush.door_kind == kind} on.click={brush.pick_door_kind(kind)}>
        {kind.label}
      </button>
    }
  </div>
}

view ToolIcon(tool: Tool) {
  match tool {
    :dig => <Icon name={icons.pickaxe}/>
    :shaft => <Icon name={icons.ship_wheel}/>
    :pillar => <Icon name={icons.cylinder}/>
    :door => <Icon name={icons.door_closed}/>
    :move => <Icon name={icons.hand}/>
    :backfill => <Icon name={icons.eraser}/>
  }
}

// The levels as a slice through the ground, with a cage that hangs at the one being drawn on.
pub view Depths() {
  <div class="depths">
    <svg class="headframe" viewBox="0 0 96 74" aria-hidden="true">
      <path d="M20,74L27,24M46,74L39,24M84,74L41,27M22,60H44M24,44H42M22,60L42,44M24,44L44,60"/>
      <g class="sheave" style.rotate="{brush.level * -200}deg">
        <circle cx="33" cy="22" r="17"/>
        <path d="M16,22H50M33,5V39M21,10L45,34M21,34L45,10"/>
      </g>
      <path class="cable" d="M16,22V74"/>
    </svg>
    <div class="strata" role="group" aria-label="Depth">
      for level in 0..level_count {
        <button
          class="plain"
          aria-label="Level {names.numeral(level)}"
          aria-describedby="dug-{level}"
          aria-pressed={brush.level == level}
          style.--bed={bed(level).tunnel}
          on.click={brush.pick_level(level)}
        >
          <strong>{names.numeral(level)}</strong>
          <small>"{(level + 1) * 60} ft"</small>
          <small id="dug-{level}" class="dug">{store.dug[level].words()}</small>
        </button>
      }
      <div class="cage" style.height="{brush.level * 25 + 12}%"></div>
    </div>
    <label class="showing">
      <input
        type="checkbox"
        role="switch"
        checked={brush.is_alone}
        on.change={brush.show_alone(checked)}
      />
      "Only this level"
    </label>
    <label class="showing">
      <input
        type="checkbox"
        role="switch"
        checked={store.is_for_players}
        on.change={brush.show_players_copy(checked)}
      />
      "Players' copy"
    </label>
  </div>
}
