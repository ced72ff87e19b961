import icons { Icon }
import ../game
import ./board
import ./commands { Command }
import ./layout_menu { LayoutMenu }
import ./sound
import ./tools

pub view Toolbar() {
  live tool = tools.hand.tool

  <div class="toolbar">
    <div role="group" aria-label="Tools">
      <ToolButton command={:build} icon={icons.spline} is_chosen={@tool == :build}/>
      <ToolButton command={:move} icon={icons.move} is_chosen={@tool == :move}/>
      <ToolButton command={:cut} icon={icons.scissors} is_chosen={@tool == :cut}/>
      <ToolButton command={:cog} icon={icons.cog} is_chosen={@tool == :cog}/>
      <ToolButton command={:follow} icon={icons.ticket} is_chosen={@tool == :follow}/>
    </div>
    <div role="group" aria-label="Canyon">
      <LayoutMenu/>
      <IconButton command={:feed} icon={icons.wheat}/>
      <IconButton command={:board} icon={icons.clipboard_list} aria-pressed={board.is_open}/>
    </div>
    <div role="group" aria-label="Changes">
      <IconButton command={:undo} icon={icons.undo_2} disabled={not game.can_undo}/>
    </div>
    <div role="group" aria-label="Time">
      <IconButton command={:pause} icon={icons.pause} aria-pressed={game.is_paused}/>
      <IconButton command={:step} icon={icons.step_forward}/>
      <input
        type="range"
        min="1"
        max="16"
        aria-label="Beats a second"
        data-tip="Tempo"
        value={game.tempo}
        on.input={game.set_tempo(value)}
      />
      <IconButton command={:music} icon={icons.music} aria-pressed={sound.is_on}/>
      <IconButton command={:help} icon={icons.info}/>
    </div>
  </div>
}

view ToolButton(command: Command, icon: icons.Drawing, is_chosen: Bool) {
  <button
    class="ghost"
    aria-label={command.label}
    aria-pressed={is_chosen}
    on.click={commands.run(command)}
  >
    <Icon name={icon}/><span class="word">{command.label}</span>
  </button>
}

view IconButton(command: Command, icon: icons.Drawing, ...button) {
  <button
    class="ghost icon"
    aria-label={command.label}
    data-tip={command.label}
    data-tip-keys={command.keys.upper_ascii().replace("MOD+", "Ctrl/⌘ ")}
    on.click={commands.run(command)}
    ...
  >
    <Icon name={icon}/>
  </button>
}
