import icons { Icon }
import widgets/menus
import widgets/tabs
import ../rules/invent { Style }
import ../state/desk
import ../state/mode { Mode }
import ../state/setup
import ./help { Help }
import ./icon_button { IconButton }

pub view TopBar() {
  <header class="top-bar">
    <h1><Icon name={icons.plug_zap}/>"Outlet Spacing Practice"</h1>
    <tabs.Tabs
      id="modes"
      aria-label="Mode"
      items={Mode.all}
      selected={mode.current}
      on.select={mode.switch_to(value)}
    >
      view label(choice) { {choice.label} }
    </tabs.Tabs>
    <div class="row tools">
      <IconButton
        label="Undo"
        class="ghost"
        disabled={not desk.can_undo}
        on.click={desk.step_back()}
      >
        <Icon name={icons.undo_2}/>
      </IconButton>
      <IconButton
        label="Redo"
        class="ghost"
        disabled={not desk.can_redo}
        on.click={desk.step_forward()}
      >
        <Icon name={icons.redo_2}/>
      </IconButton>
      <Help/>
      <menus.Menu aria-label="Invent a room">
        view label() {
          <Icon name={icons.dices}/><span>"Invent"<span class="wide-only">" a room"</span></span>
        }
        for style in Style.all {
          <menus.MenuItem on.click={setup.invent_room(style)}>{style.label}</menus.MenuItem>
        }
      </menus.Menu>
    </div>
  </header>
}
