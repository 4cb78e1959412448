import icons { Icon }
import ./drawing/frame { Frame }
import ./rules/sample { sample_room }
import ./views/blueprint { Blueprint, RoomDrawing }

view Page() {
  live room = sample_room()
  live frame = Frame.around(@room.outline)

  <div class="app">
    <header class="top-bar">
      <h1><Icon name={icons.plug_zap}/>"Outlet Spacing Practice"</h1>
    </header>
    <main class="workspace">
      <section class="board">
        <Blueprint frame={@frame} aria-label="Floor plan">
          <RoomDrawing room={@room} unit={@frame.unit()}/>
        </Blueprint>
      </section>
    </main>
  </div>
}
