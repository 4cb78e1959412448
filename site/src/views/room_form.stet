import icons { Icon }
import ../rules/invent { Style }
import ../state/setup
import ./sketch { Sketch }

pub view RoomForm() {
  var is_drawing = false

  <section class="card step">
    <h2>"Draw a room, or have one invented"</h2>
    <div class="row">
      <button on.click={@is_drawing = true}><Icon name={icons.pencil_ruler}/>"Draw a room"</button>
      for style in Style.all {
        <button
          aria-label="Invent a {style.label.lower_ascii()}"
          on.click={setup.invent_room(style)}
        >
          <Icon name={icons.dices}/>{style.label}
        </button>
      }
    </div>
  </section>
  if @is_drawing {
    <Sketch
      on.close={@is_drawing = false}
      on.finish={
        setup.start_from(value)
        @is_drawing = false
      }
    />
  }
}
