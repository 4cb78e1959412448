import icons { Icon }
import ../rules/fixture { Fixture, Kind, narrowest }
import ../state/setup
import ./inches_field { InchesField }

pub const width_field: HtmlName = "fixture-width"

pub view FixturesForm() {
  <section class="card step">
    <h2>"Add what's in the way"</h2>
    <div class="row">
      for kind in Kind.all {
        <button class="small" aria-label="Add {kind.noun()}" on.click={setup.add(kind)}>
          <Icon name={icons.plus}/>{kind.label}
        </button>
      }
    </div>
    if setup.chosen is some(fixture) and setup.chosen_index is some(index) {
      <FixtureFields key={index} fixture={fixture}/>
    } else {
      <p class="muted">"Click one on the plan, or press Enter on it, to size it or take it out."</p>
    }
  </section>
}

view FixtureFields(fixture: Fixture) {
  <div class="inspector">
    <header>
      <p><strong>"{fixture.kind.label}."</strong>" {effect_of(fixture.kind)}"</p>
      <button class="small" on.click={setup.remove_chosen()}>
        <Icon name={icons.trash_2}/>"Remove"
      </button>
    </header>
    <div class="fields">
      <InchesField
        id={width_field}
        label="Width"
        inches={fixture.width}
        least={narrowest}
        on.change={setup.place_chosen(fixture.wall, fixture.offset, value)}
      />
      <InchesField
        label="From the corner"
        inches={fixture.offset}
        least={0}
        on.change={setup.place_chosen(fixture.wall, value, fixture.width)}
      />
    </div>
  </div>
}

table effect_of(kind: Kind) -> Str {
  :window           => "It doesn't break a stretch."
  :glass or :heater => "It doesn't break a stretch, but no outlet goes on it."
  :door or :archway => "It ends the stretch on each side."
  :counter          => "In a corner, the wall beside its end is countertop too."
  else              => "It ends the stretch on each side. In a corner, it takes the wall beside it too."
}
