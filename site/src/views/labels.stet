// The label under each mill. The camera follows Tab to one, since a zoom may have left it out of
// sight.
import shading { vec2 }
import ../editor
import ../liveries
import ../session
import ../tastes { Grain }

pub view Labels() {
  for (mill, site) in session.world.layout.built() key mill {
    at = session.camera.to_window(session.world.position_of(mill) + vec2(0, site.radius()))
    <button
      class="plain label"
      aria-label="{liveries.of(mill).title} Mill"
      disabled={session.is_reading}
      on.click={editor.select(:mill(mill))}
      on.keyup={if event.key == "Tab" { session.center_on(session.world.position_of(mill)) }}
      style.left="{at.x}px"
      style.top="{at.y}px"
      style.--livery={liveries.of(mill).css}
    >
      <Swatch grain={site.favorite}/>
      <span class="wide-only">"{liveries.of(mill).title} "</span>
      <b>"{session.world.market.held_at(mill)}/{session.world.market.mills[mill].places}"</b>
    </button>
  }
}

// A patch of the pattern that this grain makes in a field.
pub view Swatch(grain: Grain) {
  <svg class="swatch" viewBox="0 0 12 12" role="img" aria-label={grain.name}>
    match grain {
      :wheat => <path d="M1 3h10M1 6h10M1 9h10"/>
      :maize => <path d="M3.5 3.5h0M8.5 3.5h0M3.5 8.5h0M8.5 8.5h0" stroke-width="3"/>
      :oats => <path d="M1 4q1.7-3 3.3 0t3.4 0t3.3 0M1 8.5q1.7-3 3.3 0t3.4 0t3.3 0"/>
    }
  </svg>
}
