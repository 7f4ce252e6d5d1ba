// The label under each mill. The camera follows Tab to one, since a zoom may have left it out of
// sight.
import shading { vec2 }
import ../layout { Site }
import ../liveries
import ../pointers { Surface }
import ../reader
import ../selection
import ../session
import ../tastes { Grain, MillId }

pub view Labels() {
  if reader.still is some(still) {
    for (mill, site) in still.setting.layout.built() key mill {
      <Label
        mill={mill}
        site={site}
        held={still.held_at(mill)}
        places={still.setting.mills[mill].places}
      />
    }
  } else {
    for (mill, site) in session.world.layout.built() key mill {
      market = session.world.market
      <Label
        mill={mill}
        site={site}
        held={market.held_at(mill)}
        places={market.mills[mill].places}
      />
    }
  }
}

view Label(mill: MillId, site: Site, held: Int, places: Int) {
  live door = session.world.valley.network.corners[site.corner]
  live at = session.camera.to_window(@door + vec2(0, site.radius()))

  <button
    class="plain label"
    aria-label={liveries.name_of(mill)}
    data-surface={Surface.label.name}
    disabled={session.is_reading}
    on.click={selection.select(:mill(mill))}
    on.keyup={if event.key == "Tab" { session.center_on(@door) }}
    style.left="{@at.x}px"
    style.top="{@at.y}px"
    style.--livery={liveries.of(mill).css}
  >
    <Swatch grain={site.favorite}/>
    <span class="wide-only">"{liveries.of(mill).title} "</span>
    <b>"{held}/{places}"</b>
  </button>
}

// A patch of the pattern that this grain makes in a field.
pub view Swatch(grain: Grain) {
  <svg class="swatch" viewBox="0 0 12 12" role="img" aria-label={grain.name}>
    match grain {
      :wheat => <path d="M1 3h10M1 6h10M1 9h10"/>
      :maize => <path d="M3.5 3.5h0M8.5 3.5h0M3.5 8.5h0M8.5 8.5h0" stroke-width="3"/>
      :oats => <path d="M1 4q1.7-3 3.3 0t3.4 0t3.3 0M1 8.5q1.7-3 3.3 0t3.4 0t3.3 0"/>
    }
  </svg>
}
