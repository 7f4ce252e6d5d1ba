// The card that opens for a mill or a field.
import icons { Icon }
import ../edits
import ../layout { Site, most_places }
import ../liveries
import ../names
import ../pointers { Surface }
import ../report
import ../selection
import ../session
import ../subjects { Subject, choices_of }
import ../tastes { Grain, MillId }
import ./labels { Swatch }

// It opens on the other side of the window from its subject.
pub view Card(subject: Subject) {
  live is_on_left =
    session.camera.to_window(subject.position(session.world)).x > session.camera.window.x / 2

  <aside class="paper" class.left={@is_on_left}>
    match subject {
      :mill(mill) => if session.world.layout.sites[mill] is some(site) {
        <MillCard mill={mill} site={site}/>
      }
      :field(id) => <FieldCard id={id}/>
    }
    <button class="ghost icon small close" aria-label="Close" on.click={selection.select(none)}>
      <Icon name={icons.x}/>
    </button>
  </aside>
}

view MillCard(mill: MillId, site: Site) {
  <h2 style.--livery={liveries.of(mill).css}>
    <Swatch grain={site.favorite}/>{liveries.name_of(mill)}
  </h2>
  <p>{report.about_mill(session.world, mill)}</p>
  <h3>{site.places.with_noun("place", "places")}</h3>
  <div class="places">
    <button
      class="icon small"
      aria-label="One place fewer"
      disabled={site.places == 1}
      on.click={edits.resize(mill, site.places - 1)}
    >
      <Icon name={icons.minus}/>
    </button>
    <input
      type="range"
      aria-label="Places"
      data-surface={Surface.slider.name}
      min="1"
      max={most_places}
      value={Int(site.places)}
      on.input={edits.resize(mill, value)}
    />
    <button
      class="icon small"
      aria-label="One place more"
      disabled={site.places == most_places}
      on.click={edits.resize(mill, site.places + 1)}
    >
      <Icon name={icons.plus}/>
    </button>
  </div>
  <h3>"Favorite grain"</h3>
  <div class="segmented" role="group" aria-label="Favorite grain">
    for grain in Grain.all {
      <button
        class="small"
        aria-label="Favor {grain.name}"
        aria-pressed={grain == site.favorite}
        on.click={edits.favor(mill, grain)}
      >
        <Swatch grain={grain}/>{grain.name}
      </button>
    }
  </div>
  <button class="small demolish" on.click={edits.demolish(mill)}>
    <Icon name={icons.trash_2}/>"Pull it down"
  </button>
}

view FieldCard(id: Size) {
  live grain = session.world.crops[id]
  live choices = choices_of(session.world.market, id)

  <h2><Swatch grain={@grain}/>{names.of_farm(id)}</h2>
  <h3>"A field of {@grain.name}"</h3>
  <p>{report.about_field(session.world, id)}</p>
  <ol class="choices">
    for choice in @choices {
      <li class="is-{choice.outcome.name}" style.--livery={liveries.of(choice.mill).css}>
        <Swatch grain={session.world.market.mills[choice.mill].favorite}/>
        <b>"{liveries.of(choice.mill).title} "</b>
        <span>"{report.kilometers(choice.meters)} "</span>
        <i>{choice.outcome.words}</i>
      </li>
    }
  </ol>
  <CropButtons id={id}/>
}

// These come last, since a card grows upward and its words change as offers go on.
view CropButtons(id: Size) {
  live chosen = session.world.layout.chosen_crops[id]

  <h3>"Crop"</h3>
  <div class="segmented crops" role="group" aria-label="Crop">
    for grain in Grain.all {
      <button
        class="small"
        aria-label="Grow {grain.name}"
        aria-pressed={@chosen == grain}
        on.click={edits.choose_crop(id, grain)}
      >
        <Swatch grain={grain}/>{grain.name}
      </button>
    }
    <button class="small" aria-pressed={@chosen is none} on.click={edits.choose_crop(id, none)}>
      "Rotate"
    </button>
  </div>
}
