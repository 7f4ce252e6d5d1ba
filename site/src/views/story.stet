// The story, which opens beside the map or under it.
import icons { Icon }
import ../commands
import ../figures { Verdict }
import ../reader
import ../report { kilometers }
import ../session
import ../story { Story }

pub view StoryPanel(story: Story) {
  <section id="story" class="story" aria-label="The story">
    <header>
      <h2>"The story"</h2>
      <button class="small" aria-disabled={reader.number == 0} on.click={commands.run(:back)}>
        <Icon name={icons.chevron_left}/>"Back"
      </button>
      <button class="small" aria-disabled={reader.is_at_end} on.click={commands.run(:next)}>
        "Next"<Icon name={icons.chevron_right}/>
      </button>
      <button class="small" aria-pressed={reader.is_replaying} on.click={commands.run(:replay)}>
        <Icon name={if reader.is_replaying { icons.circle_stop } else { icons.play }}/>"Replay"
      </button>
      <button class="ghost icon small" aria-label="Close the story" on.click={commands.run(:close)}>
        <Icon name={icons.x}/>
      </button>
    </header>
    <BeforeAndAfter
      verdict={figures.compare(story.first(), story.last())}
      moved={story.moved().size}
    />
    <Steps/>
  </section>
}

view BeforeAndAfter(verdict: Verdict, moved: Int) {
  (before, after) = (verdict.before, verdict.after)
  who_moved = if moved == 0 { "Nobody moved" } else { "{moved} moved" }

  <dl class="figures" aria-label="Before and after">
    <div><dt>"Placed"</dt><dd>"{before.placed} → " <b>{after.placed}</b></dd></div>
    <div><dt>"At nearest mill"</dt><dd>"{before.at_nearest} → " <b>{after.at_nearest}</b></dd></div>
    <div>
      <dt>"All trips, one way"</dt>
      <dd>"{kilometers(before.meters)} → " <b>{kilometers(after.meters)}</b></dd>
    </div>
  </dl>
  <p class="verdict">
    "{who_moved}. {verdict.better_off} ended better off, and {verdict.worse_off} worse off."
  </p>
}

view Steps() {
  task keep_in_sight {
    restart on reader.number, session.window

    Window.scroll_into_view("step-{reader.number}")
  }

  <ol
    class="steps"
    role="listbox"
    tabindex="0"
    autofocus
    aria-label="Steps"
    aria-activedescendant="step-{reader.number}"
  >
    for number, words in reader.lines key number {
      <li
        id="step-{number}"
        role="option"
        aria-selected={number == reader.number}
        on.click={reader.go_to(number)}
      >
        <b>
          if number > 0 { "{number} " }
        </b>
        <span>{words}</span>
      </li>
    }
  </ol>
}
