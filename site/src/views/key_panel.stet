// The key: each chamber's exits, and what's at the ends of each shaft and entrance.
import icons { Icon }
import ../rules/document { Note }
import ../rules/key { ChamberEntry, Entry, Line }
import ../rules/names
import ../state/spotlight
import ../state/store
import ./ink { bed }

pub view KeyPanel() {
  // A line that's removed never hears the pointer or the focus leave, so the panel listens too.
  <aside
    class="key light"
    aria-label="Key"
    tabindex="-1"
    on.pointerleave={spotlight.switch_off()}
    on.focus={spotlight.switch_off()}
  >
    <input
      class="title"
      aria-label="Title"
      maxlength="60"
      placeholder={document.untitled}
      value={store.current.title}
      on.input={store.type_in(:title, value)}
    />
    <h2 class="title printed">{store.current.heading()}</h2>
    <p class="tally">{store.listing.tally()}</p>
    if store.listing.chambers.is_empty() {
      <div class="first-steps">
        <svg viewBox="0 0 200 80" aria-hidden="true">
          <path d="M8,62C50,70 90,70 118,52C146,32 128,8 100,10C70,12 66,44 96,58C126,72 160,62 192,44"/>
        </svg>
        <p>
          "Draw a loop on the map to open a chamber. It will be numbered, and its exits listed here."
        </p>
      </div>
    }
    if store.start is some(start) { <Start start={start}/> }
    <SetAside notes={store.set_aside}/>
    for chamber in store.listing.chambers key chamber.number { <ChamberCard chamber={chamber}/> }
    <Others heading="Shafts" entries={store.listing.shafts}/>
    <Others heading="Entrances" entries={store.listing.entrances}/>
  </aside>
}

view Start(start: Size) {
  <label class="start">
    "Players start in"
    <select value={start} on.change={store.choose_start(value)}>
      for i, chamber in store.listing.chambers key i {
        <option value={i}>"{chamber.number}. {store.current.note(chamber.tags).heading()}"</option>
      }
    </select>
  </label>
}

view ChamberCard(chamber: ChamberEntry) {
  live note = store.current.note(chamber.tags)

  <article id="chamber-{chamber.number}" class="entry">
    <header
      on.pointerenter={spotlight.shine_on(chamber.inside)}
      on.pointerleave={spotlight.switch_off()}
    >
      <span class="roundel" style.background-color={bed(chamber.inside.level).dark}>
        "{chamber.number}"
      </span>
      <input
        class="name"
        aria-label="Name of chamber {chamber.number}"
        placeholder={names.chamber_name(@note.tag)}
        value={@note.name}
        on.input={store.type_in(:name(chamber.tags), value)}
        on.focus={spotlight.shine_on(chamber.inside)}
        on.blur={spotlight.switch_off()}
      />
      <h3 class="name printed">{@note.heading()}</h3>
      <small>{chamber.measurements()}</small>
    </header>
    <Exits lines={chamber.lines}/>
    if chamber.caution() is some(caution) {
      <p class="caution"><Icon name={icons.triangle_alert}/>{caution}</p>
    }
    if chamber.is_hidden {
      <p class="unseen"><Icon name={icons.eye_off}/>{key.hidden_words}</p>
    }
    <textarea
      rows="1"
      aria-label="Note on chamber {chamber.number}"
      placeholder="Add a note…"
      value={@note.text}
      on.input={store.type_in(:note(chamber.tags), value)}
    ></textarea>
    if not @note.text.is_blank() { <p class="printed">{@note.text}</p> }
  </article>
}

// They're in fields, so that they can be selected with the keys.
view SetAside(notes: List<Note>) {
  if notes.is_empty() { return }
  <section class="set-aside" aria-label="Set aside">
    <h3 class="part">"Set aside"</h3>
    <p>"These words have lost their chamber. Copy them to another, or delete them."</p>
    for i, note in notes key i {
      <div>
        <textarea
          readonly
          rows="1"
          aria-label="Set-aside note {i + 1}"
          value={"{note.name}\n{note.text}".trim()}
        ></textarea>
        <button
          class="ghost icon"
          aria-label="Delete set-aside note {i + 1}"
          on.click={store.delete_note(note)}
        >
          <Icon name={icons.trash}/>
        </button>
      </div>
    }
  </section>
}

view Others(heading: Str, entries: List<Entry>) {
  if entries.is_empty() { return }
  <h3 class="part">{heading}</h3>
  for entry in entries {
    <article class="entry other"><h4>{entry.title}</h4><Exits lines={entry.lines}/></article>
  }
}

view Exits(lines: List<Line>) {
  <ul class="exits">
    for line in lines {
      <li
        tabindex="0"
        on.pointerenter={spotlight.shine_on(line.lead)}
        on.pointerleave={spotlight.switch_off()}
        on.focus={spotlight.shine_on(line.lead)}
        on.blur={spotlight.switch_off()}
      >
        <b>{line.label}</b>
        " "
        <span>{line.words}</span>
      </li>
    }
  </ul>
}
