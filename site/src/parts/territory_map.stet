// The world as a tile for each territory.
import ../rules/picks { Index, Picks }
import ../rules/territories
import ./entry_select { EntrySelect }

pub type Tone = full | part | spent | disputed | past | blank

// One line of a map's key.
pub data Shade { tone: Tone, meaning: Text }

// There's a shade for each territory, in the catalog's order. The tiles are a shortcut for the
// pointer, so Tab passes over them.
pub view TerritoryMap(shades: [Shade], chosen: Picks, is_filter: Bool = false, on.pick: Index) {
  <div class="frame">
    <div class="map" class.filter={is_filter} role="group" aria-label="Map">
      for index, place in territories.all key index {
        <button
          type="button"
          class="plain tile {shades[index].tone.name}"
          tabindex="-1"
          style.grid-column={place.tile.0}
          style.grid-row={place.tile.1}
          aria-label={place.name}
          aria-pressed={chosen.has(index)}
          data-tip="{place.name}: {shades[index].meaning}"
          on.click={on.pick(index)}
        >
          {place.code}
        </button>
      }
    </div>
  </div>
}

// A map with its key. A click narrows what's listed with it to one territory, and another widens
// it. The select does the same for the keyboard.
pub view FilterMap(shades: [Shade], edit only: Index?) {
  <TerritoryMap
    shades={shades}
    chosen={if @only is some(index) { Picks.only(index) } else { Picks.empty() }}
    is_filter={true}
    on.pick={@only = if @only == value { none } else { value }}
  />
  <MapKey shades={shades}/>
  <label class="narrowed">"Territory" <EntrySelect axis={:territory} only={edit @only}/></label>
}

// Names only the shades that the map has.
pub view MapKey(shades: [Shade]) {
  <ul class="key">
    for shade in Set.of(shades).keys().sorted_by(it => Int(it.tone)) key shade.meaning {
      <li><i class={shade.tone.name}></i>{shade.meaning}</li>
    }
  </ul>
}
