import icons { Icon }
import ./correction_dialog { CorrectionDialog }
import ./cutaway { Cutaway }
import ./guide
import ./parts { Actions, Heading, MainButton, NoSalesNote, ShelfTabs, SpiralName }
import ./refill { Level, coils, pack_count }
import ./scenes
import ./shelves { Spiral }
import ./store

pub view CountScreen() {
  fn confirm() {
    shelf = guide.shelf
    store.prepare(prep => prep.confirm_count(shelf))
    guide.go_to(:date)
  }

  <Heading title="Count what's left, through the glass">
    "Keep the door shut. Spirals sell from the front, so a count tells us which dates remain."
  </Heading>
  <NoSalesNote/>
  <ShelfTabs
    shelf={guide.shelf}
    ticked={store.book.prep.counted}
    on.select={guide.show_shelf(value)}
  >
    for spiral in guide.shelf.spirals() {
      <SpiralCount spiral={spiral}/>
    }
  </ShelfTabs>
  <Actions>
    <MainButton on.press={confirm()}>"Shelf {guide.shelf.label} is right"</MainButton>
  </Actions>
}

view SpiralCount(spiral: Spiral) {
  var is_correcting = false
  live entries = store.book.prep.stock(spiral).entries()
  live has_gap = @entries.found()[..@entries.left].has(none)

  fn add(packs: Int) {
    counted = spiral
    store.prepare(prep => prep.set_left(counted, prep.stock(counted).entries().left + packs))
  }

  fn fill_to(packs: Int) {
    (filled, level) = (spiral, Level(packs))
    store.prepare(prep => prep.set_level(filled, level))
  }

  <article class="panel spiral">
    <div class="about">
      <SpiralName spiral={spiral}/>
      <p class="muted sold">"{@entries.sold()} of {pack_count(@entries.last_load)} sold"</p>
      // A spiral can turn an empty coil past the front and sell nothing, which no count shows.
      if @has_gap {
        <p class="warning gaps">"It was left with gaps. Is each pack in the coil shown?"</p>
      }
      <button
        class="link"
        aria-label="Edit dates in {spiral.label}"
        on.click={@is_correcting = true}
      >
        "Edit dates"
      </button>
    </div>
    <div class="counter">
      <button
        aria-label="One fewer in {spiral.label}"
        disabled={@entries.left == 0}
        on.click={add(-1)}
      >
        <Icon name={icons.minus}/>
      </button>
      <output><b>{@entries.left}</b>" left"</output>
      <button
        aria-label="One more in {spiral.label}"
        disabled={@entries.sold() == 0}
        on.click={add(1)}
      >
        <Icon name={icons.plus}/>
      </button>
    </div>
    <label class="level">
      "Fill to"
      <select
        aria-label="Fill to in {spiral.label}"
        value={Int(@entries.level)}
        on.change={fill_to(value)}
      >
        for level in 0..=coils { <option value={level}>"{level}"</option> }
      </select>
    </label>
    <div class="drawing">
      <Cutaway spiral={spiral} packs={scenes.standing(@entries.found(), turns: @entries.turns())}/>
    </div>
    if @is_correcting {
      <CorrectionDialog spiral={spiral} found={@entries.found()} on.close={@is_correcting = false}/>
    }
  </article>
}
