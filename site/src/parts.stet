// Small views that several screens share.
import icons { Icon }
import widgets/tabs
import ./double_tap { OnceButton }
import ./shelves { Shelf, Spiral }

pub view Heading(title: Str, children: view()) {
  <hgroup>
    <h2 id="heading" tabindex="-1">{title}</h2>
    <p>children()</p>
  </hgroup>
}

pub view SpiralName(spiral: Spiral) {
  <h3><span class="code">{spiral.label}</span>" "{spiral.food}</h3>
}

pub view ShelfTabs(shelf: Shelf, ticked: List<Shelf>, on.select: Shelf, children: view()) {
  <tabs.Tabs
    id="shelves"
    class="shelves"
    aria-label="Shelves"
    items={Shelf.all}
    selected={shelf}
    on.select={on.select(value)}
  >
    view label(tab) {
      "Shelf {tab.label}"
      if ticked.has(tab) {
        <span class="success" role="img" aria-label="confirmed"><Icon name={icons.check}/></span>
      }
    }
  </tabs.Tabs>
  <tabs.Panel id="shelves" class="shelf">children()</tabs.Panel>
}

pub view Figures(children: view()) {
  <dl class="panel figures">children()</dl>
}

pub view Figure(label: Str, value: Str) {
  <div><dt>{label}</dt><dd>{value}</dd></div>
}

// Fresh food with a longer life than this has probably had its month or its year mistyped.
const longest_likely_life = 21

pub view LongLifeWarning(days: Int) {
  if days > longest_likely_life {
    <small class="warning">"That's {days} days away. Is it right?"</small>
  }
}

// A sale would move every pack in its spiral, and the page has no way to know of one.
pub view NoSalesNote() {
  <p class="no-sales">"Nothing may be sold between the count and the end of the visit."</p>
}

// The screen's main buttons, which stay in reach of her thumb.
pub view Actions(children: view()) {
  <footer class="actions">children()</footer>
}

pub view MainButton(on.press, children: view(), disabled: Bool = false) {
  <OnceButton class="primary" disabled={disabled} on.press={on.press()}>children()</OnceButton>
}
