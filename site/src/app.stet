import icons { Icon }
import ./count_screen { CountScreen }
import ./machine_front { MachineFront }
import ./store

view Page() {
  <div>
    <header class="top dark">
      <h1><Icon name={icons.snowflake}/>"Coldstep"</h1>
      <p class="wide-only">"Do the thinking with the door shut."</p>
    </header>
    <div class="workspace">
      <main><CountScreen/></main>
      <aside aria-label="The machine">
        <MachineFront rows={store.book.prep.stocks.map(stock => stock.found())}/>
      </aside>
    </div>
  </div>
}
