import icons { Icon }
import ./count_screen { CountScreen }
import ./date_screen { DateScreen }
import ./guide
import ./layout_screen { LayoutScreen }
import ./machine_front { MachineFront }
import ./stage_list { StageList }
import ./store
import ./van_screen { VanScreen }

view Page() {
  <div>
    <header id="top" class="top dark">
      <h1><Icon name={icons.snowflake}/>"Coldstep"</h1>
      <p class="wide-only">"Do the thinking with the door shut."</p>
    </header>
    <div class="workspace">
      <main>
        <StageList/>
        <PrepScreen/>
      </main>
      <aside aria-label="The machine">
        <MachineFront rows={store.book.prep.stocks.map(stock => stock.found())}/>
      </aside>
    </div>
  </div>
}

view PrepScreen() {
  live plan = store.book.prep.return_day.map(day => store.book.prep.plan_for(day))

  match (guide.current, @plan) {
    (:count, _) => <CountScreen/>
    (:van, some(refills)) => <VanScreen plan={refills}/>
    (:lay_out, some(refills)) => <LayoutScreen plan={refills}/>
    else => <DateScreen/>
  }
}
