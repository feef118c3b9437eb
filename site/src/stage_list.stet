import ./guide
import ./stage { Stage, nearest_allowed }
import ./store

pub view StageList() {
  <nav aria-label="Stages">
    <ol>
      for each_stage in Stage.all {
        <li class.past={Int(each_stage) < Int(guide.current)}>
          <button
            class="plain"
            aria-current={if each_stage == guide.current { "step" } else { "false" }}
            disabled={nearest_allowed(each_stage, store.book) != each_stage}
            on.click={guide.go_to(each_stage)}
          >
            {each_stage.label}
          </button>
        </li>
      }
    </ol>
  </nav>
}
