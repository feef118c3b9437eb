import icons { Icon }
import ./cutaway { Cutaway }
import ./guide
import ./instructions { Verb }
import ./parts { Actions, MainButton }
import ./scenes
import ./store
import ./visit { Visit }

pub view StepScreen(visit: Visit) {
  live is_next_to_do = visit.showing == visit.done
  live is_shut = not visit.door.is_open

  fn go_on() {
    store.apply_to_step(
      if @is_shut { :open_door } else if @is_next_to_do { :finish_step } else { :forward }
    )
  }

  // She may have scrolled to reach the last button that she pressed.
  task show_from_the_top {
    run while not @is_shut
    restart on visit.showing

    Window.scroll_into_view("step-header")
  }

  <div class="step-screen" class.door-open={not @is_shut}>
    <StepCard visit={visit} index={visit.showing}/>
    <div class="track">
      <Actions>
        <BackButton visit={visit}/>
        if @is_shut {
          <button disabled={not visit.can_go_forward()} on.click={store.apply(:forward)}>
            "Read on"
          </button>
        }
        <MainButton on.press={go_on()}>
          if @is_shut { "Open the door" } else if @is_next_to_do { "Done" } else { "Next" }
        </MainButton>
      </Actions>
    </div>
  </div>
}

pub view BackButton(visit: Visit) {
  fn replan() {
    store.replan()
    guide.go_to(:lay_out)
  }

  if visit.showing == 0 and not visit.has_begun() {
    <button on.click={replan()}>"Replan"</button>
  } else {
    <button disabled={visit.showing == 0} on.click={store.apply(:back)}>"Back"</button>
  }
}

pub view StepCard(visit: Visit, index: Int) {
  live steps = visit.steps()

  step = @steps.get(index) else return
  refill = visit.plan[Int(step.spiral)]
  shelf = step.spiral.shelf

  <article class="panel step">
    <header id="step-header" aria-live="polite" aria-atomic="true">
      <p class="step-number"><b>{index + 1}</b>" of {@steps.size}"</p>
      <div>
        <h2 class="step-title">{instructions.title(step, refill)}</h2>
        <p class="muted">"Shelf {shelf.label} · {step.spiral.food}"</p>
      </div>
      if index < visit.done { <span class="badge success end">"Already done"</span> }
    </header>
    <div class="action">
      <Cutaway key={index} spiral={step.spiral} packs={scenes.during(step.task, refill)}/>
    </div>
    <ul class="lines">
      if index == visit.first_step_of_opening() or @steps.get(index - 1)?.spiral.shelf != shelf {
        <li class="muted">
          <Icon name={icons.arrow_left_from_line}/>"Slide shelf {shelf.label} out."
        </li>
      }
      for position, line in instructions.lines(step.task, refill) key position {
        <li class="to-{line.verb.name}"><VerbIcon verb={line.verb}/><Words text={line.text}/></li>
      }
      if @steps.get(index + 1)?.spiral.shelf != shelf {
        <li class="muted">
          <Icon name={icons.arrow_right_to_line}/>"Slide shelf {shelf.label} back in."
        </li>
      }
    </ul>
    <figure class="result">
      <figcaption>"It should then look like this"</figcaption>
      <Cutaway key={index} spiral={step.spiral} packs={scenes.after(step.task, refill)}/>
    </figure>
  </article>
}

view VerbIcon(verb: Verb) {
  match verb {
    :pull => <Icon name={icons.arrow_up}/>
    :move => <Icon name={icons.arrow_left_right}/>
    :load => <Icon name={icons.arrow_down}/>
  }
}

// A browser would otherwise break a line in the middle of a range of coils, such as 1–2.
view Words(text: Str) {
  <span>
    for position, word in text.split(' ').list() key position {
      <span class="word">{word}</span>" "
    }
  </span>
}
