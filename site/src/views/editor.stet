// The dialog in which an application is added or changed.
import router
import time
import widgets/dialog
import ../changes
import ../rules/application { Application }
import ../rules/days { EnteredDay }
import ../rules/entry { Entry }
import ../rules/steps { Stage }
import ../rules/wording
import ../state
import ./step_fields { StepFields }

// What the form held when it opened.
var opened: Entry? = none

pub fn open_new() { @opened = Entry(none, state.today) }

pub fn open(application: Application) { @opened = Entry(application, state.today) }

pub fn open_as_offer(application: Application, deadline: EnteredDay? = none) {
  date = deadline.map(day => time.Date.from_day_number(day))
  @opened = Entry { ..Entry(application, state.today), answer: :offer, deadline: date }
}

pub view Editor() {
  if @opened is some(start) { <Form start={start}/> }
}

view Form(start: Entry) {
  var form = start
  var new_place: Size? = none
  var problem: Text? = none

  live saved_place = if start.original is some(it) { state.current.place_of(it) } else { none }
  live title = if start.original is none { "New application" } else { "Edit application" }
  live has_changes = @form != start or @new_place is not none

  task guard_her_typing {
    run while @has_changes

    await router.ask_before_leaving("Discard your changes?")
  }

  fn save() {
    finished = @form.finished(state.today) catch found {
      @problem = found.message
      return
    }

    if changes.save(finished, start.original, @new_place) {
      @opened = none
    } else {
      gone = start.original else panic("a new application is never turned down")
      @problem = wording.form_refusal(gone.employer)
    }
  }

  fn delete(original: Application) {
    changes.delete(original)
    @opened = none
  }

  // Escape and a click outside are easy slips, so they don't throw away her typing unasked.
  action dismiss() {
    skip if running

    if not @has_changes
        or await dialog.confirm(
          "Discard your changes?",
          accept: "Discard",
          decline: "Keep editing",
        ) {
      @opened = none
    }
  }

  <dialog.Dialog class="editor" aria-label={@title} on.close={dismiss()}>
    <form on.submit={save()} on.input={@problem = none}>
      <h2>{@title}</h2>
      if state.current.is_example {
        <p class="muted">"Saving an employer of your own clears the example’s made-up ones."</p>
      }
      <div class="fields">
        <label>"Employer" <input autocomplete="off" value={edit @form.employer}/></label>
        <label>"Role" <input placeholder="Optional" value={edit @form.role}/></label>
        <label>"Contact’s name" <input placeholder="Optional" value={edit @form.contact}/></label>
        <Preference saved={@saved_place} chosen={@new_place} on.choose={@new_place = value}/>
        <label>
          "Stage"
          <select value={@form.stage()} on.change={@form.set_stage(value, state.today)}>
            for stage in Stage.all { <option value={stage.name}>{stage.label}</option> }
          </select>
        </label>
        match @form.answer {
          none => {
            <label>"Waiting since" <input type="date" value={edit @form.since}/></label>
            <Promise day={edit @form.promised}/>
          }
          some(:offer) => <label>
            "Last day to accept"
            <input type="date" autofocus={start.answer == :offer} value={edit @form.deadline}/>
          </label>
          else => {}
        }
      </div>
      if @form.answer is none { <StepFields form={edit @form}/> }
      if @problem is some(message) { <p class="alert danger" role="alert">{message}</p> }
      <footer>
        if start.original is some(original) and @saved_place is not none {
          <button type="button" class="ghost danger delete" on.click={delete(original)}>
            "Delete"
          </button>
        }
        <button type="button" on.click={@opened = none}>"Cancel"</button>
        <button class="primary">"Save"</button>
      </footer>
    </form>
  </dialog.Dialog>
}

// Not every browser's date field can be emptied, so there's a button for that.
view Promise(edit day: time.Date?) {
  <label>"Promised to decide by" <input type="date" value={edit @day}/></label>
  if @day is not none {
    <button type="button" class="ghost forget" on.click={@day = none}>"Remove the promise"</button>
  }
}

// An application that has no place yet goes last.
view Preference(saved: Size?, chosen: Size?, on.choose: Size) {
  live others =
    state.standings.filter_map(it => if it.place == saved { none } else { it.application })

  <label>
    "Preference"
    <select value={chosen else saved else @others.size} on.change={on.choose(value)}>
      <option value="0">"1. My favorite"</option>
      for index, above in @others {
        <option value="{index + 1}">"{index + 2}. After {above.employer}"</option>
      }
    </select>
  </label>
}
