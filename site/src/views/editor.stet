// The dialog in which an application is added or changed.
import router
import time
import widgets/dialog
import ../changes
import ../rules/application { Application }
import ../rules/days { EnteredDay }
import ../rules/entry { Entry }
import ../rules/steps { Stage }
import ../rules/wording
import ../state
import ./step_fields { StepFields }

// What the form held when it opened.
var opened: Entry? = none

pub fn open_new() {
  @opened = Entry { ..Entry(Application { employer: "", since: state.today }), is_new: true }
}

pub fn open(application: Application) { @opened = Entry(application) }

pub fn open_as_offer(application: Application, deadline: EnteredDay? = none) {
  date = deadline.map(day => time.Date.from_day_number(day))
  @opened = Entry { ..Entry(application), answer: :offer, deadline: date }
}

pub view Editor() {
  if @opened is some(start) { <Form start={start}/> }
}

view Form(start: Entry) {
  var form = start
  var new_place: Size? = none
  var problem: Text? = none

  live saved_place = state.current.applications.find_where(it => it.is_same_as(start.original))
  live title = if start.is_new { "New application" } else { "Edit application" }
  live has_changes = @form != start or @new_place is not none

  task guard_her_typing {
    run while @has_changes

    await router.ask_before_leaving("Discard your changes?")
  }

  fn save() {
    finished = @form.finished(state.today) catch found {
      @problem = found.message
      return
    }

    if changes.save(finished, start.opened_on(), @new_place) {
      @opened = none
    } else {
      @problem = wording.form_refusal(start.original.employer)
    }
  }

  fn delete() {
    changes.delete(start.original)
    @opened = none
  }

  // Escape and a click outside are easy slips, so they don't throw away her typing unasked.
  action dismiss() {
    skip if running

    if not @has_changes
        or await dialog.confirm(
          "Discard your changes?",
          accept: "Discard",
          decline: "Keep editing",
        ) {
      @opened = none
    }
  }

  <dialog.Dialog class="editor" aria-label={@title} on.close={dismiss()}>
    <form on.submit={save()} on.input={@problem = none}>
      <h2>{@title}</h2>
      if state.current.is_example {
        <p class="muted">"Saving an employer of your own clears the example’s made-up ones."</p>
      }
      <div class="fields">
        <label>"Employer" <input autocomplete="off" value={edit @form.employer}/></label>
        <label>"Role" <input placeholder="Optional" value={edit @form.role}/></label>
        <label>"Contact’s name" <input placeholder="Optional" value={edit @form.contact}/></label>
        <Preference
          of={start.original}
          place={@new_place else @saved_place}
          on.choose={@new_place = value}
        />
        <label>
          "Stage"
          <select value={@form.stage()} on.change={@form.set_stage(value, state.today)}>
            for stage in Stage.all { <option value={stage.name}>{stage.label}</option> }
          </select>
        </label>
        match @form.answer {
          none => {
            <label>"Waiting since" <input type="date" value={edit @form.since}/></label>
            <Promise day={edit @form.promised}/>
          }
          some(:offer) => <label>
            "Last day to accept"
            <input type="date" autofocus={start.answer == :offer} value={edit @form.deadline}/>
          </label>
          else => {}
        }
      </div>
      if @form.answer is none { <StepFields form={edit @form}/> }
      if @problem is some(message) { <p class="alert danger" role="alert">{message}</p> }
      <footer>
        if @saved_place is not none {
          <button type="button" class="ghost danger delete" on.click={delete()}>"Delete"</button>
        }
        <button type="button" on.click={@opened = none}>"Cancel"</button>
        <button class="primary">"Save"</button>
      </footer>
    </form>
  </dialog.Dialog>
}

// Not every browser's date field can be emptied, so there's a button for that.
view Promise(edit day: time.Date?) {
  <label>"Promised to decide by" <input type="date" value={edit @day}/></label>
  if @day is not none {
    <button type="button" class="ghost forget" on.click={@day = none}>"Remove the promise"</button>
  }
}

// An application that has no place yet goes last.
view Preference(of: Application, place: Size?, on.choose: Size) {
  live others = state.current.applications.filter(it => not it.is_same_as(of))

  <label>
    "Preference"
    <select value={place else @others.size} on.change={on.choose(value)}>
      <option value="0">"1. My favorite"</option>
      for index, above in @others {
        <option value="{index + 1}">"{index + 2}. After {above.employer}"</option>
      }
    </select>
  </label>
}
