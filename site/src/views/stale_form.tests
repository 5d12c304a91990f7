// A form that's left open while another tab changes its application, renames it, removes it, or
// puts a look-alike in its place. These tests know an application only by what became of it, and
// not by how the page tells them apart.
import json
import test_tabs { BrowserTab, css, open_tab }
import ../rules/application { Application }
import ../rules/board { Board }
import ../rules/helpers { board_of, deciding, march, offered }
import ./driver {
  accept, add, alerts, bars, change, choose_backup, clear_board, delete, moves,
  open_acme_and_cobalt, open_own, open_with, previewed, ranking, save_form, sign, verdicts,
}

with test_tabs

type Arrival = saved_by_older_page | typed | from_older_backup
type Departure = deleted | undone | cleared

// Every one of them has the same employer and role, and is first on its board.
fn arrive(tab: BrowserTab, how: Arrival, contact: Str) {
  older = json.encode(board_of([Application { ..deciding("Acme", 1, 2), contact }]))
  match how {
    :saved_by_older_page => tab.store(:local, "board", older)
    :from_older_backup => choose_backup(tab, older)
    :typed => add(tab, "Acme", fields: [("Contact’s name", contact)])
  }
}

fn depart(tab: BrowserTab, how: Departure) {
  match how {
    :deleted => delete(tab, "Acme")
    :undone => tab.click("Undo last change")
    :cleared => clear_board(tab)
  }
}

fn saved(tab: BrowserTab) -> List<Application> {
  text = tab.stored(:local, "board") else panic("nothing is saved")
  copy (json.try_decode<Board>(text) else panic("it can't be read")).applications
}

fn refusal(employer: Str) -> Text {
  "Nothing was saved. {employer} has been renamed or removed since you opened this form, perhaps in another tab."
}

test "however its application left and another came, a form leaves the newcomer alone" {
  set_time_limit(240s)
  (opened, departure) = each<(Arrival, Departure)>(
    (:saved_by_older_page, :deleted),
    (:saved_by_older_page, :cleared),
    (:typed, :deleted),
    (:typed, :undone),
    (:typed, :cleared),
    (:from_older_backup, :undone),
  )
  other = open_with([])
  arrive(other, opened, "Ann")
  form = open_tab("/")
  form.click("Edit Acme")
  expect form.is_visible("Delete")
  depart(other, departure)
  arrive(other, each(Arrival.typed, Arrival.from_older_backup), "Bob")
  newcomer = copy saved(other)[0]
  expect not form.is_visible("Delete")
  save_form(form, [("Stage", "Closed")])
  expect saved(other) == [newcomer] and alerts(form) == [refusal("Acme")]
}

test "a form still finds its own application after Undo or a backup has brought it back" {
  set_time_limit(120s)
  other = open_with([])
  arrive(other, each(Arrival.typed, Arrival.from_older_backup), "Ann")
  other.click("Download a backup")
  form = open_tab("/")
  form.click("Edit Acme")
  depart(other, :deleted)
  if each(true, false) {
    other.click("Undo last change")
  } else {
    choose_backup(other, other.downloads()[0].body)
  }

  save_form(form, [("Stage", "Closed")])
  expect saved(other).map(it => "{it.contact}: {it.stage().label}") == ["Ann: Closed"]
}

test "her own application isn't added back once Undo has brought back the example" {
  set_time_limit(120s)
  (form, other) = (open_tab("/"), open_tab("/"))
  arrive(other, :typed, "Ann")
  form.click("Edit Acme")
  depart(other, :undone)
  before = saved(other)
  form.click("Save")
  expect saved(other) == before and before.size == 6 and alerts(form) == [refusal("Acme")]
}

test "a form on the job that she took is turned down once another tab renames or deletes it" {
  set_time_limit(120s)
  (form, other) = (open_acme_and_cobalt(), open_tab("/"))
  accept(form, "Cobalt")
  form.click("Edit Cobalt")
  form.type("Role", "Designer")
  is_renamed = each(true, false)
  if is_renamed {
    change(other, "Cobalt", [("Employer", "Cobalt Inc")])
  } else {
    delete(other, "Cobalt")
  }

  form.click("Save")
  expect moves(other) == if is_renamed { ["Withdraw from Acme"] } else { [] }
  expect saved(other).map(it => (it.employer, it.role, it.is_accepted()))
    == if is_renamed {
      [("Acme", "", false), ("Cobalt Inc", "", true)]
    } else {
      [("Acme", "", false)]
    }

  expect alerts(form) == [refusal("Cobalt")] and form.value("Role") == "Designer"
}

test "a form on the example's offer doesn't put it on the board that another tab has made hers" {
  set_time_limit(120s)
  (form, other) = (open_tab("/"), open_tab("/"))
  form.click("Edit Marlow Bank")
  add(other, "Zed")
  form.click("Save")
  expect saved(other).map(it => it.employer) == ["Zed"] and alerts(form) == [refusal("Marlow Bank")]
}

test "Save goes by what's saved, even if this tab hasn't heard that the application has gone" {
  form = open_with([deciding("Acme", 1, 2)])
  form.click("Edit Acme")
  form.type("Role", "Designer")
  form.store(:local, "board", json.encode(Board()), is_heard: false)
  form.click("Save")
  expect saved(form) == [] and alerts(form) == [refusal("Acme")]
  expect form.attribute(css("dialog .alert"), "role") == "alert"
  expect form.texts(css("dialog h2")) == ["Edit application"] and form.value("Role") == "Designer"
  expect not form.has_text(css("dialog"), "Expect an answer")
    and form.is_disabled("Undo last change")
}

test "a form keeps her typing, and can't change or delete the employer that took its place" {
  set_time_limit(120s)
  (form, other) = (open_own(), open_tab("/"))
  form.click("Edit Northgate")
  form.type("Stage", "Deciding")
  delete(other, "Northgate")
  add(other, "Quill")
  expect not form.is_visible("Delete")
  if each(false, true) { form.type("Preference", "7. After Quill") }
  form.click("Save")
  expect ranking(other)[5..] == ["Quill"] and form.value("Stage") == "deciding"
}

test "a new application to the same employer isn't taken for the one that she opened" {
  set_time_limit(120s)
  designer = Application { ..deciding("Acme", 1, 2), role: "Designer" }
  (form, other) = (open_with([deciding("Borealis", 1, 2), designer]), open_tab("/"))
  form.click("Edit Acme")
  delete(other, "Acme")
  add(other, "Acme", fields: [("Role", "Writer")])
  save_form(form, [("Stage", "Closed")])
  expect other.texts(css("[data-stage=closed] .application .muted")) == []
  expect other.texts(css("[data-stage=applied] .application .muted")) == ["Writer"]
  expect ranking(other) == ["Borealis", "Acme"]
  expect form.value("Role") == "Designer"
}

test "saving a form keeps what another tab did to the other applications" {
  set_time_limit(120s)
  (form, other) = (open_tab("/"), open_tab("/"))
  form.click("Edit Juniper Health")
  form.type("Longest wait for step 1", "12")
  other.click("Interview done for Halcyon Labs")
  form.click("Save")
  expect bars(other) == bars(form) and bars(other)[..2] == ["Mar 3 – Mar 10", "Mar 2 – Mar 10"]
}

test "a form that only changes a contact doesn't bring back an offer that another tab closed" {
  set_time_limit(120s)
  (form, other) = (open_with([offered("Acme", march(20)), deciding("Bolt", 1, 2)]), open_tab("/"))
  expect other.screen().contains("withdraw")
  form.click("Edit Acme")
  form.type("Contact’s name", "Jo")
  change(other, "Acme", [("Stage", "Closed")])
  form.click("Save")
  expect not other.screen().contains("withdraw") and ranking(other) == ["Bolt"]
  other.click("Edit Acme")
  expect other.value("Contact’s name") == "Jo"
}

test "a form previews no answer once another tab has closed its application" {
  set_time_limit(120s)
  (form, other) = (open_with([deciding("Acme", 1, 2)]), open_tab("/"))
  form.click("Edit Acme")
  expect previewed(form) == ["Expect an answer: Mar 2 – Mar 3"]
  other.click("No offer from Acme")
  expect previewed(form) == ["Another tab has moved this application to Closed."]
}

test "a form leaves alone the promise that another tab has recorded" {
  form = open_acme_and_cobalt()
  form.click("Edit Acme")
  change(open_tab("/"), "Acme", [("Promised to decide by", "2027-03-10")])
  save_form(form, [("Role", "Designer")])
  expect form.texts(css(".application .promise")) == ["Promised by Wed, Mar 10"]
}

test "a form for a new application is saved, though another tab has replaced the board" {
  set_time_limit(120s)
  (form, other) = (open_acme_and_cobalt(), open_tab("/"))
  sign(form, "Sam")
  form.click("Add application")
  form.type("Employer", "Zed")
  clear_board(other)
  if each(false, true) {
    other.click("See an example")
    expect form.count(css("aside.example")) == 1
  }

  form.click("Save")
  expect form.count(css("dialog, aside.example")) == 0
  expect saved(form).map(it => it.employer) == ["Zed"] and verdicts(form) == ["In progress"]
}
