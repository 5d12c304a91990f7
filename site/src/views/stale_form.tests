// A form that's left open while another tab renames its application, removes it, or puts a
// look-alike in its place. These tests know an application only by what became of it, and not by
// how the page tells them apart.
import json
import test_tabs { BrowserTab, css, open_tab }
import ../rules/application { Application }
import ../rules/board { Board }
import ../rules/helpers { board_of, deciding }
import ./driver {
  accept, add, alerts, change, choose_backup, clear_board, delete, moves, open_acme_and_cobalt,
  open_with, save_form,
}

with test_tabs

type Arrival = saved_by_older_page | typed | from_older_backup
type Departure = deleted | undone | cleared

// Every one of them has the same employer and role, and is first on its board.
fn arrive(tab: BrowserTab, how: Arrival, contact: Str) {
  older = json.encode(board_of([Application { ..deciding("Acme", 1, 2), contact }]))
  match how {
    :saved_by_older_page => tab.store(:local, "board", older)
    :from_older_backup => choose_backup(tab, older)
    :typed => add(tab, "Acme", fields: [("Contact’s name", contact)])
  }
}

fn depart(tab: BrowserTab, how: Departure) {
  match how {
    :deleted => delete(tab, "Acme")
    :undone => tab.click("Undo last change")
    :cleared => clear_board(tab)
  }
}

fn saved(tab: BrowserTab) -> List<Application> {
  text = tab.stored(:local, "board") else panic("nothing is saved")
  copy (json.try_decode<Board>(text) else panic("it can't be read")).applications
}

test "however its application left and another came, a form leaves the newcomer alone" {
  set_time_limit(240s)
  (opened, departure) = each<(Arrival, Departure)>(
    (:saved_by_older_page, :deleted),
    (:saved_by_older_page, :cleared),
    (:typed, :deleted),
    (:typed, :undone),
    (:typed, :cleared),
    (:from_older_backup, :undone),
  )
  other = open_with([])
  arrive(other, opened, "Ann")
  form = open_tab("/")
  form.click("Edit Acme")
  expect form.is_visible("Delete")
  depart(other, departure)
  arrive(other, each(Arrival.typed, Arrival.from_older_backup), "Bob")
  newcomer = copy saved(other)[0]
  expect not form.is_visible("Delete")
  save_form(form, [("Stage", "Closed")])
  expect saved(other) == [newcomer] and alerts(form) == [refusal("Acme")]
}

test "a form still finds its own application after Undo or a backup has brought it back" {
  set_time_limit(120s)
  other = open_with([])
  arrive(other, each(Arrival.typed, Arrival.from_older_backup), "Ann")
  other.click("Download a backup")
  form = open_tab("/")
  form.click("Edit Acme")
  depart(other, :deleted)
  if each(true, false) {
    other.click("Undo last change")
  } else {
    choose_backup(other, other.downloads()[0].body)
  }

  save_form(form, [("Stage", "Closed")])
  expect saved(other).map(it => "{it.contact}: {it.stage().label}") == ["Ann: Closed"]
}

test "her own application isn't added back once Undo has brought back the example" {
  set_time_limit(120s)
  (form, other) = (open_tab("/"), open_tab("/"))
  arrive(other, :typed, "Ann")
  form.click("Edit Acme")
  depart(other, :undone)
  before = saved(other)
  form.click("Save")
  expect saved(other) == before and before.size == 6 and alerts(form) == [refusal("Acme")]
}

fn refusal(employer: Str) -> Text {
  "Nothing was saved. {employer} has been renamed or removed since you opened this form, perhaps in another tab."
}

test "a form on the job that she took is turned down once another tab renames or deletes it" {
  set_time_limit(120s)
  (form, other) = (open_acme_and_cobalt(), open_tab("/"))
  accept(form, "Cobalt")
  form.click("Edit Cobalt")
  form.type("Role", "Designer")
  is_renamed = each(true, false)
  if is_renamed {
    change(other, "Cobalt", [("Employer", "Cobalt Inc")])
  } else {
    delete(other, "Cobalt")
  }

  form.click("Save")
  expect moves(other) == if is_renamed { ["Withdraw from Acme"] } else { [] }
  expect saved(other).map(it => (it.employer, it.role, it.is_accepted()))
    == if is_renamed {
      [("Acme", "", false), ("Cobalt Inc", "", true)]
    } else {
      [("Acme", "", false)]
    }

  expect alerts(form) == [refusal("Cobalt")] and form.value("Role") == "Designer"
}

test "a form on the example's offer doesn't put it on the board that another tab has made hers" {
  set_time_limit(120s)
  (form, other) = (open_tab("/"), open_tab("/"))
  form.click("Edit Marlow Bank")
  add(other, "Zed")
  form.click("Save")
  expect saved(other).map(it => it.employer) == ["Zed"] and alerts(form) == [refusal("Marlow Bank")]
}

test "Save goes by what's saved, even if this tab hasn't heard that the application has gone" {
  form = open_with([deciding("Acme", 1, 2)])
  form.click("Edit Acme")
  form.type("Role", "Designer")
  form.store(:local, "board", json.encode(Board()), is_heard: false)
  form.click("Save")
  expect saved(form) == [] and alerts(form) == [refusal("Acme")]
  expect form.attribute(css("dialog .alert"), "role") == "alert"
  expect form.texts(css("dialog h2")) == ["Edit application"] and form.value("Role") == "Designer"
  expect not form.has_text(css("dialog"), "Expect an answer")
    and form.is_disabled("Undo last change")
}
