import test_tabs { BrowserTab, css, open_tab, role }
import ../page {
  choose_command, current_episode, journey, markers, open_episode, open_project, position,
  saved_text, standings, totals,
}

with test_tabs

const small_project = `{"show":"Mine","episodes":[{"number":1,"title":"One","length":1440}]}`

test "a new season starts bare, and Undo brings the old one back" {
  tab = open_tab("/")
  choose_command(tab, "New season…")
  tab.type("Show", "Night Shift")
  tab.type("Length", "42:10")
  tab.click("Start the season")
  expect tab.texts(css(".episodes time")) == ["42:10"] and tab.is_visible("Night Shift")
  tab.click("Add titles at the playhead")
  expect journey(tab) == ["Skip intro 0:00–0:10"] and totals(tab) == ["42:00", "0:10", "Unknown"]
  expect tab.is_visible(
    "No useless buttons. Where there's no scene log, only story that you mark is safe."
  )
  tab.click("Undo")
  tab.click("Undo")
  expect standings(tab).size == 6
}

test "an episode needs a title and a length" {
  tab = open_tab("/")
  tab.click("Add an episode")
  for length in ["", "0", "long"] {
    tab.type("Length", length)
    tab.click("Add")
    expect tab.texts(role(:alert)) == ["Give its length as minutes and seconds, such as 42:10."]
  }

  tab.type("Length", "9:30")
  tab.type("Episode title", " ")
  tab.click("Add")
  expect tab.texts(role(:alert)) == ["Give the episode a title."]
  tab.type("Episode title", "Epilogue")
  tab.click("Add")
  expect current_episode(tab) == "Epilogue" and standings(tab).size == 7
  tab.click("Undo")
  expect current_episode(tab) == "The Dark Lamp" and position(tab) == "00:00:00"
}

test "an episode can be renamed, but not cut short, and only the last can be removed" {
  tab = open_tab("/")
  tab.click("Edit the episode")
  expect not tab.is_visible("Remove episode")
  tab.type("Episode title", "The Bell")
  tab.type("Length", "10:39")
  tab.click("Save")
  expect tab.texts(role(:alert)) == ["That length would cut off a marker or a logged scene."]
  tab.type("Length", "10:41")
  tab.click("Save")
  expect current_episode(tab) == "The Bell" and journey(tab)[1] == "Skip credits 9:16–10:40"
  open_episode(tab, 6)
  tab.click("Edit the episode")
  tab.click("Remove episode")
  expect current_episode(tab) == "The Other Light" and standings(tab).size == 5
}

test "a project file brings back the season that was saved in it" {
  tab = open_tab("/")
  tab.click("Mark the scene as story")
  choose_command(tab, "Save a project file")
  choose_command(tab, "Restore the sample")
  tab.click("Replace it")
  expect standings(tab)[2] == "1"
  open_project(tab, tab.downloads()[0].text())
  open_episode(tab, 3)
  expect standings(tab)[2] == "✓" and markers(tab).last() == "Story 9:51–10:15"
}

test "a file that isn't a project changes nothing" {
  tab = open_tab("/")
  open_project(tab, `{"show":"Mine","episodes":[{"number":2,"title":"Two","length":100}]}`)
  expect tab.has_text(css(".toast"), "“mine.json” isn't a project file") and tab.is_disabled("Undo")
}

test "autoplay stays off when the episode that's showing is removed" {
  tab = open_tab("/")
  tab.click("Autoplay")
  open_episode(tab, 6)
  tab.click("Edit the episode")
  tab.click("Remove episode")
  expect not tab.is_checked("Autoplay")
}

test "one slip in the season's menu doesn't lose the work for good" {
  tab = open_tab("/")
  tab.click("Mark the scene as story")
  choose_command(tab, "Restore the sample")
  tab.reload()
  expect markers(tab).last() == "Story 9:51–10:15"
}

type Upheaval = add | remove | start_over | restore | open_file | other_tab

fn go_through(tab: BrowserTab, upheaval: Upheaval) {
  match upheaval {
    :add => {
      tab.click("Add an episode")
      tab.type("Length", "1:00")
      tab.click("Add")
    }
    :remove => {
      tab.click("Edit the episode")
      tab.click("Remove episode")
    }
    :start_over => {
      choose_command(tab, "New season…")
      tab.type("Length", "1:00")
      tab.click("Start the season")
    }
    :restore => choose_command(tab, "Restore the sample")
    :open_file => open_project(tab, small_project)
    :other_tab => open_project(open_tab("/"), small_project)
  }
}

test "autoplay outlasts every change to the list of episodes, and its Undo and Redo" {
  (upheaval, is_on) = (Upheaval.all[each(0..Upheaval.all.size)], each(true, false))
  tab = open_tab("/")
  if not is_on { tab.click("Autoplay") }
  open_episode(tab, 6)
  go_through(tab, upheaval)
  for key in ["ctrl+z", "ctrl+y", "n"] {
    expect tab.is_checked("Autoplay") == is_on
    tab.press(key)
  }
}

test "a season with work in it is only replaced after a yes" {
  upheaval = [Upheaval.start_over, :restore, :open_file][each(0..3)]
  is_agreed = each(false, true)
  tab = open_tab("/")
  tab.click("Mark the scene as story")
  work = saved_text(tab)
  go_through(tab, upheaval)
  expect saved_text(tab) == work
  tab.click(if is_agreed { "Replace it" } else { "Keep it" })
  expect (saved_text(tab) != work) == is_agreed

  // What was typed for a new season is still there after a no.
  expect tab.is_visible("Start the season") == (upheaval == :start_over and not is_agreed)
}
