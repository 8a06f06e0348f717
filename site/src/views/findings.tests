import test_tabs { BrowserTab, css, open_tab, wait }
import ../page {
  current_episode, enter, journey, markers, offer_log, offered, open_episode, open_season, position,
  saved_text, standings, totals,
}
import ../rules/episode { Scene }
import ../rules/frames { Span, seconds }
import ../rules/helpers { Plan, logged, season_of, timed }
import ../rules/season { Season }

with test_tabs

fn explanations(tab: BrowserTab) -> List<Text> { tab.texts(css(".explanation")) }

test "a hidden scene is found, shown and rescued" {
  tab = open_tab("/")
  expect explanations(tab)
    == ["A skip jumps over 24 s of “Someone rings the bell”, which nobody has marked as story."]
  tab.click("9:51")
  expect tab.is_visible("She came, then.")
    and offered(tab) == ["Watch credits", "Next episode in 8"]
  tab.click("Mark the scene as story")
  expect offered(tab) == [] and totals(tab) == ["8:28", "2:12", "None"] and standings(tab)[2] == "✓"
  expect tab.is_visible("No story is lost, and every button earns its place.")
  expect explanations(tab) == ["Every viewer gets the 24 s of story inside the credits."]
}

test "every kind of finding is listed at once, worst first, and a note isn't counted" {
  scenes = [
    logged(:recap, "0:00", "0:30", retells: [1, 2]),
    logged(:recap, "0:30", "1:00", retells: [2]),
    logged(:story, "1:00", "9:00"),
    logged(:credits, "9:00", "10:00"),
  ]
  marked = [
    timed(:recap, "0:00", "0:30", covers: [1]),
    timed(:titles, "0:30", "1:05"),
    timed(:credits, "9:00", "9:59"),
    timed(:story, "9:20", "9:40"),
  ]
  tab = open_season(season_of([Plan {}, Plan {}, Plan { markers: marked, scenes }]))
  open_episode(tab, 3)
  expect tab.texts(css(".here .heading")) == [
    "Lost story 1:00",
    "Unmarked recap 0:30",
    "Incomplete recap 0:00",
    "Useless button 9:59",
    "Note 9:20",
  ]
  expect standings(tab)[2] == "4"
}

test "a problem in another episode is a click away" {
  tab = open_tab("/")
  expect tab.texts(css(".elsewhere li")) == [
    "Useless button Episode 4, 0:29",
    "Lost story Episode 6, 1:29",
    "Useless button Episode 6, 12:28",
  ]
  tab.click("Episode 4, 0:29")
  expect current_episode(tab) == "Slack Water" and position(tab) == "00:29:14"
  expect tab.texts(css(".ruler span")).first() == "0:26"
  expect explanations(tab)[0]
    == "A gap of 10 frames splits one skip into two, so viewers have to press twice."
  tab.click("Close the gap")
  expect journey(tab)[0] == "Skip recap & intro 0:00–1:12"
}

test "a double click mends one thing" {
  tab = open_tab("/")
  open_episode(tab, 6)
  tab.double_click("Mark the scene as story")
  expect markers(tab)[2..] == ["Credits 11:30–12:28", "Story 0:48–1:38"]
  tab.click("Extend it to the end")
  expect journey(tab)
    == ["Skip recap 0:00–0:48", "Skip intro 1:38–2:20", "Skip credits 11:30–12:30"]
  tab.click(css(".journey li:last-child button"))
  tab.click("Skip credits")
  expect tab.is_visible("End of the season")
}

test "an episode with no markers isn't called clean" {
  tab = open_tab("/")
  open_episode(tab, 5)
  expect tab.texts(css(".verdict"))
    == ["No markers yet. Draw some, or copy them from another episode."]
  tab.click("Add recap at the playhead")
  tab.click("Cover every earlier episode")
  expect tab.texts(css(".covers [aria-pressed=true]")) == ["1", "2", "3", "4"]
}

test "the preview flags the very frames that are lost, and the skip that loses them" {
  tab = open_tab("/")
  expect tab.texts(css(".journey li:last-child em"))
    == ["Jumps over 24 s of “Someone rings the bell”."]
  expect tab.count(css(".journey em")) == 1
  tab.click("9:51")
  expect tab.is_visible("Anyone who skips misses this")
  tab.click("Back one frame")
  expect not tab.is_visible("Anyone who skips misses this")
}

test "a logged recap that's only marked as titles is found, and can be marked" {
  tab = open_tab("/")
  open_episode(tab, 2)
  tab.click("3rd+")
  tab.press_in("Recap 0:00–0:30", "enter")
  tab.type("Kind", "Titles")
  expect journey(tab)[0] == "Auto-skips intro 0:00–1:12"
  expect standings(tab)[1] == "1" and tab.count(css(".verdict")) == 0
  expect explanations(tab) == [
    "A skip takes in 30 s of “Recap of episode 1” with no recap marker, so it doesn't ask what the viewer has seen.",
  ]
  tab.click("Mark it as a recap")
  expect journey(tab)[0] == "Skip intro & recap 0:00–1:12" and standings(tab)[1] == "✓"
}

test "a recap that no longer covers all that it retells is found, warned of and mended" {
  tab = open_tab("/")
  tab.click("Recap 0:00–0:30")
  tab.click("Covers episode 1")
  expect tab.texts(css(".here b")) == ["Lost story", "Incomplete recap"]
    and standings(tab)[2] == "2"
  expect explanations(tab)[1]
    == "The log says that this recap also retells episode 1, which its marker doesn't cover."
  tab.click("Export")
  expect tab.texts(css("dialog .alert"))[1]
    == "Viewers may miss what they haven't seen, because of an incomplete recap in episode 3."
  tab.click("Close")
  tab.click("Cover what the log says")
  expect tab.texts(css(".covers [aria-pressed=true]")) == ["1", "2"] and standings(tab)[2] == "1"
}

test "a skip that lands on the cut between two parts of a recap is useless" {
  tab = open_tab("/")
  open_episode(tab, 5)
  tab.click("Add recap at the playhead")
  expect markers(tab) == ["Recap 0:00–0:15"] and standings(tab)[4] == "1"
  expect explanations(tab)[0] == "This skip lands with 15 s of the recap still to go."
}

test "a skip over frames that the log doesn't reach isn't said to lose nothing" {
  tab = open_tab("/")
  open_episode(tab, 1)
  tab.click("Edit the episode")
  tab.type("Length", "12:00")
  tab.click("Save")
  expect totals(tab)[2] == "None"
  tab.press_in("Credits 9:40–10:40", "enter")
  enter(tab, "Out", "12:00")
  expect totals(tab)[2] == "Unknown"
  expect tab.texts(css(".verdict"))
    == ["No useless buttons. Where there's no scene log, only story that you mark is safe."]
}

test "a click on a fix doesn't make another one, which a half-entered time has put in its place" {
  tab = open_tab("/")
  tab.click("Titles 0:30–1:12")
  tab.type("Out", "1:20")
  tab.point_at(css(".mend"), 10.0, 10.0)
  tab.pointer_down()
  tab.pointer_up()
  expect markers(tab) == ["Recap 0:00–0:30", "Titles 0:30–1:20", "Credits 9:16–10:40"]
}

test "a logged scene with a blank name is called an unnamed scene" {
  tab = open_season(season_of([Plan {}, Plan {}]))
  offer_log(
    tab,
    "episode,kind,in,out,name\n1,titles,10:00:00:00,10:00:40:00,\n1,story,10:00:40:00,10:10:00:00,",
  )
  tab.click("Import")
  tab.click("Export")
  expect tab.texts(css("dialog .alert")) == ["There are no markers in episode 2."]
  tab.click("Close")

  open_episode(tab, 1)
  tab.press_in("Story 0:40–10:00", "enter")
  tab.press("delete")
  tab.press_in("Titles 0:00–0:40", "enter")
  enter(tab, "Out", "00:50:00")
  expect explanations(tab)
    == ["A skip jumps over 10 s of an unnamed scene, which nobody has marked as story."]
  expect tab.texts(css(".journey em")) == ["Jumps over 10 s of an unnamed scene."]
}

test "so is an unmarked recap whose name, from a project file, is only spaces" {
  recap = Scene { kind: :recap, span: Span { start: 0, end: seconds(10) }, name: " \u{a0}" }
  tab = open_season(Season("Show", "One", seconds(10), scenes: [recap]))
  tab.click("Add titles at the playhead")
  expect explanations(tab) == [
    "A skip takes in 10 s of an unnamed scene with no recap marker, so it doesn't ask what the viewer has seen.",
  ]
}

type Interruption = key | other_tab | playing_on

test "whatever replaces a finding while its fix is held down, letting go changes nothing" {
  interruption = Interruption.all[each(0..Interruption.all.size)]
  tab = open_tab("/")
  tab.set_frame_rate(4)
  tab.click("9:51")
  if interruption == :playing_on { tab.click("Play") }
  tab.point_at(css(".mend"), 10.0, 10.0)
  tab.pointer_down()
  match interruption {
    :key => tab.press("n")
    :playing_on => wait(9s)
    :other_tab => {
      other = open_tab("/")
      other.press_in("Titles 0:30–1:12", "enter")
      other.click("Out a frame later")
    }
  }

  before = saved_text(tab)
  expect not explanations(tab)[0].contains("Someone rings the bell")
  tab.pointer_up()
  expect saved_text(tab) == before
}
