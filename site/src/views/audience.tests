import test_tabs { BrowserTab, css, open_tab, wait }
import ../page { current_episode, journey, offered, open_episode, position, totals }

with test_tabs

fn first_reason(tab: BrowserTab) -> Text { tab.texts(css(".journey small"))[0] }

fn pressed(tab: BrowserTab) -> List<Text> { tab.texts(css(".audience [aria-pressed=true]")) }

test "a newcomer's skips are listed, with what they'd watch and lose" {
  tab = open_tab("/")
  expect journey(tab) == ["Skip recap & intro 0:00–1:12", "Next episode 9:16–10:40"]
  expect tab.texts(css(".journey small"))
    == ["A button, since they haven't seen episodes 1 and 2.", "It starts by itself after 8 s."]
  expect totals(tab) == ["8:04", "2:36", "24 s"]
  open_episode(tab, 4)
  expect totals(tab) == ["8:59", "2:11", "None"]
  open_episode(tab, 5)
  expect journey(tab) == [] and totals(tab) == ["10:53", "0:00", "None"]
  expect tab.is_visible("No skips here, so they watch every frame.")
}

test "someone on a third episode in a row is taken past the recap and the titles" {
  tab = open_tab("/")
  tab.click("Third in a row")
  expect pressed(tab) == ["Third in a row", "1", "2", "3rd+"]
  expect offered(tab) == ["Skips automatically"]
    and journey(tab)[0] == "Auto-skips recap & intro 0:00–1:12"
  tab.click("Play")
  wait(500ms)
  expect position(tab).starts_with("01:12:") and tab.is_visible("Skipped recap & intro, 1 min 12 s")
}

test "a late starter is shown the recap of an episode that they missed" {
  tab = open_tab("/")
  tab.click("Late starter")
  open_episode(tab, 4)
  expect pressed(tab) == ["Late starter", "2", "3", "3rd+"]
  expect first_reason(tab) == "A button, since they haven't seen episode 1."
  tab.click("Play")
  wait(1500ms)
  expect position(tab).starts_with("00:01:") and offered(tab) == ["Skip recap"]
  tab.click("Has seen episode 1")
  wait(200ms)
  expect position(tab).starts_with("00:29:") and pressed(tab) == ["1", "2", "3", "3rd+"]
}

test "each other reason for a button is given" {
  tab = open_tab("/")
  tab.click("Weekly regular")
  expect first_reason(tab) == "A button, since it takes 3 in a row to auto-skip."
  tab.click("3rd+")
  expect first_reason(tab) == "They're on a roll, and have seen all that it covers."
  tab.click("Autoplay")
  expect first_reason(tab) == "A button, since autoplay is off."
  open_episode(tab, 4)
  expect not tab.is_checked("Autoplay")
  tab.click("Autoplay")
  expect tab.texts(css(".journey small"))[2] == "A button, since credits always ask."
}

test "playing on adds to the viewer's history" {
  tab = open_tab("/")
  tab.click(css(".journey li:last-child button"))
  tab.click("Next episode in 8")
  expect current_episode(tab) == "Slack Water" and pressed(tab) == ["3", "2nd"]
}

test "resuming in the credits keeps an episode open only while marked story is to come" {
  tab = open_tab("/")
  tab.click("Third in a row")
  open_episode(tab, 4)
  tab.click(css(".journey li:nth-child(3) button"))
  tab.click("Leave and resume")
  expect tab.is_visible("Back the next day, at 9:45") and pressed(tab) == ["1", "2", "3", "1st"]
  tab.click(css(".journey li:nth-child(4) button"))
  tab.click("Leave and resume")
  expect tab.is_visible("Episode 4 counts as finished, so on to 5")
  expect current_episode(tab) == "The Other Light" and position(tab) == "00:00:00"
}
