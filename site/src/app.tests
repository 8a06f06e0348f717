import test_tabs { css, open_tab }
import ./page { choose_command, journey, offer_log, open_episode }

with test_tabs

test "the README's example runs as shown" {
  log = """
    episode,kind,in,out,name,retells
    1,story,00:00:00:00,00:10:00:00,The wreck,
    2,story,00:00:00:00,00:10:00:00,The letter,
    3,recap,00:00:00:00,00:00:30:00,Previously,1 2
    3,titles,00:00:30:00,00:01:10:00,Main titles,
    3,story,00:01:10:00,00:09:00:00,The search,
    3,credits,00:09:00:00,00:09:30:00,Credits,
    3,story,00:09:30:00,00:09:45:00,The knock,
    3,credits,00:09:45:00,00:10:00:00,Credits,
    """
  tab = open_tab("/")
  choose_command(tab, "New season…")
  tab.type("Length", "10:00")
  tab.click("Start the season")
  offer_log(tab, log, first_frame: none)
  tab.click("Import")
  open_episode(tab, 3)
  expect journey(tab)[0] == "Skip recap & intro 0:00–1:10"
  tab.click("Third in a row")
  expect journey(tab)[0] == "Auto-skips recap & intro 0:00–1:10"
  tab.click("Export")
  expect tab.texts(css("dialog .alert")) == ["The checks found nothing wrong."]
  tab.click("WebVTT")
  tab.click("Download")
  expect tab.downloads()[0].text() == """
    WEBVTT

    00:00:00.000 --> 00:01:10.000
    Skip recap &amp; intro

    00:09:00.000 --> 00:09:30.000
    Skip credits

    00:09:45.000 --> 00:10:00.000
    Skip credits

    """
}

test "the page fits every width, with a recap in the inspector" {
  tab = open_tab("/")
  tab.press_in("Recap 0:00–0:30", "enter")
  for width in [360, 720, 1100, 1920] {
    tab.resize(width, 800)
    expect not tab.overflows_horizontally(css("html"))
  }
}

test "selecting a marker doesn't move the timeline from under the pointer" {
  tab = open_tab("/")
  for width in [1100, 1240, 1920] {
    tab.resize(width, 800)
    tab.press("escape")
    before = tab.bounding_box(css(".tracks"))
    tab.press_in("Recap 0:00–0:30", "enter")
    expect tab.bounding_box(css(".tracks")) == before
  }
}

test "random use never breaks the page" {
  set_time_limit(3m)
  open_tab("/").run_random_steps(80)
}
