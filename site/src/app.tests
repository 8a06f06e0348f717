import test_tabs { css, open_tab }

with test_tabs

test "the page fits every width, with a recap in the inspector" {
  tab = open_tab("/")
  tab.press_in("Recap 0:00–0:30", "enter")
  for width in [360, 720, 1100, 1920] {
    tab.resize(width, 800)
    expect not tab.overflows_horizontally(css("html"))
  }
}

test "selecting a marker doesn't move the timeline from under the pointer" {
  tab = open_tab("/")
  for width in [1100, 1240, 1920] {
    tab.resize(width, 800)
    tab.press("escape")
    before = tab.bounding_box(css(".tracks"))
    tab.press_in("Recap 0:00–0:30", "enter")
    expect tab.bounding_box(css(".tracks")) == before
  }
}

test "random use never breaks the page" {
  set_time_limit(3m)
  open_tab("/").run_random_steps(80)
}
