import test_tabs { css, open_tab }

with test_tabs

test "an unknown address leads back to the transcripts" {
  tab = open_tab("/nowhere")
  tab.click("Go to the transcripts")
  expect tab.is_visible("He kapu tī")
}

test "no screen is wider than a phone" {
  tab = open_tab("/handouts/2")
  tab.resize(360, 740)
  tab.click("Start a draft from this")
  for address in [
    "/", "/paste", "/transcripts/1?start=67&end=69", "/phrases", "/draft", "/handouts",
    "/handouts/3",
  ] {
    tab.visit(address)
    expect not tab.overflows_horizontally(css("html"))
  }
}

test "clicking and typing at random breaks nothing" {
  set_time_limit(120s)
  for address in [
    "/", "/transcripts/1?start=44&end=70", "/transcripts/3?start=40&end=55", "/handouts/2",
  ] {
    tab = open_tab(address)
    tab.run_random_steps(60)
    tab.close()
  }
}
