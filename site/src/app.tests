import test_tabs { open_tab }

with test_tabs

test "an unknown address leads back to the transcripts" {
  tab = open_tab("/nowhere")
  tab.click("Go to the transcripts")
  expect tab.is_visible("He kapu tī")
}
