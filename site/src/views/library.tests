import test_tabs { css, open_tab }

with test_tabs

test "a first visit shows samples that say they're invented" {
  tab = open_tab("/")
  expect tab.texts(css(".card h2")) == ["He kapu tī", "I te māra", "Te pahi ki te taaone"]
  expect tab.count(css(".card .badge", text: "Invented sample")) == 3
}

// The bus has 11 + 7 + 12 + 7 + 11 + 4 + 9 = 61 words, and its last two lines are withdrawn.
test "a card shows how much is agreed for each use, and where" {
  tab = open_tab("/")
  bus = ".card:nth-child(3)"
  expect tab.texts(css("{bus} small")) == ["61 words · Double vowels"]
  expect tab.texts(css("{bus} .share")) == ["78% agreed", "78% agreed", "78% agreed", "0% agreed"]

  publication = "{bus} .coverage:last-child .strand"
  expect tab.attribute(css("{publication} > :first-child"), "data-consent") == "silent"
  expect tab.attribute(css("{publication} > :last-child"), "data-consent") == "withdrawn"
  expect tab.attribute(css("{publication} > :last-child"), "style") == "flex-grow: 13;"
}
