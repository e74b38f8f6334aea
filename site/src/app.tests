import test_tabs { css, open_tab }

test "every animal has a head and a body to draw" with test_tabs {
  tab = open_tab("/")
  for animal in Animal.all {
    expect tab.count(css(".head.{animal.name}")) == 2 and tab.count(css(".body.{animal.name}")) == 2
  }
}
