// README.md's first flight runs as it's shown there.
import test_tabs { css }
import ./player { blow, draw_stem, open_game, shared_address, sum }

with test_tabs

const link = "/?sky=dawn&greeting=HI&cloud=x23-7c5t7866746f706o6s716n7b6j7k6g7t6d86698g668p62935v9c5s9m5o9v5na95laj5kat5jb75hbg5gbq5fc45eca"

test "the README's first flight gives its link, which shows what the README says" {
  tab = open_game()
  draw_stem(tab)
  blow(tab)
  expect sum(tab) == "10 of 41 dots − 0 stray puffs = 10" and shared_address(tab) == link
  tab.visit(link)
  expect tab.texts(css("dialog h2")) == ["Someone wrote this in the wind for you"]
  expect tab.is_visible("They scored 10 of 41.")
}
