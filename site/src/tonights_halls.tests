// Picking up a hall that was built this evening. The numbered cases are the ticket's.
import test_tabs { BrowserTab, css, open_tab }
import ./rules/grid { all_cells }
import ./steps { close_the_loop }

with test_tabs

fn cells_with(tab: BrowserTab, attribute: Str) -> List<Text> {
  names = all_cells().map(cell => cell.name())
  names.filter(name => tab.count(css("[{attribute}={name}]")) > 0)
}

fn marked(tab: BrowserTab) -> List<Text> { cells_with(tab, "data-scaffolding") }

test "tonight's halls wear scaffolding, until the dungeon opens" {
  tab = open_tab("/")
  expect marked(tab).is_empty()
  close_the_loop(tab)
  tab.reload()
  expect marked(tab) == ["D3", "E3"]
  expect tab.attribute(css("[data-scaffolding=D3]"), "transform") == "translate(390.0 312.0)"
  tab.click("Open the dungeon")
  expect marked(tab).is_empty()
  tab.click("Skip")
  tab.click("Build for Tuesday")
  expect marked(tab).is_empty()
}
