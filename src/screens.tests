// Opening a screen in a scene, and reading it back.
import test_tabs { BrowserTab, css, open_blank_tab }
import server/scenarios { TestClient }
import ./cast { sign_in_by_form }

// A tab on a device whose clock shows this zone's time.
pub fn tab_in(zone: Str, name: Str, address: Str) -> BrowserTab {
  tab = open_blank_tab(browser: zone)
  tab.set_time_zone(zone)
  tab.visit(address)
  sign_in_by_form(tab, name, "a-password")
  tab
}

pub fn texts_at(reader: TestClient, address: Str, selector: Str) -> List<Text> {
  tab = reader.open_tab(address)
  texts = tab.texts(css(selector))
  tab.close()
  texts
}

// The red count, and each group with its loose ends, on a screen that has just been opened.
pub fn listing(reader: TestClient, address: Str) -> List<Text> {
  texts_at(reader, address, "nav .badge, .group h2, .group h3, .group h4")
}

// Each row's worker and who accepted on Shifts, oldest first.
pub fn logged_shifts(reader: TestClient) -> List<Text> {
  cells = texts_at(reader, "/shifts", "tbody td")
  cells.chunks(7).map(row => "{row[1]} to {row[2]}").reversed()
}
