// What the scenes share for reading the page and working its controls.
import test_tabs { BrowserTab, css }
import server/scenarios { TestClient, wait }
import ./marsh { Marsh }

// ## Reading

// The first cells of each row in the screen's tables, or in just those that are `inside` a
// selector.
pub fn table_rows(tab: BrowserTab, columns: Int = 5, inside: Str = "") -> List<Text> {
  cells = tab.texts(css("{inside} tbody tr > :nth-child(-n+{columns})"))
  cells.chunks(columns).map(row => row.join(" | "))
}

// The totals above the results, each after its label.
pub fn figures(tab: BrowserTab) -> List<Text> { tab.texts(css(".stats dt, .stats dt + dd")) }

// Downloads it, and gives the lines under its headings, without their quotes.
pub fn spreadsheet_rows(tab: BrowserTab) -> List<Text> {
  tab.click("Download a spreadsheet")
  files = tab.downloads()
  files[files.size - 1].text().replace("\"", "").lines()[1..].map(line => Text(line.trim()))
}

// This looks at the page, at any open dialog, and at `boxes`, which have to be there.
pub fn expect_no_sideways_scrolling(tab: BrowserTab, boxes: [Str]) {
  expect not tab.overflows_horizontally(css("html"))
  expect tab.count(css("dialog[open]")) == 0 or not tab.overflows_horizontally(css("dialog[open]"))
  for box in boxes { expect not tab.overflows_horizontally(css(box)) }
}

// ## Reporting

pub fn form_path(marsh: Marsh) -> Text { "/counts/{marsh.id}/sightings" }

// The table has a heading with the same words as this field's label.
pub const species_field = css("#new-species")

pub fn fill_in_report(tab: BrowserTab) {
  tab.type(species_field, "Teal")
  tab.type("How many", "12")
  tab.type("Post", "Reeds")
}

pub fn type_birds(tab: BrowserTab, birds: Str, species: Str) {
  tab.type(species_field, species)
  tab.press("escape")  // The list of species covers the buttons.
  tab.type("How many", birds)
}

pub fn report_birds(tab: BrowserTab, birds: Str, species: Str) {
  type_birds(tab, birds, species)
  tab.click("Report")
}

pub fn delete_sighting(tab: BrowserTab, summary: Str) {
  tab.click("Delete {summary}")
  tab.click("Delete")
}

pub fn correct_post(tab: BrowserTab, summary: Str, post: Str) {
  tab.click("Edit {summary}")
  tab.type(css("dialog select"), post)
  tab.click("Save")
}

// A report that's in the form may be asked about first.
pub fn discard(tab: BrowserTab) {
  tab.click("Discard")
  if tab.is_visible("Discard them all") { tab.click("Discard them all") }
}

// ## Leading

pub fn count_as(tab: BrowserTab, name: Str, typed: Str) {
  tab.click(css(".row-link", text: name))
  tab.click("Count as another name")
  tab.type("Counts as", typed)
  tab.press("enter")
}

// Returns the new count's id.
pub fn repeat_by_form(person: TestClient, earlier: Marsh, date: Str) -> Text {
  tab = person.open_tab("/counts/{earlier.id}/plan")
  tab.click("Start another like this")
  tab.type("Date", date)
  tab.click("Start the count")
  id = tab.address().split('/').list()[2]
  tab.close()
  id
}

// ## Coming and going

// A longer wait would jump over the form's timer, and leave its clock up to a second behind.
pub fn wait_minutes(minutes: Int) {
  for _ in 0..minutes { wait(1m) }
}

pub type Way = by_results | by_results_and_back | by_link_and_back | by_reload | by_closing_the_tab

// Returns the tab that they come back in, which is a new one if they closed theirs.
pub fn leave_and_return(person: TestClient, tab: BrowserTab, minutes: Int, way: Way) -> BrowserTab {
  (path, sections) = (tab.address(), tab.texts(css("[role=tab][aria-selected=true]")))
  match way {
    :by_results | :by_results_and_back => tab.click("Results")
    :by_link_and_back => tab.click("Your account")
    :by_reload => {}
    :by_closing_the_tab => tab.close()
  }

  wait_minutes(minutes)
  match way {
    :by_results => tab.click(sections[0])
    :by_results_and_back | :by_link_and_back => tab.back()
    :by_reload => tab.reload()
    :by_closing_the_tab => return person.open_tab(path)
  }

  tab
}
