// The example in README.md, step by step.
import test_tabs { BrowserTab, open_tab }
import server/scenarios { becomes_true, wait }
import ./account { join_by_form }
import ./helpers/screens { figures, report_birds, table_rows }
import ./main { play }

fn report_teal(tab: BrowserTab, birds: Str, post: Str, time: Str) {
  tab.type("Post", post)
  tab.type("Time", time)
  report_birds(tab, birds, "Teal")
}

test "the README's example gives its answer, during the count's hours or after them"
    with scenarios, test_tabs {
  set_time_limit(2m)
  play(() => {
    wait(each(0h, 5h))
    ann = open_tab("/")
    join_by_form(ann, "ann")
    ann.click("Start a count")
    ann.type("Name of the count", "Mill Marsh")
    ann.type("Post 1", "Hide")
    ann.type("Post 2", "Reeds")
    ann.click("Add a post")
    ann.type("Post 3", "Dam")
    ann.type("Travel time in minutes", "5")
    ann.click("Start the count")

    ann.click("Copy the link")
    invitation = ann.copied()?.cut_text("/join/").1 else panic("the link was copied")
    bo = open_tab("/join/{invitation}", browser: "private")
    join_by_form(bo, "bo")
    bo.click("Join the count")

    ann.click("Sightings")
    report_teal(ann, "30", "Hide", "08:00")
    report_teal(bo, "12", "Reeds", "08:02")
    report_teal(bo, "30", "Dam", "08:20")

    ann.click("Results")
    expect figures(ann) == ["At least", "42", "Raw total", "72", "Species", "1", "Sightings", "3"]
    expect table_rows(ann, columns: 4) == ["Teal | 42 | 72 | 07:58–08:02"]

    ann.click("Close the count")
    ann.click("Close it")
    expect becomes_true(
      15s,
      () => [ann, bo].all(tab => tab.is_visible("Closed. These results are final.")),
    )
  })
}
