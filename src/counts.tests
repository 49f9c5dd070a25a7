import test_tabs { BrowserTab, css }
import server/scenarios
import ./account { joined }
import ./main { play }
import ./watchers { start_marsh }

fn fill_in_plan(tab: BrowserTab) {
  tab.click("Start a count")
  tab.type("Name of the count", "Mill Marsh")
  tab.type("Post 1", "Hide")
  tab.type("Post 2", "Reeds")
  tab.type("Travel time in minutes", "5")
}

test "someone starts a count, and finds it in their list" with scenarios, test_tabs {
  play(() => {
    ann = joined("ann")
    tab = ann.open_tab("/")
    expect tab.is_visible("You aren't on a count yet")
    fill_in_plan(tab)
    tab.click("Add a post")
    tab.type("Post 3", "Dam")
    tab.click("Remove post 2")
    tab.click("Start the count")

    tab.visit("/")
    expect tab.texts(css(".count-card h3")) == ["Mill Marsh"]
    saved = copy ann.send(Server.counts.mine())[0].plan
    expect saved.posts.map(post => Text(post.name)) == ["Hide", "Dam"] and saved.travel_minutes == 5
  })
}

test "a plan that makes no sense is explained, and isn't saved" with scenarios, test_tabs {
  play(() => {
    (field, typed, message) = each(
      ("Post 2", "hide ", "Give each post a name of its own."),
      ("Post 2", " ", "Name the post, in up to 40 characters."),
      ("Ends", "07:00", "The count has to end after it starts."),
      ("Travel time in minutes", "0", "Enter from 1 to 120 minutes."),
    )
    ann = joined("ann")
    tab = ann.open_tab("/")
    fill_in_plan(tab)
    tab.type(field, typed)
    tab.click("Start the count")
    expect tab.has_text(css("form"), message)
    expect ann.send(Server.counts.mine()).is_empty()
  })
}

test "the leader changes the plan, and a watcher can only read it" with scenarios, test_tabs {
  play(() => {
    marsh = start_marsh()
    ann = marsh.ann.open_tab("/counts/{marsh.id}/plan")
    ann.type("Post 3", "Sluice")
    ann.type("Travel time in minutes", "8")
    ann.click("Save the plan")

    bo = marsh.bo.open_tab("/counts/{marsh.id}/plan")
    expect bo.texts(css(".posts li")) == ["Hide", "Reeds", "Sluice"]
    expect bo.texts(css(".facts li"))
      == ["Mar 1, 2027, 07:00–10:00", "3 posts, 8 min of travel", "Led by ann"]
    expect not bo.is_visible("Save the plan")
  })
}
