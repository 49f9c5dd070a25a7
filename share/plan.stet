// What a leader decides about a count. A form shows the message that follows each `where`.
import time
import ./clock { ClockTime, Minute }
import ./names

pub const max_posts = 30
const max_post_letters = 40

pub type Title = Text
  where not it.is_blank() and it.char_count() <= 80, "Name the count, in up to 80 characters."

pub type PostName = Text
  where names.is_loosely_valid(it, max_post_letters), "Name the post, in up to 40 characters."

pub type TravelMinutes = Int where 1 <= it <= 120, "Enter from 1 to 120 minutes."

// A post keeps its id when it's renamed, so its sightings stay with it.
pub data Post { key id: Int, name: PostName }

pub data Plan {
  title: Title,
  date: time.Date,
  starts: ClockTime,
  ends: ClockTime,

  // The fewest minutes that a bird needs to move between any two posts.
  travel_minutes: TravelMinutes,
  posts: List<Post>,
}
  where clock.minute_of(starts) < clock.minute_of(ends), "The count has to end after it starts.",
    1 <= posts.size <= max_posts, "List from 1 to 30 posts.",
    are_loosely_distinct(posts), "Give each post a name of its own."

// One place that's listed twice would have its birds counted twice. Saved plans are only held to
// this, so that those that an earlier release accepted can still be read.
fn are_loosely_distinct(posts: [Post]) -> Bool {
  Set.of(posts.map(post => post.id)).size == posts.size
    and Set.of(posts.map(post => names.rough_key(post.name))).size == posts.size
}

// The server asks this too of each new plan, for the names that only `names.key` finds blank, too
// long or alike.
pub fn Plan.has_strictly_distinct_posts(self) -> Bool {
  @posts.all(post => names.is_strictly_valid(post.name, max_post_letters))
    and Set.of(@posts.map(post => names.key(post.name))).size == @posts.size
}

pub fn Plan.first_minute(self) -> Minute { clock.minute_of(@starts) }
pub fn Plan.last_minute(self) -> Minute { clock.minute_of(@ends) }
pub fn Plan.hours(self) -> Text { clock.span_label(@first_minute(), @last_minute()) }
pub fn Plan.has_post(self, id: Int) -> Bool { @posts.any(post => post.id == id) }

pub fn Plan.has_post_named(self, key: Str) -> Bool {
  @posts.any(post => names.key(post.name) == key)
}

pub fn Plan.has_time(self, clock_time: ClockTime) -> Bool {
  @first_minute() <= clock.minute_of(clock_time) <= @last_minute()
}

pub fn Plan.post_name(self, id: Int) -> Text {
  @posts.first_where(post => post.id == id)?.name else panic("a sighting's post can't be removed")
}
