// The plan that most tests use, and the limits on a plan.

pub const hide = 1
pub const reeds = 2
pub const dam = 3

pub fn marsh_plan() -> Plan {
  Plan {
    title: "Mill Marsh",
    date: time.Date { year: 2027, month: 3, day: 1 },
    starts: at("07:00"),
    ends: at("10:00"),
    travel_minutes: 5,
    posts: [
      Post { id: hide, name: "Hide" },
      Post { id: reeds, name: "Reeds" },
      Post { id: dam, name: "Dam" },
    ],
  }
}

pub fn at(label: Str) -> ClockTime { time.TimeOfDay.parse(label) else panic("that isn't a time") }

test "posts need different ids as well as different names" {
  expect are_loosely_distinct(marsh_plan().posts)
  expect not are_loosely_distinct([Post { id: 1, name: "Hide" }, Post { id: 1, name: "Dam" }])
  expect not are_loosely_distinct([
    Post { id: 1, name: "Reed bed" },
    Post { id: 2, name: "reedbed" },
  ])
}
