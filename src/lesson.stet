// Workers can't change the memo while they share it. So each leaves what it finds out in its
// buffer, as lessons, and the memo learns those afterward.

import ./homes { Home, home_bytes, load_home, store_home }

// What a climb has found out: a home, or that it led into a circle. `reach` is how many folders it
// takes, from `start` up, to cover those that could be marked.
pub type Lesson = home(Home) | circle(start: Size, reach: Size)

// Returns how many folders it's about.
pub fn Lesson.folders(self) -> Size {
  match self {
    :home(_) => 1
    :circle(_, reach) => reach
  }
}

pub const lesson_bytes = home_bytes

// The last bit tells a circle from a home, which leaves it 0.
const circle_flag = u64(1) << 63

pub fn store_lesson(edit bytes: [u8], index: Size, lesson: Lesson) {
  match lesson {
    :home(home) => store_home(edit bytes, index, home)
    :circle(start, reach) => {
      edit place = bytes.chunk(index, lesson_bytes)
      place.store_le64(0, u64(start))
      place.store_le64(8, u64(reach) | circle_flag)
    }
  }
}

pub fn load_lesson(bytes: [u8], index: Size) -> Lesson {
  place = bytes.chunk(index, lesson_bytes)
  if place.load_le64(8) < circle_flag { return :home(load_home(bytes, index)) }
  :circle(Int(place.load_le64(0)), Int(place.load_le64(8) - circle_flag))
}

test "a lesson is loaded as it was stored, over any other" (earlier: Lesson, lesson: Lesson) {
  var bytes = [u8(0); 2 * lesson_bytes]
  store_lesson(edit bytes, 1, earlier)
  store_lesson(edit bytes, 1, lesson)
  expect load_lesson(bytes, 1) == lesson
}
