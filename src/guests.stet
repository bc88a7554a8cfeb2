// The parties that have invited themselves to the Queen's table.
import ./calendar { Time, tour_days, watches_per_day }

// A party is due this many days after its letter.
pub const notice_days = 5

pub type Day = Int where 1 <= it <= tour_days

// A party goes by the title of its head, such as "Bishop". Its banquet is in sacks.
pub data Letter { day: Day, party: Text, banquet: Size }

// A letter comes as its day ends.
pub fn Letter.arrives(self) -> Time { @day * watches_per_day }
pub fn Letter.due_day(self) -> Size { @day + notice_days }

pub type Guests {
  // The letters that have come, oldest first.
  pub readonly letters: List<Letter> = [],
}

pub fn Guests.new() -> Guests { Guests {} }

pub fn Guests.receive(edit self, letters: [Letter]) { @letters.extend(letters) }
