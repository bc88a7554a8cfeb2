// The parties that have invited themselves to the Queen's table.
import ./calendar { Time, tour_days, watches_per_day }

// A party is due this many days after its letter.
pub const notice_days = 5

pub type Day = Int where 1 <= it <= tour_days

// A party goes by the title of its head, such as "Bishop". Its banquet is in sacks.
pub data Letter { day: Day, party: Text, banquet: Size }

// A letter comes as its day ends.
pub fn Letter.arrives(self) -> Time { @day * watches_per_day }
pub fn Letter.due_day(self) -> Size { @day + notice_days }

pub type Guests {
  // The letters that have come, oldest first.
  pub readonly letters: List<Letter> = [],
  // How many of their parties have joined the court, to be fed or snubbed.
  pub readonly joined: Size = 0,
}
  claim @joined <= @letters.size

  // Parties join one at a time, in the order that they wrote, and none joins twice.
  claim every method {
    (old @letters).is_prefix_of(@letters) and old @joined <= @joined <= old @joined + 1
  }

pub fn Guests.new() -> Guests { Guests {} }

pub fn Guests.receive(edit self, letters: [Letter]) { @letters.extend(letters) }

pub fn Guests.expected(self) -> [Letter] { @letters[@joined..] }

// Returns the party that joins a mark, if the court moves in during the watch that ends at `time`.
pub fn Guests.join(edit self, time: Time) -> Letter? {
  letter = try @letters.get(@joined)
  if time <= (letter.due_day() - 1) * watches_per_day { return none }
  @joined += 1
  letter
}

test "a party joins from the first watch of its due day, and only once" {
  letter = Letter { day: 9, party: "Bishop", banquet: 8 }
  var guests = Guests.new()
  guests.receive([letter])
  expect guests.join(13 * 3) is none and guests.expected() == [letter]
  expect guests.join(13 * 3 + 1) == letter
  expect guests.join(13 * 3 + 2) is none and guests.expected() == []
}
