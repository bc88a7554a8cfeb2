// The wording that several parts of the screen share, and the sentences of the chronicle.
import ./calendar { Time }
import ./game
import ./guests { Letter }
import ./kingdom { BarnId, Kingdom, door_of, town_of }
import ./outlook { Forecast }
import ./verdict
import ./world { Event }

pub const barn_names = ["tithe barn", "mill", "inn"]

pub fn sacks(count: Int) -> Text { count.with_noun("sack", "sacks") }
pub fn nights(count: Int) -> Text { count.with_noun("night", "nights") }
pub fn crowns(count: Int) -> Text { count.with_noun("crown", "crowns") }
pub fn watches(count: Int) -> Text { count.with_noun("watch", "watches") }

// Returns the day of something that happened as time reached `at`, and so in the watch before.
pub fn day_ending(at: Time) -> Size { calendar.day_of(at - 1) }

pub fn barn_title(realm: Kingdom, barn: BarnId) -> Text {
  "{realm.towns[town_of(barn)].name}'s {barn_names[door_of(barn)]}"
}

pub fn banquet(letter: Letter) -> Text { "{letter.party}'s banquet of {letter.banquet}" }

// What will become of a party that no mark takes.
pub fn unplaced(plan: Forecast, letter: Letter) -> Text {
  fate = if plan.lasts_until_winter() { "won't come before winter" } else { "has no mark yet" }
  "is due on day {letter.due_day()}, and {fate}"
}

pub fn describe(realm: Kingdom, event: Event) -> Text {
  sentence = match event {
    :warned(town, about) =>
      "{realm.towns[town].name} hears of {realm.towns[about].name}, and starts digging."
    :moved_in(mark, found, 0) =>
      "The court descends on {barn_title(realm, mark.barn)}, and takes {sacks(found)}."
    :moved_in(mark, _, shortfall) =>
      "{barn_title(realm, mark.barn)} is {sacks(shortfall)} short of your tally."
    :saw_sight(_, sight) =>
      "The Queen adores {sight.title}, and tips you {crowns(game.sight_reward)}."
    :wagons_ran_out => "The wagons are bare at dinner time."
    :foraged(haul) => "Foragers strip {barn_title(realm, haul.barn)} of {sacks(haul.sacks)}."
    :feasted(eaten) => "The wagons can't take it all, so a farewell feast eats {sacks(eaten)}."
    :went_hungry => "The Queen goes to bed hungry."
    :slept_unlodged => "With no mark to go to, the Queen sulks in a tent."
    :wrote(letter) => "A letter! The {letter.party} is due on day {letter.due_day()}, "
      + "for a banquet of {sacks(letter.banquet)}."
    :banqueted(letter) => "The {letter.party} enjoys a banquet of {sacks(letter.banquet)}, "
      + "and tips you {crowns(game.banquet_reward)}."
    :snubbed(letter) => "The {letter.party} is snubbed, and leaves with no banquet."
  }

  match verdict.favor_change(event) {
    0 => sentence
    change => "{sentence} {if change > 0 { "+" } else { "" }}{change}♥"
  }
}
