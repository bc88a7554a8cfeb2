// The pages that begin and end a tour.
import extra/term_ui as ui
import extra/tui { Run, Style }
import ./calendar
import ./game { Game }
import ./guests
import ./palette
import ./purveyance { ration, wagon_room }
import ./verdict { Outcome }
import ./words

pub fn briefing() {
  ui.text(
    "Four hundred courtiers are touring for {calendar.tour_days} days, and eat {ration} sacks a night. "
      + "Ride ahead, and chalk the doors where they'll stay. "
      + "Keep the Queen's favor until winter, and leave every town enough to live on.",
    palette.strong,
  )

  ui.label("")
  point(
    "The court",
    palette.royal,
    "follows your marks in order, and takes all that's behind each door. "
      + "Up to {wagon_room} spare sacks go with it, for nights on the road.",
  )
  point(
    "Foragers",
    palette.bad,
    "strip the nearest barns if a mark or the wagons fall short. "
      + "That costs favor, and so does a night with no mark.",
  )
  point(
    "Word",
    palette.warning,
    "of each emptied barn runs two or three towns along the market roads, "
      + "but never down a lane. Towns that hear it hide their grain.",
  )
  point(
    "Reeves",
    palette.gold,
    "can be paid to guard your marks, dig up a pit, sell you grain or, "
      + "once word has come, bury the barns. Fear doubles their prices.",
  )
  point(
    "Guests",
    palette.good,
    "write {guests.notice_days} days ahead, and join the first mark reached once they're due. "
      + "If that door holds their banquet on top of its tally, you gain favor and crowns. "
      + "If not, the snub costs favor.",
  )
  legend([
    ("@", palette.rider, "you"),
    ("♛", palette.royal, "the court"),
    ("1", palette.royal, "its next mark"),
    ("!", palette.warning, "word"),
    ("★", palette.gold, "lodge her here for favor"),
  ])
  legend([
    ("⠤⠤⠤", palette.market_road, "market road"),
    ("⠄⠄⠄", palette.lane, "lane"),
    ("⌂", palette.warning, "warned town"),
    ("⌂", palette.bad, "town short for winter"),
  ])
  ui.label(
    "A day has three watches. Pick a town by arrows, hjkl or its capital letter.",
    palette.faint,
  )
  ui.text(
    "Press p for your plan, c for the chronicle, and w to wait until a letter comes, "
      + "the court moves in or favor is lost. The map needs color.",
    palette.faint,
  )
}

fn point(subject: Str, style: Style, rest: Str) {
  ui.row(() => {
    ui.label(subject, style, width: :fixed(10))
    ui.text(rest, palette.plain, width: :fill)
  })
}

fn legend(entries: [(Str, Style, Str)]) {
  var runs = List<Run>()
  for (symbol, style, meaning) in entries {
    runs.push(Run { text: symbol, style })
    runs.push(Run { text: " {meaning}   ", style: palette.faint })
  }

  ui.styled_text(runs, wraps: false)
}

pub table title(outcome: Outcome) -> Str {
  :dismissed     => "Dismissed"
  :hungry_winter => "A hungry winter"
  :all_fed       => "Bread until spring"
}

fn story(outcome: Outcome) -> Text {
  match outcome {
    :dismissed => "The Queen has had enough. "
      + "Your chalk is snapped in two before the whole court, and you walk home."
    :hungry_winter => "The court rolls home, fat and happy. "
      + "Behind it the snow falls on empty barns, and your name is a curse."
    :all_fed => "The court rolls home, fat and happy, and every oven stays lit. "
      + "Nobody will ever know how close it was."
  }
}

pub fn reckoning(tour: Game, outcome: Outcome) {
  ui.text(story(outcome), if outcome is :all_fed { palette.good } else { palette.bad })
  ui.label("")
  hungry = verdict.hungry_towns(tour.world).map(town => {
    "{tour.world.kingdom.towns[town].name} {verdict.winter_shortage(tour.world, town)}"
  })

  if hungry.is_empty() {
    ui.label("Every town has enough for winter.", palette.plain)
  } else {
    ui.text("Sacks short for winter: {hungry.join(", ")}.", palette.warning)
  }

  grain = tour.world.grain
  ui.label("")
  ui.text(
    "Of {grain.harvested} sacks, {grain.stored.sum()} are stored, {grain.hidden.sum()} hidden, "
      + "{grain.on_wagons + grain.on_mules} carried and {grain.eaten} eaten.",
    palette.plain,
  )

  banquets = tour.chronicle.count(entry => entry.event is :banqueted(_))
  snubs = tour.chronicle.count(entry => entry.event is :snubbed(_))
  ui.label(
    "The Queen's guests had {banquets.with_noun("banquet", "banquets")} "
      + "and {snubs.with_noun("snub", "snubs")}.",
    palette.plain,
  )

  if outcome is :all_fed {
    ui.label("")
    ui.text(
      "With {tour.favor}♥ and {words.crowns(tour.crowns)}, you score {score(tour)}. "
        + "She names you {honor(score(tour))}.",
      palette.gold,
    )
  }
}

fn score(tour: Game) -> Size {
  claim result - tour.crowns == 10 * tour.favor

  10 * tour.favor + tour.crowns
}

table honor(points: Size) -> Str {
  0..=59    => "Yeoman of the Chalk"
  60..=99   => "Gentleman Harbinger"
  100..=129 => "Knight Harbinger"
  else      => "Lord Steward of the Household"
}

test honor {
  59  => "Yeoman of the Chalk"
  60  => "Gentleman Harbinger"
  99  => "Gentleman Harbinger"
  100 => "Knight Harbinger"
  129 => "Knight Harbinger"
  130 => "Lord Steward of the Household"
}
