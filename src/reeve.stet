// A town's reeve, and what he can be paid to do.

// A reeve's temper hints at the lowest offer that he'll take, as a percentage of what he asks.
pub table Temper | least_percent: Size | most_percent: Size {
  timid          | 30                  | 55
  affable        | 50                  | 75
  shrewd         | 65                  | 90
  stubborn       | 85                  | 100
}

pub type Percent = Int where 0 <= it <= 100

pub data Reeve { name: Text, temper: Temper, lowest_percent: Percent }

// An oath keeps the chalked barns full, and opening the pit puts all that's hidden back. Grain
// that's bought goes on the officer's mules. Burying moves all that's in the unchalked barns to the
// pit.
pub type Deal = oath | open_pit | buy_grain | bury

const oath_price = 5
const pit_sacks_per_crown = 5
const sale_sacks_per_crown = 2
const burial_sacks_per_crown = 10

// Everything costs double once the town has been warned.
pub fn asking_price(deal: Deal, sacks: Size, is_afraid: Bool) -> Size {
  claim result
    == (if is_afraid { 2 } else { 1 }) * match deal {
      :oath => 5
      :open_pit => (sacks + 4) / 5
      :buy_grain => (sacks + 1) / 2
      :bury => (sacks + 9) / 10
    }

  price = match deal {
    :oath => oath_price
    :open_pit => sacks.ceil_div(pit_sacks_per_crown)
    :buy_grain => sacks.ceil_div(sale_sacks_per_crown)
    :bury => sacks.ceil_div(burial_sacks_per_crown)
  }

  if is_afraid { 2 * price } else { price }
}

// A reeve who has turned down one offer won't haggle again.
pub fn Reeve.accepts(self, offer: Size, asked: Size, is_offended: Bool) -> Bool {
  claim if offer >= asked { result }
  claim if is_offended { result == (offer >= asked) }

  offer * 100 >= asked * if is_offended { 100 } else { @lowest_percent }
}

test "a reeve takes his lowest price exactly, until he's offended" {
  reeve = Reeve { name: "Odo", temper: :affable, lowest_percent: 60 }
  expect reeve.accepts(6, 10, false) and not reeve.accepts(5, 10, false)
  expect reeve.accepts(10, 10, true) and not reeve.accepts(9, 10, true)
}
