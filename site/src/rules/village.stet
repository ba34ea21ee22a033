// The villagers, who comes to the shop in each season, and what they do to their clothes.
import random
import ./calendar { Turn, forecast, season_of, turn_count }
import ./cloth { Dye }
import ./patterns { Build, Pattern, Zone }

const habit_wear = 18
const snag_wear = 45
const squares_per_snag = 12

pub table Habit | warning: Str        | rubs: Zone? {
  carrying      | "Hard on shoulders" | Zone.shoulder
  wading        | "Hard on hems"      | Zone.hem
  snagging      | "Snags the cloth"   | none
  careful       | "Gentle on cloth"   | none
}

pub table Villager | label: Str | trade: Str      | build: Build | habit: Habit | favorite: Dye {
  maud             | "Maud"     | "shepherd"      | :adult       | :wading      | :moss
  osric            | "Osric"    | "miller"        | :adult       | :carrying    | :woad
  hilda            | "Hilda"    | "smith"         | :adult       | :snagging    | :madder
  anselm           | "Anselm"   | "scribe"        | :adult       | :careful     | :elder
  petra            | "Petra"    | "peddler"       | :adult       | :carrying    | :weld
  tobias           | "Tobias"   | "ferryman"      | :adult       | :wading      | :woad
  agnes            | "Agnes"    | "midwife"       | :adult       | :careful     | :madder
  rowan            | "Rowan"    | "woodcutter"    | :adult       | :carrying    | :moss
  pip              | "Pip"      | "goose boy"     | :child       | :wading      | :weld
  wren             | "Wren"     | "tree climber"  | :child       | :snagging    | :moss
  ned              | "Ned"      | "water carrier" | :child       | :carrying    | :madder
  tilly            | "Tilly"    | "chorister"     | :child       | :careful     | :elder
  bess             | "Bess"     | "frog catcher"  | :child       | :wading      | :woad
}

pub data Customer { villager: Villager, wants: Pattern }

// The same seed always brings the same people, so the almanac can say who's coming.
pub fn customers(seed: u32, turn: Turn) -> List<Customer> {
  claim result.size == forecast(turn).renters + forecast(turn).menders
  claim every position, customer in result {
    (customer.wants == :patch) == (position >= forecast(turn).renters)
  }

  claim every customer in result {
    customer.wants != :bolt and customer.wants.fits(customer.villager.build)
  }

  claim every later in 0..result.size {
    every earlier in 0..later { result[earlier].villager != result[later].villager }
  }

  var rng = random.stream(seed, turn)
  var queue: List<Villager> = Villager.all
  rng.shuffle(edit queue)

  // An adult and a child head the queue, so that neither size is ever useless.
  for build in [Build.child, :adult] {
    invariant is_permutation(queue, Villager.all)

    position = queue.find_where(villager => villager.build == build) else continue
    first = queue.remove(position)
    queue.insert(0, first)
  }

  prove Villager.all.all_distinct(villager => villager)
  proof permutation_distinct(queue, Villager.all, villager => villager)

  (season, outlook) = (season_of(turn), forecast(turn))
  List.filled_by(outlook.renters + outlook.menders, position => {
    villager = queue[position]
    garment = if villager.build == :adult { season.for_adult } else { season.for_child }
    Customer { villager, wants: if position < outlook.renters { garment } else { :patch } }
  })
}

table usual_wear(zone: Zone) -> Int {
  :hem      => 30
  :shoulder => 28
  :edge     => 14
  :middle   => 6
}

// The least and the most wear that a season adds to a square.
table wear_range(habit: Habit, zone: Zone) -> (Int, Int) {
  :carrying | :shoulder => (46, 68)
  :wading   | :hem      => (48, 70)
  :careful  | :hem      => (20, 23)
  :careful  | :shoulder => (18, 22)
  :careful  | :edge     => (9, 12)
  :careful  | :middle   => (4, 7)
  _         | :hem      => (30, 35)
  _         | :shoulder => (28, 33)
  _         | :edge     => (14, 19)
  _         | :middle   => (6, 11)
}

// Only a snag can do more than the most.
spec fn is_in_character(habit: Habit, zone: Zone, amount: Int) -> Bool {
  (least, most) = wear_range(habit, zone)
  least <= amount and (amount <= most or habit == :snagging)
}

// The wear that this season on this villager's back adds to each slot of a garment.
pub fn rubs(seed: u32, turn: Turn, villager: Villager, pattern: Pattern) -> List<u8> {
  claim result.size == pattern.square_count()
  claim every slot, amount in result {
    is_in_character(villager.habit, pattern.shape().cells[slot].zone, amount)
  }

  claim never panics

  // Each rental has a stream of its own, after those that choose the customers, so the order of
  // serving makes no difference.
  var rng = random.stream(seed, (Int(villager) + 1) * turn_count + turn)
  var amounts = List<Int>()
  cells = pattern.shape().cells
  for done, cell in cells {
    invariant amounts.size == done
    invariant every slot, amount in amounts {
      is_in_character(villager.habit, cells[slot].zone, amount) and amount <= 70
    }

    var amount = usual_wear(cell.zone) + rng.below(6)
    if villager.habit.rubs == cell.zone { amount += habit_wear + rng.below(habit_wear) }
    if villager.habit == :careful { amount = amount * 2 / 3 }
    amounts.push(amount)
  }

  if villager.habit == :snagging {
    for snags in 0..amounts.size.ceil_div(squares_per_snag) {
      invariant every slot, amount in amounts {
        is_in_character(:snagging, cells[slot].zone, amount) and amount <= 70 + snags * snag_wear
      }

      amounts[rng.below(amounts.size)] += snag_wear
    }
  }

  amounts.map(amount => u8(min(amount, 100)))
}
