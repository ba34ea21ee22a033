// All the cloth that the shop has ever bought, and the garments that have been made of it. A square
// or a garment is known by its position in its list, and is never removed.
import ./cloth { Dye, Place, Square }
import ./patterns { Pattern }
import ./promises {
  aged, are_soundest_for, has_enough_scraps, is_bought, is_dyed, is_in, is_last_holder, is_sewn,
  is_soundest_first, will_do,
}
import ./sums { has_no_repeats }

pub type Origin = bought | cut_from(id: Int) | patchwork

// A garment that's been unpicked still remembers its squares, which is how ancestry is traced.
// `as_made` is a record of how they looked on the day that it was made. `founder` is the first sewn
// garment in its line, such as the cloak that a cap was cut down from.
pub data Garment {
  pattern: Pattern,
  origin: Origin,
  founder: Int,
  squares: List<Int>,
  as_made: List<Square>,
  is_unpicked: Bool = false,
}

pub type Stock {
  pub readonly squares: List<Square> = [],
  pub readonly garments: List<Garment> = [],
}
  claim every garment in @garments { garment.squares.size == garment.pattern.square_count() }
  claim every garment in @garments {
    every number in garment.squares { 0 <= number < @squares.size }
  }
  claim every garment in @garments { has_no_repeats(garment.squares) }
  // Every square came from exactly one bolt.
  claim bought_squares(@garments) == range_list(0, @squares.size)
  // Each slot of a whole garment holds a square that's there and nowhere else.
  claim every id in 0..@garments.size {
    @garments[id].is_unpicked or every slot in 0..@garments[id].squares.size {
      @squares[@garments[id].squares[slot]].place == :garment(id, slot)
    }
  }
  // The garment that holds a square is the newest of those that ever have.
  claim every id, garment in @garments {
    every number in garment.squares {
      if @squares[number].place is :garment(holder, _) { id <= holder }
    }
  }
  // Cloth only gets smaller: a garment is smaller than each one that held any of its squares
  // before.
  claim every later in 0..@garments.size {
    every earlier in 0..later {
      every number in @garments[later].squares {
        if @garments[earlier].squares.has(number) {
          @garments[later].squares.size < @garments[earlier].squares.size
        }
      }
    }
  }
  // A garment is in the line of the one that it was cut from, unless that was a bolt. Any other
  // founds a line of its own.
  claim every id, garment in @garments {
    if garment.origin is :cut_from(parent) {
      0 <= parent < id
        and garment.founder
          == if @garments[parent].pattern == :bolt { id } else { @garments[parent].founder }
    } else {
      garment.founder == id
    }
  }
  // A patch stays a patch.
  claim every garment in @garments { not (garment.pattern == :patch and garment.is_unpicked) }
  // Every square is in a whole garment that holds it, or is a usable scrap, or is worn out.
  claim every number in 0..@squares.size {
    match @squares[number].place {
      :garment(id, slot) => 0 <= id < @garments.size
        and not @garments[id].is_unpicked
        and 0 <= slot < @garments[id].squares.size
        and @garments[id].squares[slot] == number
      :scrap_bag => @squares[number].can_be_sewn()
      :waste_pile => not @squares[number].can_be_sewn()
    }
  }

pub spec fn bought_squares(garments: [Garment]) -> [Int] {
  garments.flat_map(garment => if garment.origin == :bought { garment.squares } else { [] })
}

pub fn Stock.new() -> Stock { Stock {} }

pub fn Stock.ids(self) -> List<Int> {
  claim result == range_list(0, @garments.size)

  List.filled_by(@garments.size, id => id)
}

pub fn Stock.is_whole(self, id: Int) -> Bool {
  0 <= id < @garments.size and not @garments[id].is_unpicked
}

// A garment's squares as they are now, in the order of its slots.
pub fn Stock.cloth_of(self, id: Int) -> List<Square> { @cloth_at(@garments[id].squares) }

// The squares that have these numbers, as they are now.
pub fn Stock.cloth_at(self, numbers: [Int]) -> List<Square> {
  numbers.map(number => @squares[number])
}

// The numbers of the squares in the scrap bag, with the soundest first.
pub fn Stock.scraps(self) -> List<Int> {
  claim result.size == @squares.count(square => square.place == :scrap_bag)
  claim every number in result { @squares.get(number)?.place == Place.scrap_bag }
  claim result.all_distinct(number => number)

  var numbers = List<Int>()
  for number, square in @squares {
    if square.place == :scrap_bag { numbers.push(number) }
  }

  numbers.sorted_by(number => @squares[number].wear)
}

// For each square, the last garment to hold it, of those that were made before this one.
pub fn Stock.last_holders(self, before: Int) -> List<Int?> {
  require 0 <= before <= @garments.size
  claim result.size == @squares.size
  claim every number, holder in result {
    every id in 0..before { (holder == id) == is_last_holder(self, id, number, before) }
  }

  claim every holder in result {
    if holder is some(id) { 0 <= id < before }
  }

  var holders = List<Int?>.filled(@squares.size, none)
  for id, garment in @garments[..before] {
    invariant every holder in holders {
      if holder is some(last) { 0 <= last < id }
    }

    // Each square is marked with its last holder so far.
    invariant every number, holder in holders {
      every other in 0..id { (holder == other) == is_last_holder(self, other, number, id) }
    }

    spec earlier = holders
    for slot, number in garment.squares {
      invariant every other, holder in holders {
        holder == if garment.squares[..slot].has(other) { some(id) } else { earlier[other] }
      }

      holders[number] = id
    }
  }

  holders
}

// The scraps that may be sewn into this pattern, with the soundest first. If there's a source,
// they're only those that were once in that garment.
pub fn Stock.scraps_for(self, pattern: Pattern, source: Int? = none) -> List<Int> {
  claim result.size
    == range_list(0, @squares.size).count(number => will_do(self, number, pattern, source))
  claim every number in result { will_do(self, number, pattern, source) }
  claim every number in 0..@squares.size {
    if will_do(self, number, pattern, source) { result.has(number) }
  }

  claim is_soundest_first(self, result)

  holders = @last_holders(@garments.size)
  var numbers = List<Int>()
  for number, square in @squares {
    invariant numbers
      == range_list(0, number).filter(other => will_do(self, other, pattern, source))
    invariant every later in 0..numbers.size {
      every earlier in 0..later { numbers[earlier] < numbers[later] }
    }

    holder = holders[number] else continue
    if source is some(id) and not @garments[id].squares.has(number) { continue }
    if square.place == :scrap_bag and pattern.is_smaller_than(@garments[holder].pattern) {
      numbers.push(number)
    }
  }

  numbers.sorted_by(number => @squares[number].wear)
}

// The scraps that sewing this pattern takes, in the order of its slots, or none if too few will do.
pub fn Stock.patchwork_for(self, pattern: Pattern, source: Int? = none) -> List<Int>? {
  claim (result is not none) == has_enough_scraps(self, pattern, source)
  claim if result is some(numbers) { are_soundest_for(self, numbers, pattern, source) }

  var numbers = @scraps_for(pattern, source: source)
  if numbers.size < pattern.square_count() { return none }
  numbers.truncate(pattern.square_count())
  numbers
}

pub fn Stock.waste(self) -> List<Square> { @squares.filter(square => square.place == :waste_pile) }

pub fn Stock.add_bolt(edit self, dye: Dye) {
  claim is_bought(old self, self, dye)

  (id, first, count) = (@garments.size, @squares.size, Pattern.bolt.square_count())
  as_made = List.filled_by(count, slot => Square { dye, place: :garment(id, slot) })
  @squares.extend(as_made)
  squares: List<Int> = List.filled_by(count, slot => first + slot)
  @garments.push(Garment { pattern: :bolt, origin: :bought, founder: id, squares, as_made })
}

// Takes a garment apart. Its usable squares go in the scrap bag, and the rest on the waste pile.
pub fn Stock.unpick(edit self, id: Int) {
  require @is_whole(id) and @garments[id].pattern.can_be_unpicked()
  claim @squares.size == old @squares.size
  claim every i in 0..@squares.size {
    @squares[i] == Square { ..old @squares[i], place: @squares[i].place }
  }

  claim every i, square in old @squares { is_in(square, id) or @squares[i] == square }
  claim @garments.size == old @garments.size
  claim every other, garment in old @garments {
    @garments[other] == Garment { ..garment, is_unpicked: garment.is_unpicked or other == id }
  }

  for edit square in @squares {
    if square.slot_in(id) is none { continue }
    square.place = if square.can_be_sewn() { :scrap_bag } else { :waste_pile }
  }

  @garments[id].is_unpicked = true
}

// Whether these are different squares, and all in the scrap bag.
pub fn Stock.has_scraps(self, numbers: [Int]) -> Bool {
  claim result == every slot in 0..numbers.size {
    0 <= numbers[slot] < @squares.size
      and @squares[numbers[slot]].place == :scrap_bag
      and every earlier in 0..slot { numbers[earlier] != numbers[slot] }
  }

  for slot, number in numbers {
    square = @squares.get(number) else return false
    if square.place != :scrap_bag or numbers[..slot].has(number) { return false }
  }

  true
}

// Makes a garment of squares from the scrap bag, which are given in the order of its slots.
pub fn Stock.sew(edit self, pattern: Pattern, numbers: [Int], origin: Origin) {
  proved require @has_scraps(numbers)
    and numbers.size == pattern.square_count()
    and origin != :bought
  proved require if origin is :cut_from(parent) { 0 <= parent < @garments.size }
  proved require every garment in @garments {
    every number in numbers {
      if garment.squares.has(number) { numbers.size < garment.squares.size }
    }
  }

  claim is_sewn(old self, self, pattern, origin)
  claim @garments.last()?.squares == numbers

  id = @garments.size
  for number, edit square in @squares {
    if numbers.find(number) is some(slot) { square.place = :garment(id, slot) }
  }

  as_made = numbers.map(number => @squares[number])
  founder = match origin {
    :cut_from(parent) if @garments[parent].pattern != :bolt => @garments[parent].founder
    else => id
  }

  @garments.push(Garment { pattern, origin, founder, squares: numbers, as_made })
}

// Dye hides fading, and mends nothing.
pub fn Stock.dye(edit self, id: Int, dye: Dye) {
  claim is_dyed(old self, self, id, dye)

  for edit square in @squares {
    if square.slot_in(id) is not none { square = Square { ..square, dye, fade: 0 } }
  }
}

// Adds a season's use to a garment. `rubs` has the wear for each of its slots.
pub fn Stock.wear(edit self, id: Int, rubs: [u8], sun: u8) {
  require @is_whole(id) and rubs.size == @garments[id].squares.size
  claim @squares.size == old @squares.size
  claim @garments == old @garments
  claim every number, square in old @squares {
    @squares[number]
      == if square.place is :garment(holder, slot) and holder == id {
        aged(square, rubs[slot], sun)
      } else {
        square
      }
  }

  for edit square in @squares {
    slot = square.slot_in(id) else continue
    square.wear = min(square.wear + rubs[slot], 100)
    square.fade = min(square.fade + sun, 100)
  }
}
