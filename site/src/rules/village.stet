// The places where a cow can lie down.
import json { Json }

pub type Ground = cobbles | straw | mud | sand | clover

// Cows in the same place are together, and `room` is how many fit.
pub table Place | title: Str   | phrase: Str      | ground: Ground | room: Int | is_road: Bool {
  green         | "Green"      | "the green"      | :clover        | 4         | false
  rickyard      | "Rickyard"   | "the rickyard"   | :straw         | 3         | false
  pond          | "Pond"       | "the pond"       | :mud           | 3         | false
  sandpit       | "Sandpit"    | "the sandpit"    | :sand          | 3         | false
  hay_lane      | "Hay Lane"   | "Hay Lane"       | :straw         | 2         | true
  ford          | "Ford"       | "the ford"       | :mud           | 2         | true
  mill_lane     | "Mill Lane"  | "Mill Lane"      | :sand          | 2         | true
  crossroads    | "Crossroads" | "the crossroads" | :cobbles       | 1         | true
}

pub Place is Json

// The room for one cow in a place.
pub data Spot is Json { place: Place, number: Int } where 0 <= number < place.room
