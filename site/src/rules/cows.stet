import json { Json }
import ./village { Ground }

pub table Cow | title: Str | favorite: Ground {
  agnes       | "Agnes"    | :clover
  bramble     | "Bramble"  | :mud
  custard     | "Custard"  | :straw
  duchess     | "Duchess"  | :cobbles
  ember       | "Ember"    | :sand
  fig         | "Fig"      | :mud
  gertie      | "Gertie"   | :straw
  hazel       | "Hazel"    | :clover
}

pub Cow is Json

pub const herd_size = 8
