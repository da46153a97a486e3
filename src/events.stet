// What an app is told. The events of a command or a second are found by comparing the washer with a
// snapshot from just before it, so whatever changes nothing makes none.
import ./hardware { Condition, Door, Part, Parts }
import ./laundry { Garment }
import ./schedule { Seconds }
import ./washer { Usage, Washer }

pub data Event { at: Seconds, meters: Usage, change: Change }

pub type Change =
  | power(has_power: Bool)
  | part(part: Part, condition: Condition)
  | loaded(garment: Garment)
  | unloaded(garments: Int)
  | door(door: Door)

// One is taken for every second, so it holds nothing that has to be allocated.
pub data Snapshot { has_power: Bool, parts: Parts, garments: Size, door: Door }

pub fn Snapshot.of(washer: Washer) -> Snapshot {
  hardware = washer.hardware
  Snapshot {
    has_power: hardware.has_power,
    parts: hardware.parts,
    garments: hardware.laundry.items.size,
    door: hardware.door,
  }
}

// What one command or one second has changed, in the order that it's told.
pub fn changes_since(before: Snapshot, washer: Washer) -> List<Change> {
  hardware = washer.hardware
  var changes = List<Change>()
  if hardware.has_power != before.has_power { changes.push(:power(hardware.has_power)) }
  for part in Part.all {
    condition = hardware.parts.condition(part)
    if condition != before.parts.condition(part) { changes.push(:part(part, condition)) }
  }

  items = hardware.laundry.items
  if items.size > before.garments { changes.push(:loaded(items[before.garments].garment)) }
  if items.size < before.garments { changes.push(:unloaded(before.garments - items.size)) }
  if hardware.door != before.door { changes.push(:door(hardware.door)) }
  changes
}
