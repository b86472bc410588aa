// What the leader writes down each evening.
import ./units { DailyKm, Km, Liters }

// `drag` and `pace` are first guesses at how a surface compares with firm snow.
pub table Surface | label: Str  | drag: F64 | pace: F64 {
  ice             | "Blue ice"  | 0.8       | 1.1
  firm            | "Firm snow" | 1.0       | 1.0
  sastrugi        | "Sastrugi"  | 1.25      | 0.75
  soft            | "Soft snow" | 1.5       | 0.6
}

pub type Heading = outbound | homeward

// `km` is the distance driven, and `camp_km` is the evening's position, if the leader gave it.
pub data Drive { km: DailyKm, surface: Surface, heading: Heading, camp_km: Km? = none }

// A halt is a day spent in camp for any reason but weather, such as repairs or unloading.
pub type Activity = drive(Drive) | storm | halt

// A depot that gave back less than it held when it was dug up. A depot is known by the day it was
// laid.
pub data ShortPickup { laid_on: Int, recovered: Liters }

// Fuel that's taken from a depot in the camp, on a storm day or a halt. The rest of it stays there.
pub data Withdrawal { laid_on: Int, liters: Liters }

pub data Entry {
  activity: Activity,
  burned: Liters,
  left_in_depot: Liters = 0,
  delivered: Liters = 0,
  short_pickups: List<ShortPickup> = [],
  withdrawals: List<Withdrawal> = [],
  note: Text = "",
}

pub fn Entry.drive(self) -> Drive? {
  if @activity is :drive(drive) { drive } else { none }
}
