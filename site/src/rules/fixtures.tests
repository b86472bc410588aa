// A plan and entries for the tests to share.
import time
import ./entry { Drive, Entry, ShortPickup, Surface, Withdrawal }
import ./plan { CargoTonnes, Guesses, Leg, Plan }
import ./units { DailyKm, Km, Liters }

// The numbers are round so that answers can be worked out by hand. The loaded convoy weighs as much
// as 100,000 L of fuel, and hauling it for a day on firm snow burns 5% of that.
pub fn small_plan() -> Plan {
  Plan {
    name: "Test run",
    base: "Coast",
    departure: time.Date { year: 2026, month: 12, day: 1 },
    loaded: 50_000,
    dry_tonnes: 40,
    requested: 20_000,
    route: [
      Leg { to: "Ridge", km: 100, surface: :firm },
      Leg { to: "Dome", km: 200, surface: :firm },
    ],
    margin_percent: 10,
    storm_days_in_hand: 3,
    station_days: 2,
    guesses: Guesses { drive_km: 100, drive_liters: 5100, camp_liters: 100, storm_liters: 200 },
  }
}

// The same full load, of which 20 t stays at the station.
pub fn cargo_plan(home_cargo_tonnes: CargoTonnes = 0) -> Plan {
  Plan { ..small_plan(), dry_tonnes: 20, station_cargo_tonnes: 20, home_cargo_tonnes }
}

pub fn with_empty_figure(empty_liters: Liters, plan: Plan = small_plan()) -> Plan {
  Plan { ..plan, guesses: Guesses { ..plan.guesses, empty_liters } }
}

pub fn out(km: DailyKm, burned: Liters, surface: Surface = :firm, depot: Liters = 0) -> Entry {
  Entry {
    activity: :drive(Drive { km, surface, heading: :outbound }),
    burned,
    left_in_depot: depot,
  }
}

pub fn back(km: DailyKm, burned: Liters, surface: Surface = :firm, depot: Liters = 0) -> Entry {
  Entry {
    activity: :drive(Drive { km, surface, heading: :homeward }),
    burned,
    left_in_depot: depot,
  }
}

pub fn storm(burned: Liters) -> Entry { Entry { activity: :storm, burned } }

pub fn halt(burned: Liters, delivered: Liters = 0, depot: Liters = 0) -> Entry {
  Entry { activity: :halt, burned, delivered, left_in_depot: depot }
}

pub fn camped_at(km: Km, entry: Entry) -> Entry {
  drive = entry.drive() else panic("only a drive gives a position")
  Entry { ..entry, activity: :drive(Drive { ..drive, camp_km: km }) }
}

pub fn recovering(entry: Entry, laid_on: Int, recovered: Liters) -> Entry {
  Entry { ..entry, short_pickups: [ShortPickup { laid_on, recovered }] }
}

pub fn taking(entry: Entry, laid_on: Int, liters: Liters) -> Entry {
  Entry { ..entry, withdrawals: [Withdrawal { laid_on, liters }] }
}

// These days go just as the small plan says, and the third ends at the station with 35,452 L.
pub const two_days_out: List<Entry> = [out(100, 5100), out(100, 4845)]
pub const three_days_out: List<Entry> = two_days_out + [out(100, 4603)]

pub fn three_days_out_leaving(depot: Liters, delivered: Liters = 0) -> List<Entry> {
  two_days_out + [Entry { ..three_days_out[2], left_in_depot: depot, delivered }]
}
