// Entries for the tests to share.
import ./entry { Drive, Entry, Surface }
import ./units { DailyKm, Liters }

pub fn out(km: DailyKm, burned: Liters, surface: Surface = :firm, depot: Liters = 0) -> Entry {
  Entry {
    activity: :drive(Drive { km, surface, heading: :outbound }),
    burned,
    left_in_depot: depot,
  }
}

pub fn back(km: DailyKm, burned: Liters, surface: Surface = :firm) -> Entry {
  Entry { activity: :drive(Drive { km, surface, heading: :homeward }), burned }
}

pub fn storm(burned: Liters) -> Entry { Entry { activity: :storm, burned } }

pub fn halt(burned: Liters, delivered: Liters = 0) -> Entry {
  Entry { activity: :halt, burned, delivered }
}
