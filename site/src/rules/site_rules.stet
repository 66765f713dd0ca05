// The limits that each workshop sets for itself, and how tires are judged against them.
import ./tire { Depth, Tire }
import ./truck { Axle, Position, Truck }

pub type Tolerance = Int where 0 <= it <= 200, "must be from 0 to 200 mm"
pub type NoticeDays = Int where 0 <= it <= 365, "must be from 0 to 365 days"

// Millimeters in 1,000 hours, which is the same as microns in one hour.
pub type WearRate = Int where 1 <= it <= 200, "must be from 1 to 200"

pub data SiteRules {
  tolerance: Tolerance = 20,
  pairs_share_type: Bool = true,
  bans_repaired_fronts: Bool = true,
  front_limit: Depth = 60,
  scrap_limit: Depth = 15,
  front_wear: WearRate = 18,
  rear_wear: WearRate = 14,
  notice_days: NoticeDays = 21,
} where scrap_limit <= front_limit

// The tread at which a tire has to come off this axle.
pub fn SiteRules.limit(self, axle: Axle) -> Depth {
  if axle == :front { @front_limit } else { @scrap_limit }
}

pub fn SiteRules.rate(self, axle: Axle) -> WearRate {
  if axle == :front { @front_wear } else { @rear_wear }
}

// How two tires would run side by side. `gap` is the difference between their diameters today.
pub data Pairing { gap: Int, is_over_tolerance: Bool, has_mixed_types: Bool }

pub fn Pairing.is_matched(self) -> Bool { not @is_over_tolerance and not @has_mixed_types }

// What the claims mean by a matched pair. It's kept apart from `judge_pair`, which they check.
pub spec fn SiteRules.allows_pair(self, one: Tire, other: Tire) -> Bool {
  one.gap_to(other) <= @tolerance and (one.kind == other.kind or not @pairs_share_type)
}

pub fn SiteRules.judge_pair(self, one: Tire, other: Tire) -> Pairing {
  spec is_close = one.gap_to(other) <= @tolerance
  claim result.gap == one.gap_to(other) and result.gap == other.gap_to(one)
  claim result.is_over_tolerance == not is_close
  claim result.has_mixed_types == (one.kind != other.kind and @pairs_share_type)
  claim result.is_matched() == (is_close and (one.kind == other.kind or not @pairs_share_type))

  gap = one.gap_to(other)
  Pairing {
    gap,
    is_over_tolerance: gap > @tolerance,
    has_mixed_types: @pairs_share_type and one.kind != other.kind,
  }
}

// Why a tire must not be fitted to a wheel.
pub type Ban = wrong_size | repaired_on_front

pub fn SiteRules.ban(self, tire: Tire, truck: Truck, position: Position) -> Ban? {
  spec is_front = position is :left_front | :right_front
  spec is_unsafe = @bans_repaired_fronts and is_front and tire.repairs.size > 0
  claim (result is none) == (tire.size == truck.size and not is_unsafe)

  if @bans_repaired_fronts and position.axle == :front and tire.is_repaired() {
    return :repaired_on_front
  }

  if tire.size != truck.size { :wrong_size } else { none }
}
