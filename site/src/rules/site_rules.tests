import ./samples { a_tire, a_truck }

test "a pair matches at the tolerance, and not a millimeter over it" {
  rules = SiteRules { tolerance: 12 }
  expect rules.judge_pair(a_tire(diameter: 3500), a_tire(diameter: 3512)).is_matched()
  expect not rules.judge_pair(a_tire(diameter: 3513), a_tire(diameter: 3500)).is_matched()
}

test "mixed types are a mismatch only where the site says so" {
  (plain, tough) = (a_tire(), a_tire(kind: :cut_resistant))
  expect not SiteRules {}.judge_pair(plain, tough).is_matched()
  expect SiteRules { pairs_share_type: false }.judge_pair(plain, tough).is_matched()
}

test "a repaired tire is kept off the front only where the site says so" {
  patched = a_tire(repairs: [:tread])
  expect SiteRules {}.ban(patched, a_truck(), :right_front) == :repaired_on_front
  expect SiteRules {}.ban(patched, a_truck(), :left_inner) is none
  expect SiteRules { bans_repaired_fronts: false }.ban(patched, a_truck(), :right_front) is none
}
