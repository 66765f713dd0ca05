// The form for the workshop's own limits.
import ../rules/site_rules { NoticeDays, SiteRules, Tolerance, WearRate }
import ../rules/tire { Depth }
import ../screens
import ../store
import ./form_parts { FormDialog }

pub view RulesForm() {
  var tolerance: Tolerance = store.shop.rules.tolerance
  var pairs_share_type = store.shop.rules.pairs_share_type
  var bans_repaired_fronts = store.shop.rules.bans_repaired_fronts
  var front_limit: Depth = store.shop.rules.front_limit
  var scrap_limit: Depth = store.shop.rules.scrap_limit
  var front_wear: WearRate = store.shop.rules.front_wear
  var rear_wear: WearRate = store.shop.rules.rear_wear
  var notice_days: NoticeDays = store.shop.rules.notice_days
  var problem: Text? = none

  fn save() {
    if @scrap_limit > @front_limit {
      @problem = "The front limit can't be below the scrap limit."
      return
    }

    rules = SiteRules {
      tolerance: @tolerance,
      pairs_share_type: @pairs_share_type,
      bans_repaired_fronts: @bans_repaired_fronts,
      front_limit: @front_limit,
      scrap_limit: @scrap_limit,
      front_wear: @front_wear,
      rear_wear: @rear_wear,
      notice_days: @notice_days,
    }

    @problem = screens.submit(shop => shop.set_rules(rules))
  }

  <FormDialog title="Site rules" problem={@problem} on.save={save()}>
    <label>
      "Pair tolerance (mm)"
      <input name="tolerance" required inputmode="numeric" value={edit @tolerance}/>
      <small>"The most that a pair's diameters may differ."</small>
    </label>
    <label>
      "Warning (days)"
      <input name="notice_days" required inputmode="numeric" value={edit @notice_days}/>
      <small>"How early a tire is flagged as due to come off."</small>
    </label>
    <label>
      "Front limit (mm)"
      <input name="front_limit" required inputmode="numeric" value={edit @front_limit}/>
      <small>"The tread at which a tire moves to the rear."</small>
    </label>
    <label>
      "Scrap limit (mm)"
      <input name="scrap_limit" required inputmode="numeric" value={edit @scrap_limit}/>
      <small>"The tread at which a tire is worn out."</small>
    </label>
    <label>
      "Front wear (mm/1,000 h)"
      <input name="front_wear" required inputmode="numeric" value={edit @front_wear}/>
    </label>
    <label>
      "Rear wear (mm/1,000 h)"
      <input name="rear_wear" required inputmode="numeric" value={edit @rear_wear}/>
    </label>
    <label class="whole-row">
      <input type="checkbox" role="switch" checked={edit @bans_repaired_fronts}/>
      "Keep repaired tires off the front"
    </label>
    <label class="whole-row">
      <input type="checkbox" role="switch" checked={edit @pairs_share_type}/>
      "Paired tires must be the same type"
    </label>
  </FormDialog>
}
