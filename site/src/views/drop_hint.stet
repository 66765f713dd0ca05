// While a tire is being carried, each wheel says how it would do there.
import ../carrying
import ../rules/findings { Prospect, prospect }
import ../rules/layout { Place }
import ../rules/tire { Serial }
import ../rules/truck { Wheel }
import ../store
import ../wording { mm, place_name }

type Tone = good | poor | barred

fn hint_for(outcome: Prospect) -> (Tone, Text) {
  match outcome {
    :alone(:banned(:wrong_size)) => (:barred, "Wrong size")
    :alone(:banned(:repaired_on_front)) => (:barred, "No repairs")
    :alone(:worn_out | :past_front_limit) => (:poor, "Too worn")
    :alone(_) => (:good, "✓ Fits")
    :paired(pair) if pair.is_over_tolerance => (:poor, "✕ {mm(pair.gap)}")
    :paired(pair) if pair.has_mixed_types => (:poor, "✕ Type")
    :paired(pair) => (:good, "✓ {mm(pair.gap)}")
  }
}

pub view DropHint(serial: Serial, wheel: Wheel) {
  live is_target = carrying.target == Place.wheel(wheel)

  if store.shop.refusal(serial, :wheel(wheel)) == :gone { return }

  (tone, words) = hint_for(prospect(store.shop, serial, wheel))

  <button
    aria-label="Put on {place_name(store.shop, :wheel(wheel))}: {words}"
    on.click={carrying.put_down(:wheel(wheel))}
    class="hint hint-{tone.name}"
    class.is-target={@is_target}
  >
    <span>{words}</span>
  </button>
}
