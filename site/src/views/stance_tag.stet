// A stance's name, in its color.
import ../rules/submission { Stance }

pub view StanceTag(stance: Stance) {
  <span class="stance-tag" data-stance={stance.name}>{stance.label}</span>
}
