// The switch for what counts as one voice. Each choice shows the result that it would give, so the
// three can be compared at a glance.
import ../dashboard
import ../rules/submission { Stance }
import ../rules/tally
import ../rules/voices { Voice }
import ./stance_bar { Bar }

table explanation(voice: Voice) -> Str {
  :submissions => "Everything that arrived counts, repeats and all."
  :people      => "Each sender counts once, by their latest letter."
  :texts       => "Identical letters count once. Own words make a new text."
}

pub view VoiceSwitch() {
  <fieldset class="voices">
    <legend>"What counts as one voice?"</legend>
    for voice in Voice.all { <VoiceChoice voice={voice}/> }
  </fieldset>
}

view VoiceChoice(voice: Voice) {
  live split = tally.split(dashboard.study.entries, voice, dashboard.filters)
  live total = @split.total()

  <label class="voice">
    <input
      type="radio"
      name="voice"
      aria-label="Count {voice.many}"
      checked={dashboard.voice == voice}
      on.change={dashboard.count_by(voice)}
    />
    <span class="total">
      <strong>{@total.with_commas()}</strong>
      " {if @total == 1 { voice.one } else { voice.many }}"
    </span>
    <small>{explanation(voice)}</small>
    <Bar split={@split} submissions={0} longest={@total}/>
    <span class="shares">
      for stance in [Stance.support, Stance.oppose] {
        <span data-stance={stance.name}>
          <b>{tally.percent(@split.of(stance), @total)}</b>
          " {stance.name}"
        </span>
      }
    </span>
  </label>
}
