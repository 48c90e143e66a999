// The reading pane. It quotes what senders wrote themselves, beside the common wording if a
// campaign is selected.
import icons { Icon }
import ../dashboard
import ../rules/counting
import ../rules/grouping
import ../rules/moves
import ../rules/reading { Focus }
import ../rules/tally { Filters }
import ./common_wording { CommonWording }
import ./names
import ./remark_list { RemarkList }
import ./stance_tag { StanceTag }

pub view Reader() {
  var only_untagged = false
  live bin = dashboard.filters.groups.first().map(it => it)

  <section class="panel reader" aria-label="Reading pane" tabindex="-1">
    <Pane key={@bin else -1} bin={@bin} only_untagged={edit @only_untagged}/>
  </section>
}

// `bin` is the one that's chosen in the chart of groups.
view Pane(bin: Int?, edit only_untagged: Bool) {
  var focus = Focus.everything
  live rows = counting.rows(dashboard.study, dashboard.filters)
  live selected = if bin is some(chosen) { tally.campaign_in(chosen) } else { none }

  <div class="about">
    if @selected is some(at) {
      campaign = dashboard.study.campaigns[at]
      <header>
        <h2>{names.group_name(at)}</h2>
        <StanceTag stance={campaign.stance}/>
      </header>
      <Twins campaign={at}/>
      <MovedIn campaign={at}/>
      <CommonWording form={campaign.form} rows={@rows} focus={edit @focus}/>
    } else if bin is not none {
      <header><h2>{names.group_name(none)}</h2></header>
      <p class="lead">"These letters belong to no campaign, so each is quoted whole."</p>
      <Method/>
    } else {
      <header><h2>"What was sent"</h2></header>
      <Makeup rows={@rows}/>
      <Method/>
    }
  </div>
  <RemarkList
    rows={@rows}
    is_campaign={@selected is not none}
    names_groups={bin is none}
    focus={edit @focus}
    only_untagged={edit @only_untagged}
  />
}

view Makeup(rows: [Int]) {
  live makeup = reading.makeup(dashboard.study, rows)

  <dl class="makeup">
    <div><dt>"Form letters with nothing added"</dt><dd>{@makeup.plain.with_commas()}</dd></div>
    <div>
      <dt><mark>"Form letters with words of their own"</mark></dt>
      <dd>{@makeup.personal.with_commas()}</dd>
    </div>
    <div><dt>"Letters that stand alone"</dt><dd>{@makeup.single.with_commas()}</dd></div>
  </dl>
  if counting.largest_campaign(dashboard.study) is some(largest) {
    <p class="lead">
      "Select a campaign to see its common wording, and the sentences that its senders added or changed."
    </p>
    <button on.click={dashboard.select(largest)}>
      "Read the largest campaign"
      <Icon name={icons.arrow_right}/>
    </button>
  }
}

view Twins(campaign: Size) {
  for twin in reading.twins(dashboard.study, campaign) {
    <p class="twin">
      <button class="link" on.click={dashboard.select(twin)}>"See {names.group_name(twin)}"</button>
      ", which has much the same wording but states another stance ("
      <StanceTag stance={dashboard.study.campaigns[twin].stance}/>
      "), so it's kept apart."
    </p>
  }
}

// All the moved letters bear on the common wording, so they're counted whatever the filters.
view MovedIn(campaign: Size) {
  live moved = moves.count(dashboard.study, Filters.only(campaign))
  live left_out = @moved - moves.count(dashboard.study, dashboard.filters)

  if @moved > 0 {
    <p class="moved">
      "{@moved.with_noun("submission was", "submissions were")} moved in by hand."
      if @left_out > 0 { " The filters leave out {@left_out.with_commas()}." }
    </p>
  }
}

view Method() {
  <h3 class="eyebrow">"How the letters are grouped"</h3>
  <ol class="method">
    <li>
      "A letter joins a campaign if it keeps half of the form letter's three-word phrases. It takes "
      "{grouping.fewest_senders} different people to make a campaign."
    </li>
    <li>"Letters that state different stances are never merged, however alike they are."</li>
    <li>
      "The common wording is the sentences that most of the senders used. Anything else is theirs, "
      "and is quoted exactly as written."
    </li>
    <li>
      "Nothing is discarded. A person is charted at their latest submission, and a distinct text at "
      "its first."
    </li>
  </ol>
}
