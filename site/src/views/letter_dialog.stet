// One whole submission, as it was written, and how it's counted.
import icons { Icon }
import extra/diff_view
import extra/prose_diff
import widgets/dialog
import widgets/tabs
import ../dashboard
import ../rules/study { Campaign, Letter }
import ./mover { Mover }
import ./names
import ./stance_tag { StanceTag }
import ./tags { TaggedLetter }

table Showing | label: Str {
  written     | "As written"
  compared    | "Compared with the form"
}

pub view LetterDialog(row: Int) {
  live letter = dashboard.study.letters[row]
  live entry = dashboard.study.entries[row]

  <dialog.Dialog
    class="letter"
    aria-label="Submission {row + 1}"
    on.close={dashboard.close_letter()}
  >
    <div class="heading">
      <div>
        <p class="eyebrow">"Submission {row + 1} · {names.home_name(dashboard.study, row)}"</p>
        <h2>{names.sender(@letter.submission)}</h2>
      </div>
      <button class="ghost icon" aria-label="Close" on.click={dashboard.close_letter()}>
        <Icon name={icons.x}/>
      </button>
    </div>
    <p class="facts">
      <StanceTag stance={@entry.stance}/>
      <span>{dashboard.study.neighborhoods[@entry.neighborhood]}</span>
      <span>{names.day(@letter.submission.date)}</span>
    </p>
    if @entry.campaign is some(at) {
      <CampaignLetter letter={@letter} campaign={dashboard.study.campaigns[at]}/>
    } else if @letter.submission.text.is_blank() {
      <p class="empty">"This submission has no comment."</p>
    } else {
      <p class="written sheet">
        <TaggedLetter passages={@letter.passages} marks_own_words={false}/>
      </p>
    }
    <Mover row={row}/>
    <dl class="counting">
      <Counting
        label="By people"
        row={row}
        speaker={@letter.person_speaker}
        other="the sender's latest"
      />
      <Counting
        label="By distinct texts"
        row={row}
        speaker={@letter.text_speaker}
        other="the first with these words"
      />
    </dl>
  </dialog.Dialog>
}

view CampaignLetter(letter: Letter, campaign: Campaign) {
  var showing = Showing.written

  <tabs.Tabs
    id="letter"
    aria-label="How to show it"
    items={Showing.all}
    selected={@showing}
    on.select={@showing = value}
  >
    view label(tab) { {tab.label} }
  </tabs.Tabs>
  <tabs.Panel id="letter">
    if @showing == :written {
      <p class="written sheet"><TaggedLetter passages={letter.passages} marks_own_words={true}/></p>
    } else {
      <div class="sheet">
        <diff_view.Prose
          before={as_prose(campaign.form.map(sentence => copy sentence.text).join(" "))}
          after={as_prose(letter.submission.body())}
          whole_text={true}
        />
      </div>
    }
  </tabs.Panel>
}

// The common wording has no line breaks, so both sides are compared without them.
fn as_prose(text: Str) -> List<prose_diff.Paragraph> {
  prose_diff.from_text(text.words().list().join(" "))
}

view Counting(label: Str, row: Int, speaker: Int, other: Str) {
  <dt>{label}</dt>
  <dd>
    if speaker == row {
      "It counts as one voice."
    } else {
      "It's counted with "
      <button class="link" on.click={dashboard.open_letter(speaker)}>
        "submission {speaker + 1}"
      </button>
      ", {other}."
    }
  </dd>
}
