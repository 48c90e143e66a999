// The page's title, and the buttons that change which responses it shows.
import icons { Icon }
import uploads
import ../sample/sample
import ../source
import ./refusal { Refusal }

pub view Masthead() {
  <header class="masthead">
    <hgroup>
      <p class="eyebrow"><Icon name={icons.mails}/>"Campaign Letters and Single Voices"</p>
      <h1>{source.file_name else sample.title}</h1>
      <p class="subtitle">
        if source.file_name is none {
          {sample.summary}
        } else {
          "This file is read in your browser, and isn't sent anywhere."
        }
      </p>
    </hgroup>
    <div class="row">
      if source.file_name is not none {
        <button class="ghost" on.click={source.open_example()}>"Back to the example"</button>
      }
      <uploads.FileButton
        accept=".csv,.tsv,.txt,text/csv"
        multiple={false}
        data-tip="It needs columns headed Comment and Stance, and can have Name, Email, Neighborhood and Date."
        on.files={source.open_files(value)}
      >
        <Icon name={icons.folder_open}/>
        "Open a CSV"
      </uploads.FileButton>
    </div>
  </header>
  if source.problem is some(problem) {
    <Refusal message={problem} on.dismiss={source.dismiss_problem()}/>
  }
  <div role="status">
    for warning in source.warnings { <p class="alert warning">{warning}</p> }
  </div>
}
