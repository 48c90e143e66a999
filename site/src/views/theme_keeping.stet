// The buttons that save and load the themes, and what there is to know about keeping them.
import icons { Icon }
import uploads
import ../codebook
import ../dashboard
import ../rules/tagging
import ./refusal { Refusal }

pub view ThemeKeeping() {
  live absent = tagging.absent(dashboard.study, codebook.themes)

  <div class="keeping">
    <div class="row">
      <button on.click={codebook.save()}><Icon name={icons.download}/>"Save themes"</button>
      <uploads.FileButton
        accept=".csv,.tsv,.txt,text/csv"
        multiple={false}
        on.files={for file in value { codebook.load(file) }}
      >
        <Icon name={icons.folder_open}/>
        "Load themes"
      </uploads.FileButton>
      if codebook.has_unsaved_changes { <small class="unsaved">"Unsaved changes"</small> }
    </div>
    if codebook.problem is some(problem) {
      <Refusal message={problem} on.dismiss={codebook.dismiss_problem()}/>
    }
    <div role="status">
      if codebook.loaded is some(outcome) { <p>{outcome}</p> }
      if @absent > 0 {
        <p>
          "{@absent.with_noun("tagged sentence isn't", "tagged sentences aren't")} in this file. "
          "{if @absent == 1 { "It's" } else { "They're" }} still kept and saved."
        </p>
      }
    </div>
  </div>
}
