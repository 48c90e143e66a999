// A dashboard that shows a consultation's opinion by submissions, by people or by distinct texts.
import uploads
import widgets/dialog
import widgets/tooltips
import ./codebook
import ./dashboard
import ./source
import ./views/bar_chart { NeighborhoodChart, StanceChart }
import ./views/campaign_chart { CampaignChart }
import ./views/date_chart { DateChart }
import ./views/filter_bar { FilterBar }
import ./views/finder { Finder }
import ./views/letter_dialog { LetterDialog }
import ./views/masthead { Masthead }
import ./views/reader { Reader }
import ./views/register { Register }
import ./views/theme_chart { ThemeChart }
import ./views/voice_switch { VoiceSwitch }

// Deleting a theme asks first.
claim before codebook.delete(_) { dialog.confirm returned true }

view Page() {
  <uploads.DropZone class="page" on.files={source.open_files(value)}>
    <Masthead/>
    <main>
      // The dashboard starts over with each file, so nothing half done carries across.
      if source.is_loading {
        <p class="loading" role="status">
          <span class="spinner"></span>
          "Reading the letters, and finding the phrases that they share…"
        </p>
      } else {
        <Dashboard/>
      }
    </main>
  </uploads.DropZone>
  <dialog.ConfirmDialog/>
  <tooltips.Tooltips/>
}

view Dashboard() {
  <VoiceSwitch/>
  <FilterBar/>
  <CampaignChart/>
  <div class="workspace">
    <div class="charts">
      <StanceChart/>
      <NeighborhoodChart/>
      <DateChart/>
    </div>
    <Reader/>
  </div>
  <div class="workspace">
    <ThemeChart/>
    <Finder/>
  </div>
  <Register/>
  if dashboard.open_row is some(row) { <LetterDialog row={row}/> }
}
